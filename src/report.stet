// Formats what the commands print.
import csv
import time { Date }
import ./histories { History }

pub fn scores(names: [Text], histories: [History]) -> Text {
  var out = csv.Writer.for_programs(',', line_ending: :lf)
  out.write_row(["customer", "purchases", "first", "latest"])
  for history in histories {
    out.write_cell(names[history.customer])
    out.write_cell("{history.purchases}")
    out.write_cell("{Date.from_day_number(history.first)}")
    out.write_cell("{Date.from_day_number(history.latest)}")
    out.end_row()
  }

  out.take_text()
}
