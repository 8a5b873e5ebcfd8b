// Counts those who were held out of a campaign, and then reminded while its orders were counted.
import time { DayNumber }
import ./campaign_log { Log }
import ./responses { Window, days_counted }

// `day` is the campaign's, and `reminded` of its `people` got a reminder within the days counted.
pub data ControlGroup { day: DayNumber, people: Size = 0, reminded: Size = 0 }

// Returns the groups in which someone was reminded, oldest first. A reminder on the last counted
// day is harmless, since only the orders after its date are put down to it.
pub fn with_reminders(log: Log, today: DayNumber, window: Window) -> List<ControlGroup> {
  var groups = Map<DayNumber, ControlGroup>(), reminders = List<DayNumber>()
  for _, own in log.by_person {
    reminders.clear()
    for row in own {
      if row.group is :reminded { reminders.push(row.day) }
    }

    reminders.sort()
    for row in own {
      if row.group is :reminded { continue }
      edit group = groups.get_or_insert(row.day, ControlGroup { day: row.day })
      group.people += 1
      if reminders.get(reminders.partition_point(day => day <= row.day)) is some(next)
          and next - row.day < days_counted(row.day, today, window) {
        group.reminded += 1
      }
    }
  }

  groups.values().filter(group => group.reminded > 0).sorted_by(group => group.day)
}
