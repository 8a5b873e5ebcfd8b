// The log of earlier campaigns: who was reminded or held out, and when.
import csv
import time { Date, DayNumber }
import unicode
import ./input { InvalidRow, Money, Problem }
import ./people { PersonKey, person }

const header = "customer,date,group,cost"

pub type Group = reminded | held_out

// A person in a campaign. `who` is a candidate while they're being chosen, then a customer of the
// ledger, and at last the name that's logged.
pub data Member<Who> { who: Who, group: Group }

// What the log says of one member of one campaign. `number` is its position among the log's rows.
pub data Row {
  number: Size,
  customer: ProofOnly<List<u8>>,
  day: DayNumber,
  group: Group,
  cost: Money,
}

pub type Log {
  pub readonly text: Text = "",  // The file, as it was read.
  pub readonly rows: List<Row> = [],
  pub readonly by_person: Map<List<u8>, List<Row>> = Map(),
  has_header: Bool = false,
}
  claim every key: List<u8> { (@by_person.get(key) else []) == rows_about(key, @rows) }

pub spec fn rows_about(key: [u8], rows: [Row]) -> [Row] {
  rows.filter(row => person(row.customer) == key)
}

pub fn Log.new() -> Log {
  claim result.rows.is_empty()

  Log {}
}

// Returns the rows of the person with this key, however they spell the name.
pub fn Log.of(self, key: [u8]) -> [Row] {
  claim result == rows_about(key, @rows)

  if @by_person.get(key) is some(own) { own[..] } else { @rows[..0] }
}

// Returns a number that only this person has.
fn Log.add(edit self, key: [u8], row: Row) -> Int {
  proved require key == person(row.customer)
  claim @rows == old @rows + [row]

  at = @by_person.position_or_insert(key, [])
  @by_person.value_at(at).push(row)
  @rows.push(row)
  at
}

pub fn parse(take text: Text) -> Log {
  claim if succeeds { result.text == old text }

  var reader = csv.reader(text, ','), log = Log.new(), seen = Set<(Int, DayNumber)>()
  var key = PersonKey.new()
  {
    log.has_header = reader.next()
    if log.has_header and reader.row != header.split(',').map(name => copy name) {
      fail Problem.wrong_header(header)
    }

    while reader.next() {
      [customer, date, group, cost] = reader.row else fail Problem.not_csv(:wrong_cell_count)
      name = input.customer(unicode.trim(customer))
      row = Row {
        number: log.rows.size,
        customer: proof_only(name.bytes),
        day: input.date(unicode.trim(date)).day_number(),
        group: Group.from_name(unicode.trim(group)) else fail Problem.bad_group,
        cost: input.amount(unicode.trim(cost)),
      }

      key.set_name(name)
      if not seen.add((log.add(key.bytes(), row), row.day)) { fail Problem.logged_twice }
    }
  } catch e {
    fail match e {
      csv.ParseError(error) => input.invalid_csv(error)
      Problem(problem) => InvalidRow { line: reader.line, problem }
    }
  }

  log.text = text
  log
}

// Returns the file with a campaign added. `cost` is that of one reminder.
pub fn Log.with_campaign(self, day: DayNumber, cost: Money, members: [Member<Str>]) -> List<u8> {
  claim result.starts_with(@text)

  var added = ""
  if @has_header {
    if not @text.ends_with("\n") { added.add("\n") }
  } else {
    added.add("{header}\n")
  }

  date = "{Date.from_day_number(day)}"
  for member in members {
    paid: Money = if member.group is :reminded { cost } else { 0 }
    cells: [Text; 4] = [member.who, date, member.group.name, "{paid}"]
    csv.add_exact_row(edit added, cells, ',', line_ending: :lf)
  }

  concat([@text, added])
}
