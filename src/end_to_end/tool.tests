// Runs the real main on a simulated machine, for the other tests in this folder.
import csv
import server/scenarios { CommandResult, run_command }
import ../main
import ../scores
import ./shops { few_orders, sample_contacts, sample_orders }

// The machine starts with these three files.
pub fn with_tool(scene: fn()) {
  files = [
    ("few.csv", few_orders),
    ("orders.csv", sample_orders),
    ("contacts.csv", sample_contacts),
  ]
  scenarios.run(main.main, autostart: false, files: files.map(x => (x.0, x.1.bytes)), scene)
}

pub const dates = "--cutoff 2026-06-30 --as-of 2026-12-31"
pub const remind_sample = "remind orders.csv {dates} --contacts contacts.csv"
pub const small_campaign = "remind few.csv {dates} --contacts contacts.csv --cost 0.01 --budget 5"
pub const summer = "x --cutoff 2026-06-30 --as-of 2026-08-31"
pub const mid_august = "x --cutoff 2026-06-15 --as-of 2026-08-10"
pub const year_end_results = "results x --log log.csv --as-of 2026-12-31"

// This is for the files that `write_shop` writes.
pub fn remind_with_log(as_of: Str, options: Str) -> Text {
  "remind x --cutoff 2026-06-30 --as-of {as_of} --contacts y --log log.csv {options}"
}

// Returns the rows that a command prints, without the header.
pub fn printed_rows(arguments: Str) -> List<List<Text>> {
  ran = run_command(arguments)
  expect ran.exit_code == 0
  copy csv.rows(ran.stdout, ',')[1..]
}

pub fn names_listed(arguments: Str) -> Text { printed_rows(arguments).map(row => row[0]).join(" ") }

pub fn number(cell: Str) -> F64 { cell.to_float() else panic("it's a number") }

// What `score` or `remind` gives if it succeeds, with these rows and these messages.
pub fn printing(rows: [Str], messages: [Str]) -> CommandResult {
  CommandResult {
    exit_code: 0,
    stdout: scores.header + rows.map(row => "{row}\n").join(""),
    stderr: messages.map(message => "{message}\n").join(""),
  }
}

pub const results_header = "date,days,reminded,came_back,spending,held_out,held_came_back,held_spending,cost,extra_spending,margin\n"
