// These tests run the real main on a simulated machine.
import csv
import server/scenarios { CommandResult, run_command, write_file }

const few_orders = """
  customer,date,amount
  ann,2026-03-01,10
  "Bo, Jr",2026-02-01,5
  ann,2026-01-01,10
  ann,2026-01-01,2.50
  ann,2026-04-01,10
  """

fn with_tool(scene: fn()) {
  scenarios.run(main, autostart: false, files: [("few.csv", few_orders)], scene)
}

// Returns the rows that a command prints, without the header.
fn printed_rows(arguments: Str) -> List<List<Text>> {
  ran = run_command(arguments)
  expect ran.exit_code == 0
  copy csv.rows(ran.stdout, ',')[1..]
}

fn number(cell: Str) -> F64 { cell.to_float() else panic("it's a number") }

test "score lists each customer's history" with scenarios {
  with_tool(() => {
    rows = printed_rows("score few.csv --cutoff 2026-03-01 --as-of 2026-03-31")
    expect rows.map(row => row[..4].join("|"))
      == ["ann|2|2026-01-01|2026-03-01", "Bo, Jr|1|2026-02-01|2026-02-01"]
  })
}

test "the chances fall as time passes, and a longer horizon only adds spending" with scenarios {
  with_tool(() => {
    april = printed_rows("score few.csv --cutoff 2026-03-01 --as-of 2026-04-01")
    may = printed_rows("score few.csv --cutoff 2026-03-01 --as-of 2026-05-01")
    year = printed_rows("score few.csv --cutoff 2026-03-01 --as-of 2026-05-01 --horizon 365")
    for i in 0..2 {
      expect number(may[i][5]) < number(april[i][5])
      expect year[i][..6] == may[i][..6]
      expect number(year[i][7]) > number(may[i][7])
    }
  })
}

test "an order file that's missing or damaged stops the run" with scenarios {
  with_tool(() => {
    expect run_command("score x --cutoff 2026-03-01 --as-of 2026-03-31")
      == CommandResult { exit_code: 2, stderr: "drift: \"x\": no such file or folder\n" }

    write_file("x", "{few_orders}\nann,soon,1\n")
    expect run_command("score x --cutoff 2026-03-01 --as-of 2026-03-31") == CommandResult {
      exit_code: 1,
      stderr: "drift: x: line 7: expected a date such as 2026-03-31\n",
    }
  })
}

test "check needs a repeat purchase by the cutoff" with scenarios {
  with_tool(() => {
    expect run_command("check few.csv --cutoff 2026-03-01 --as-of 2026-04-30").stdout
      .starts_with("Fitted to 2 customers, with orders through 2026-03-01\n")
    expect run_command("check few.csv --cutoff 2026-02-28 --as-of 2026-04-30")
      == CommandResult { exit_code: 1, stderr: "drift: {model.Unfit.no_repeats.message}\n" }
  })
}

test "the dates have to be in order, and check needs a day to hold back" with scenarios {
  with_tool(() => {
    expect run_command("score few.csv --cutoff 2026-03-02 --as-of 2026-03-01").exit_code == 2
    expect run_command("check few.csv --cutoff 2026-03-01 --as-of 2026-03-01").exit_code == 2
    expect run_command("score few.csv --cutoff 2026-03-01 --as-of 2026-03-01").exit_code == 0
  })
}
