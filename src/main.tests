// These tests run the real main on a simulated machine.
import server/scenarios { CommandResult, run_command, write_file }

const few_orders = """
  customer,date,amount
  ann,2026-03-01,10
  "Bo, Jr",2026-02-01,5
  ann,2026-01-01,10
  ann,2026-01-01,2.50
  ann,2026-04-01,10
  """

fn with_tool(scene: fn()) {
  scenarios.run(main, autostart: false, files: [("few.csv", few_orders)], scene)
}

test "score lists each customer's history" with scenarios {
  with_tool(() => {
    expect run_command("score few.csv --cutoff 2026-03-01 --as-of 2026-03-31").stdout.lines() == [
      "customer,purchases,first,latest",
      "ann,2,2026-01-01,2026-03-01",
      "\"Bo, Jr\",1,2026-02-01,2026-02-01",
    ]
  })
}

test "an order file that's missing or damaged stops the run" with scenarios {
  with_tool(() => {
    expect run_command("score x --cutoff 2026-03-01 --as-of 2026-03-31")
      == CommandResult { exit_code: 2, stderr: "drift: \"x\": no such file or folder\n" }

    write_file("x", "{few_orders}\nann,soon,1\n")
    expect run_command("score x --cutoff 2026-03-01 --as-of 2026-03-31") == CommandResult {
      exit_code: 1,
      stderr: "drift: x: line 7: expected a date such as 2026-03-31\n",
    }
  })
}

test "check needs a repeat purchase by the cutoff" with scenarios {
  with_tool(() => {
    expect run_command("check few.csv --cutoff 2026-03-01 --as-of 2026-04-30").stdout
      .starts_with("Fitted to 2 customers, with orders through 2026-03-01\n")
    expect run_command("check few.csv --cutoff 2026-02-28 --as-of 2026-04-30")
      == CommandResult { exit_code: 1, stderr: "drift: {model.Unfit.no_repeats.message}\n" }
  })
}
