// What `check` fits and prints.
import server/scenarios { CommandResult, run_command, write_file }
import ../model
import ./shops { sample_orders }
import ./tool { dates, printed_rows, with_tool }

test "check needs a repeat purchase by the cutoff" with scenarios {
  with_tool(() => {
    expect run_command("check few.csv --cutoff 2026-03-01 --as-of 2026-04-30").stdout
      .starts_with("Fitted to 2 customers, with orders through 2026-03-01\n")
    expect run_command("check few.csv --cutoff 2026-02-28 --as-of 2026-04-01")
      == CommandResult { exit_code: 1, stderr: "drift: {model.Unfit.no_repeats.message}\n" }
  })
}

test "orders after the cutoff change the check, but not the fit or the forecast" with scenarios {
  with_tool(() => {
    write_file("more.csv", sample_orders.replace("amount\n", "amount\nC0099,2026-07-01,9000\n"))
    before = run_command("check orders.csv {dates}").stdout.lines().map(line => copy line)
    after = run_command("check more.csv {dates}").stdout.lines().map(line => copy line)
    expect before[0] == "Fitted to 93 customers, with orders through 2026-06-30"
    expect after[..5] == before[..5] and after != before

    at_cutoff = "--cutoff 2026-06-30 --as-of 2026-06-30"
    expect printed_rows("score more.csv {at_cutoff}")
      == printed_rows("score orders.csv {at_cutoff}")
  })
}
