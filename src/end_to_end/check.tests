// What `check` fits and prints.
import server/scenarios { CommandResult, run_command, write_file }
import ../model
import ./shops { august_shop_of_10, sample_orders, write_shop }
import ./tool { dates, mid_august, printed_rows, with_tool }

test "check needs a repeat purchase by the cutoff" with scenarios {
  with_tool(() => {
    expect run_command("check few.csv --cutoff 2026-03-01 --as-of 2026-04-30").stdout
      .starts_with("Fitted to 2 customers, with orders through 2026-03-01\n")
    expect run_command("check few.csv --cutoff 2026-02-28 --as-of 2026-04-01")
      == CommandResult { exit_code: 1, stderr: "drift: {model.Unfit.no_repeats.message}\n" }
  })
}

test "orders after the cutoff change the check, but not the fit or the forecast" with scenarios {
  with_tool(() => {
    write_file("more.csv", sample_orders.replace("amount\n", "amount\nC0099,2026-07-01,9000\n"))
    before = run_command("check orders.csv {dates}").stdout.lines().map(line => copy line)
    after = run_command("check more.csv {dates}").stdout.lines().map(line => copy line)
    expect before[0] == "Fitted to 93 customers, with orders through 2026-06-30"
    expect after[..5] == before[..5] and after != before

    at_cutoff = "--cutoff 2026-06-30 --as-of 2026-06-30"
    expect printed_rows("score more.csv {at_cutoff}")
      == printed_rows("score orders.csv {at_cutoff}")
  })
}

const august_check = """
  Fitted to 9 customers, with orders through 2026-06-15
    buying          r 2.3879, alpha 26.2003 days
    dropping out    a 3.2596, b 9.9624
    mean purchase   57.65
    log-likelihood  -92.66

  Held back                 purchases  forecast  spending  forecast
  2026-06-16 to 2026-06-30          2       1.4     48.00     48.98
  2026-07-01 to 2026-07-31          2       2.1     60.50     70.91
  2026-08-01 to 2026-08-10          1       0.5     15.00     17.59
  all                               5       4.0    123.50    137.49

  Chance active  customers  came back  purchases  forecast  spending  forecast
  0% to 20%              6          1          1       0.1     33.00      8.62
  20% to 40%             0          0          0       0.0      0.00      0.00
  40% to 60%             1          1          1       0.6     45.50     28.74
  60% to 80%             2          1          3       3.3     45.00    100.13
  80% to 100%            0          0          0       0.0      0.00      0.00

  Error in a customer's purchases (root mean square)
    with this model         0.984
    if each kept their pace 0.963
  Left out: 1 customer who first bought after the cutoff

  """

test "check has a row for each month, or for the part of one that was held back" with scenarios {
  with_tool(() => {
    write_shop(august_shop_of_10)
    expect run_command("check {mid_august}") == CommandResult { stdout: august_check }
  })
}
