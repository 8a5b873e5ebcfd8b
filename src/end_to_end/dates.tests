// Which commands need `--cutoff`, and how it has to lie beside `--as-of`.
import server/scenarios { CommandResult, run_command }
import ./tool { with_tool }

test "the dates have to be in order, and check needs a day to hold back" with scenarios {
  with_tool(() => {
    expect run_command("score few.csv --cutoff 2026-03-02 --as-of 2026-03-01").exit_code == 2
    expect run_command("check few.csv --cutoff 2026-03-01 --as-of 2026-03-01").exit_code == 2
    expect run_command("score few.csv --cutoff 2026-03-01 --as-of 2026-03-01").exit_code == 0
  })
}

test "every command but results needs --cutoff" with scenarios {
  command = each("check", "score", "remind --contacts contacts.csv --cost 1 --budget 5")
  with_tool(() => {
    expect run_command("{command} orders.csv --as-of 2026-12-31")
      == CommandResult { exit_code: 2, stderr: "drift: --cutoff is needed (see --help)\n" }
  })
}
