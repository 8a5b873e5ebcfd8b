// The figures and the files of `results`. Its warnings are in warnings.tests.
import server/scenarios { CommandResult, run_command, write_file }
import ./shops { comebacks, december_shop_of_9, log_header, october_log, write_shop }
import ./tool { results_header, with_tool, year_end_results }

test "results compares a campaign's two groups over the next 30 days" with scenarios {
  with_tool(() => {
    write_shop(december_shop_of_9 + comebacks, log: october_log)
    printed = "{results_header}2026-10-31,30,3,1,50.00,2,1,10.00,2.55,35.00,116.37\n"
    for cutoff in ["", "--cutoff 2020-01-01", "--cutoff 2027-01-01"] {
      expect run_command("{year_end_results} {cutoff}") == CommandResult { stdout: printed }
    }

    expect run_command("{year_end_results} --out saved.csv") == CommandResult {}
    expect scenarios.read_file("saved.csv") == printed
    expect run_command("{year_end_results} --out ./log.csv").exit_code == 2
    expect run_command("{year_end_results} --out x").exit_code == 2
    expect scenarios.read_file("log.csv") == october_log
  })
}

test "results has each date through --as-of in order, though their days overlap or are cut short"
    with scenarios {
  with_tool(() => {
    write_file(
      "x",
      """
        customer,date,amount
        ann,2026-10-01,99.00
        Ann,2026-10-02,3.00
        ann,2026-10-11,2.00
        ann,2026-10-12,7.00
        bob,2026-10-05,0.00
        cat,2026-10-06,10.01
        dan,2026-12-31,4.00
        dan,2027-01-01,50.00
        """,
    )
    write_file(
      "log.csv",
      """
        customer,date,group,cost
        dan,2026-12-28,reminded,1.00
        ann,2026-10-01,reminded,0.85
        bob,2026-10-01,reminded,0.85
        nobody,2026-10-01,reminded,0.85
        cat,2026-10-01,held_out,0.00
        dan,2026-10-01,held_out,0.00
        ann,2026-10-10,reminded,0.50
        bob,2026-10-10,held_out,0.00
        cat,2026-12-31,reminded,1.00
        ann,2026-12-31,held_out,0.00
        bob,2027-01-01,reminded,1.00
        """,
    )
    expect run_command("{year_end_results} --days 10") == CommandResult {
      stdout: results_header + """
        2026-10-01,10,3,2,5.00,2,1,10.01,2.55,-10.02,24.03
        2026-10-10,10,1,1,9.00,1,0,0.00,0.50,9.00,17.64
        2026-12-28,3,1,1,4.00,0,0,0.00,1.00,,
        2026-12-31,0,1,0,0.00,1,0,0.00,1.00,0.00,0.00

        """,
      stderr: "drift: warning: left out 1 order from after --as-of\n"
        + "drift: warning: the log has 1 customer with no orders\n",
    }
  })
}

test "results needs a sound log, but no orders that could be fitted" with scenarios {
  with_tool(() => {
    write_file("x", "customer,date,amount\nann,2026-12-30,5.00\n")
    expect run_command(year_end_results).exit_code == 2

    twice =
      "ann,2026-12-01,reminded,0.85\nbob,2026-12-01,reminded,0.85\nAnn,2026-12-01,held_out,0.00\n"
    write_file("log.csv", log_header + twice)
    expect run_command(year_end_results) == CommandResult {
      exit_code: 1,
      stderr: "drift: log.csv: line 4: this person is already logged on this date\n",
    }

    write_file("log.csv", "")
    expect run_command("results x --as-of 2026-12-31").exit_code == 2
    expect run_command("{year_end_results} --days 0").exit_code == 2
    expect run_command("results x --log log.csv --as-of 2027-01-07") == CommandResult {
      stdout: results_header,
      stderr: "drift: warning: the newest order is from 2026-12-30, over a week before --as-of\n",
    }
  })
}
