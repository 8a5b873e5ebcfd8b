// `remind --record`: what it adds to the log, when it's refused, and what a failure leaves behind.
import server/scenarios {
  CommandResult, check_all_or_nothing, check_concurrent, run_command, write_file,
}
import ./shops {
  august_shop_of_10, comebacks, december_shop_of_9, log_header, october_log, october_shop_of_4,
  write_shop,
}
import ./tool { mid_august, names_listed, printing, remind_with_log, results_header, with_tool }

fn record_on(as_of: Str) -> Text {
  remind_with_log(as_of, "--budget 3.00 --cost 0.85 --hold-out 2 --record")
}

test "a campaign is recorded once, and its people then rest" with scenarios {
  with_tool(() => {
    write_shop(december_shop_of_9 + comebacks, contact_rows: "Bob,yes,\n")
    expect run_command(record_on("2026-10-31")) == printing(
      [
        "ann,4,2026-01-05,2026-01-26,7.9,0.0000,0.000,0.00,232.73",
        "dan,4,2026-01-05,2026-01-26,7.9,0.0000,0.000,0.00,164.39",
        "fay,4,2026-01-05,2026-01-26,7.9,0.0000,0.000,0.00,118.84",
      ],
      [
        "drift: warning: left out 6 orders from after --as-of",
        "customers: 9, drifted and worth a reminder: 8, listed: 3, cost: 2.55 of 3.00, held out: 2",
      ],
    )

    expect scenarios.read_file("log.csv") == october_log
    for as_of in ["2026-10-31", "2026-10-30"] {
      again = run_command(record_on(as_of))
      expect again.exit_code == 2 and again.stdout == ""
      expect again.stderr.ends_with("after the log's last campaign, on 2026-10-31\n")
    }

    expect run_command(remind_with_log("2026-11-29", "--budget 5.00 --cost 0.85")) == printing(
      [
        "gus,4,2026-01-05,2026-01-26,7.9,0.0000,0.000,0.00,90.75",
        "hal,4,2026-01-05,2026-01-26,7.9,0.0000,0.000,0.00,69.23",
      ],
      [
        "drift: warning: left out 3 orders from after --as-of",
        "customers: 9, drifted and worth a reminder: 6, listed: 2, cost: 1.70 of 5.00",
      ],
    )

    expect scenarios.read_file("log.csv") == october_log
    expect names_listed(record_on("2026-11-01")) == "gus"
    expect scenarios.read_file("log.csv")
      == "{october_log}gus,2026-11-01,reminded,0.85\nhal,2026-11-01,held_out,0.00\n"
  })
}

test "a campaign with nobody in it adds no row" with scenarios {
  with_tool(() => {
    write_shop(december_shop_of_9, log: october_log)
    expect names_listed(remind_with_log("2026-12-31", "--budget 0 --cost 1 --record")) == ""
    expect scenarios.read_file("log.csv") == october_log
  })
}

const two_reminders = "--budget 1.70 --cost 0.85"

const stale_export =
  "drift: warning: the newest order is from 2026-10-28, over a week before --as-of"

test "--record refuses an --as-of that's over 31 days after the newest order" with scenarios {
  with_tool(() => {
    write_shop(october_shop_of_4)
    write_file("list.csv", "an old list")
    for as_of in ["2027-10-31", "2026-11-29"] {
      trial = remind_with_log(as_of, two_reminders)
      for out in ["", "--out list.csv"] {
        expect run_command("{trial} --record {out}") == CommandResult {
          exit_code: 2,
          stderr: "{stale_export}\n"
            + "drift: --record needs --as-of to be at most 31 days after the newest order, on 2026-10-28\n",
        }
      }

      expect scenarios.read_file("log.csv") == ""
        and scenarios.read_file("list.csv") == "an old list"
      expect names_listed(trial).starts_with("ann bob")
    }

    expect run_command(remind_with_log("2026-11-28", "{two_reminders} --record")) == printing(
      [
        "ann,4,2026-01-05,2026-01-26,8.5,0.0001,0.000,0.01,201.29",
        "bob,4,2026-01-05,2026-01-26,8.5,0.0001,0.000,0.01,182.04",
      ],
      [
        stale_export,
        "customers: 4, drifted and worth a reminder: 3, listed: 2, cost: 1.70 of 1.70",
      ],
    )

    expect scenarios.read_file("log.csv")
      == "{log_header}ann,2026-11-28,reminded,0.85\nbob,2026-11-28,reminded,0.85\n"
  })
}

test "for --record, the newest order may be a trade account's, but not a later one" with scenarios {
  (day, exit_code) =
    each(("2026-12-31", 0), ("2026-11-30", 0), ("2026-11-29", 2), ("2027-01-01", 2))
  with_tool(() => {
    write_shop(october_shop_of_4 + "acme,{day},900.00\n")
    ran = run_command(remind_with_log("2026-12-31", "{two_reminders} --record --trade-over 200"))
    expect ran.exit_code == exit_code
    expect (scenarios.read_file("log.csv") == "") == (exit_code == 2)
  })
}

test "nothing is recorded if there's no order by --as-of" with scenarios {
  with_tool(() => {
    write_shop(october_shop_of_4)
    early = remind_with_log("2026-10-31", "{two_reminders} --record").replace("2026", "2025")
    expect run_command(early).exit_code == 1 and scenarios.read_file("log.csv") == ""
  })
}

test "there's no list if the log can't be saved" with scenarios {
  out = each("", "--out list.csv")
  with_tool(() => {
    write_shop(december_shop_of_9, log: october_log)
    scenarios.main_host().edit_disk((edit disk) => { disk.free_bytes = 0 })
    ran = run_command("{record_on("2026-12-31")} {out}")
    expect ran.exit_code == 3 and ran.stdout == ""
    expect ran.stderr.starts_with("drift: the log couldn't be saved, so there's no list: ")
    expect scenarios.read_file("log.csv") == october_log and scenarios.read_file("list.csv") is none
  })
}

test "if the list can't be written, the error says whether the campaign is recorded"
    with scenarios {
  with_tool(() => {
    write_shop(december_shop_of_9 + comebacks, contact_rows: "Bob,yes,\n")
    unwritable = "{record_on("2026-10-31")} --out nowhere/list.csv"
    trial = run_command(unwritable.replace("--record", ""))
    expect trial.exit_code == 3 and not trial.stderr.contains("recorded")

    ran = run_command(unwritable)
    expect ran.exit_code == 3 and ran.stderr.contains("drift: the campaign is recorded, but ")
    expect scenarios.read_file("log.csv") == october_log
  })
}

test "whatever fails, the log has all of a campaign or none" with scenarios {
  with_tool(() => {
    write_shop(december_shop_of_9, log: october_log)
    check_all_or_nothing(record_on("2026-12-31"))
  })
}

test "two campaigns that are recorded at once lose no row, and reach nobody twice" with scenarios {
  second = each("2026-12-30", "2026-12-31")
  with_tool(() => {
    write_shop(december_shop_of_9, log: october_log)
    check_concurrent(record_on("2026-12-30"), record_on(second), busy: ["changed"])
  })
}

const august_campaign = "remind {mid_august} --contacts y --log log.csv {two_reminders} --record"

test "nothing is recorded if --out would replace the log" with scenarios {
  with_tool(() => {
    write_shop(august_shop_of_10)
    expect run_command("{august_campaign} --out ./log.csv") == CommandResult {
      exit_code: 2,
      stderr: "drift: --out would replace log.csv, which is an input\n",
    }

    expect scenarios.read_file("log.csv") == ""
  })
}

test "a campaign whose list couldn't be written still counts for results" with scenarios {
  with_tool(() => {
    write_shop(august_shop_of_10)
    expect run_command("{august_campaign} --hold-out 2 --out nowhere/list.csv") == CommandResult {
      exit_code: 3,
      stderr: """
        customers: 10, drifted and worth a reminder: 7, listed: 2, cost: 1.70 of 1.70, held out: 1
        drift: the campaign is recorded, but its list couldn't be written: "nowhere/list.csv": no such file or folder

        """,
    }

    expect scenarios.read_file("log.csv") == log_header + """
      ann,2026-08-10,reminded,0.85
      bob,2026-08-10,held_out,0.00
      cat,2026-08-10,reminded,0.85

      """
    expect run_command("results x --log log.csv --as-of 2026-08-15")
      == CommandResult { stdout: "{results_header}2026-08-10,5,2,0,0.00,1,0,0.00,1.70,0.00,0.00\n" }
  })
}
