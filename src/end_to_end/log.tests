// What `remind` does with a log that it only reads.
import server/scenarios { CommandResult, run_command, write_file }
import ./shops { december_shop_of_9, log_header, write_shop }
import ./tool { names_listed, printing, remind_sample, remind_with_log, with_tool }

const earlier_campaigns = """
  customer,date,group,cost
  ann,2026-08-01,reminded,1.00
  ANN\u{200b},2026-09-01,reminded,1.00
  bob,2026-08-01,held_out,0.00
  bob,2026-09-01,reminded,1.00
  cat,2026-01-26,reminded,1.00
  cat,2026-09-01,reminded,1.00
  dan,2026-02-01,reminded,1.00
  dan,2026-09-01,reminded,1.00
  eve,2026-12-01,held_out,0.00
  fay,2026-12-02,held_out,0.00
  gus,2027-01-05,reminded,1.00

  """

const bob_in_december = "bob,4,2026-01-05,2026-01-26,7.8,0.0000,0.000,0.00,189.15"
const dan_in_december = "dan,5,2026-01-05,2026-02-02,7.8,0.0000,0.000,0.00,165.17"
const eve_in_december = "eve,4,2026-01-05,2026-01-26,7.8,0.0000,0.000,0.00,127.63"

test "the log keeps off those who are resting, or have used up their tries" with scenarios {
  with_tool(() => {
    write_shop(december_shop_of_9 + "dan,2026-02-02,60.00\n", log: earlier_campaigns)
    december = remind_with_log("2026-12-31", "--budget 10.00 --cost 1.00")
    expect run_command(december) == printing(
      [
        bob_in_december,
        dan_in_december,
        eve_in_december,
        "hal,4,2026-01-05,2026-01-26,7.8,0.0000,0.000,0.00,66.12",
      ],
      ["customers: 9, drifted and worth a reminder: 8, listed: 4, cost: 4.00 of 10.00"],
    )

    expect names_listed("{december} --tries 1") == "eve hal"
    expect names_listed("{december} --tries 3 --rest 0") == "ann bob cat dan eve fay hal"
    expect scenarios.read_file("log.csv") == earlier_campaigns
  })
}

test "every Nth who could be listed is held out, and the summary counts them" with scenarios {
  with_tool(() => {
    write_shop(december_shop_of_9 + "dan,2026-02-02,60.00\n", log: earlier_campaigns)
    december = remind_with_log("2026-12-31", "--cost 1.00 --tries 3")
    expect run_command("{december} --budget 4.99 --hold-out 3") == printing(
      [
        "ann,4,2026-01-05,2026-01-26,7.8,0.0000,0.000,0.00,209.65",
        bob_in_december,
        dan_in_december,
        eve_in_december,
      ],
      ["customers: 9, drifted and worth a reminder: 8, listed: 4, cost: 4.00 of 4.99, held out: 1"],
    )

    expect run_command("{december} --budget 1 --hold-out 2").stderr.ends_with(", held out: 0\n")
    expect run_command("{december} --budget 1 --hold-out 1").exit_code == 2
    expect scenarios.read_file("log.csv") == earlier_campaigns
  })
}

test "no list is written without a sound log, and --out never replaces it" with scenarios {
  with_tool(() => {
    write_shop(december_shop_of_9)
    december = remind_with_log("2026-12-31", "--budget 2 --cost 1")
    expect names_listed(december) == "ann bob"
    expect run_command("{december} --tries 0").exit_code == 2
    expect run_command("{december} --out ./log.csv").exit_code == 2
    expect scenarios.read_file("log.csv") == ""

    expect run_command(december.replace("log.csv", "lost.csv"))
      == CommandResult { exit_code: 2, stderr: "drift: \"lost.csv\": no such file or folder\n" }

    write_file("log.csv", "customer,date\n")
    expect run_command(december) == CommandResult {
      exit_code: 1,
      stderr: "drift: log.csv: line 1: the header has to be exactly {log_header}",
    }
  })
}

test "the options that need a log are refused without one" with scenarios {
  option = each("--tries 2", "--hold-out 2", "--record")
  with_tool(() => {
    expect run_command("{remind_sample} --cost 1 --budget 5 {option}") == CommandResult {
      exit_code: 2,
      stderr: "drift: {option.cut(' ').0} needs --log (see --help)\n",
    }
  })
}
