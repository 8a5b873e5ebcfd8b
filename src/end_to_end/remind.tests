// Whom `remind` lists when there's no log.
import csv
import time { Date }
import server/scenarios { CommandResult, run_command, write_file }
import ./shops { august_shop_of_10, no_contacts, sample_contacts, write_shop }
import ./tool { dates, mid_august, number, printed_rows, printing, remind_sample, with_tool }

test "README.md's first list is as it shows" with scenarios {
  with_tool(() => {
    expect run_command("{remind_sample} --budget 2.55 --cost 0.85") == printing(
      [
        "C0068,13,2025-06-15,2025-12-10,16.6,0.0000,0.000,0.01,302.96",
        "C0035,8,2026-01-05,2026-05-04,19.4,0.0058,0.019,0.60,102.24",
        "C0013,4,2025-12-24,2026-01-31,18.7,0.0073,0.013,0.72,98.21",
      ],
      ["customers: 100, drifted and worth a reminder: 49, listed: 3, cost: 2.55 of 2.55"],
    )
  })
}

// Works the list out from what `score` prints. The last day that's long enough ago is `rested_by`.
fn plain_list(rested_by: Str, active_below: F64, cost: F64) -> List<List<Text>> {
  barred = csv.rows(sample_contacts, ',')
    .filter(row => row[1] == "yes" or row[2] > rested_by)
    .map(row => row[0])
  printed_rows("score orders.csv {dates}")
    .filter(row => {
      latest = Date.parse(row[3]) else panic("it's a date")
      silence = time.days_between(latest, Date { year: 2026, month: 12, day: 31 })
      F64(silence) > number(row[4])
        and number(row[5]) < active_below
        and number(row[8]) > cost
        and not barred.has(row[0])
    })
    .sorted_by(row => -number(row[8]))
}

test "remind lists those with most at risk who may be contacted, as far as the budget goes"
    with scenarios {
  with_tool(() => {
    all = plain_list("2026-12-01", 0.5, 0.85)
    expect printed_rows("{remind_sample} --cost 0.85 --budget 1000") == all
    expect printed_rows("{remind_sample} --cost 0.85 --budget 8.50") == all[..10]
    expect printed_rows("{remind_sample} --cost 0.85 --budget 8.49") == all[..9]
    expect printed_rows("{remind_sample} --cost 0.85 --budget 0").is_empty()
    expect printed_rows("{remind_sample} --cost 40 --budget 9000 --rest 90 --active-below 0.8")
      == plain_list("2026-10-02", 0.8, 40.0)
  })
}

// A made-up shop in which some buy once and leave, and the rest never do.
const regulars: Str = embed "../../sample/regulars.csv"

test "those who bought once and left are reminded, though the regulars stay" with scenarios {
  with_tool(() => {
    write_file("x", regulars)
    write_file("y", no_contacts)
    october = "--cutoff 2026-10-02 --as-of 2026-10-02"
    expect run_command("remind x {october} --contacts y --budget 3.40 --cost 0.85") == printing(
      [
        "c43,1,2026-08-14,2026-08-14,31.4,0.4980,0.786,31.43,31.69",
        "c466,1,2026-08-14,2026-08-14,31.4,0.4980,0.786,31.43,31.69",
        "c491,1,2026-08-12,2026-08-12,31.4,0.4936,0.757,30.27,31.05",
        "c731,1,2026-08-12,2026-08-12,31.4,0.4936,0.757,30.27,31.05",
      ],
      ["customers: 783, drifted and worth a reminder: 330, listed: 4, cost: 3.40 of 3.40"],
    )
  })
}

test "no list is written without a sound contact file, budget and cost" with scenarios {
  with_tool(() => {
    expect run_command("remind orders.csv {dates} --cost 1 --budget 5").exit_code == 2
    for money in ["--cost 1 --budget -5", "--cost -1 --budget 5", "--cost 0.005 --budget 5"] {
      expect run_command("{remind_sample} {money}").exit_code == 2
    }

    write_file("contacts.csv", "customer,opted_out,last_contacted\nC0001,maybe,\n")
    expect run_command("{remind_sample} --cost 1 --budget 5")
      == CommandResult { exit_code: 1, stderr: "drift: contacts.csv: line 2: expected yes or no\n" }
  })
}

test "a second contact file never takes the place of the first" with scenarios {
  with_tool(() => {
    write_file("opt-outs.csv", "customer,opted_out,last_contacted\nC0068,yes,\n")
    both = "--contacts opt-outs.csv --contacts contacts.csv"
    expect run_command("remind orders.csv {dates} {both} --cost 1 --budget 1")
      == CommandResult { exit_code: 2, stderr: "drift: --contacts was given twice (see --help)\n" }
  })
}

test "remind goes by --rest, --active-below and --horizon, and breaks a tie by name"
    with scenarios {
  with_tool(() => {
    contact_rows = "ann,false,2026-07-27\nbob,0,2026-07-28\ncat,TRUE,\ncat,no,2026-01-01\n"
    write_shop(august_shop_of_10, contact_rows)
    options = "--budget 2.54 --cost 0.85 --rest 14 --active-below 0.1 --horizon 90"
    expect run_command("remind {mid_august} --contacts y {options}") == printing(
      [
        "ann,4,2026-01-05,2026-01-26,8.8,0.0006,0.001,0.08,135.76",
        "dan,4,2026-01-05,2026-01-26,8.8,0.0006,0.001,0.06,96.75",
      ],
      ["customers: 10, drifted and worth a reminder: 5, listed: 2, cost: 1.70 of 2.54"],
    )
  })
}

test "a bad contact file is the thing to report, even if there's no fit either" with scenarios {
  with_tool(() => {
    write_shop("ann,2026-08-09,5.00\n", "ann,maybe,\n")
    expect run_command("remind {mid_august} --contacts y --budget 1.70 --cost 0.85")
      == CommandResult { exit_code: 1, stderr: "drift: y: line 2: expected yes or no\n" }
  })
}
