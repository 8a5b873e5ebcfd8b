// Reading the order file, and saving a result with `--out`.
import server/scenarios { CommandResult, check_all_or_nothing, run_command, write_file }
import ./shops { few_orders, padded_orders, sample_contacts, sample_orders }
import ./tool { dates, small_campaign, with_tool }

test "an order file that's missing or damaged stops the run" with scenarios {
  with_tool(() => {
    expect run_command("score x --cutoff 2026-03-01 --as-of 2026-03-31")
      == CommandResult { exit_code: 2, stderr: "drift: \"x\": no such file or folder\n" }

    write_file("x", "{few_orders}\nann,soon,1\n")
    expect run_command("score x --cutoff 2026-03-01 --as-of 2026-03-31") == CommandResult {
      exit_code: 1,
      stderr: "drift: x: line 7: expected a date such as 2026-03-31\n",
    }
  })
}

test "a large file gives the same answers, and the same mistakes" with scenarios {
  with_tool(() => {
    write_file("large.csv", padded_orders())
    expect run_command("score large.csv {dates}") == run_command("score orders.csv {dates}")

    write_file("large.csv", "{padded_orders()}ann,soon,1,\n")
    expect run_command("score large.csv {dates}") == CommandResult {
      exit_code: 1,
      stderr: "drift: large.csv: line 830: expected a date such as 2026-03-31\n",
    }

    write_file("large.csv", concat([padded_orders(), [0xff]]))
    streamed = run_command("score large.csv {dates}")
    write_file("large.csv", concat([sample_orders, [0xff]]))
    expect streamed == run_command("score large.csv {dates}") and streamed.exit_code == 2
  })
}

test "--out saves what would be printed, and never over an input" with scenarios {
  with_tool(() => {
    printed = run_command(small_campaign)
    expect run_command("{small_campaign} --out list.csv") == CommandResult { ..printed, stdout: "" }
    expect scenarios.read_file("list.csv") == printed.stdout

    expect run_command("{small_campaign} --out ./few.csv").exit_code == 2
    expect run_command("{small_campaign} --out contacts.csv").exit_code == 2
    expect scenarios.read_file("few.csv") == few_orders
      and scenarios.read_file("contacts.csv") == sample_contacts
    expect run_command("{small_campaign} --out nowhere/list.csv").exit_code == 3
  })
}

test "whatever fails, the saved list is the old one or the new one" with scenarios {
  with_tool(() => {
    write_file("list.csv", "an old list")
    check_all_or_nothing("{small_campaign} --out list.csv")
  })
}
