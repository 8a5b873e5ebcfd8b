// These tests run the real main on a simulated machine.
import io
import system
import server/scenarios { CommandResult, check_all_or_nothing, run_command, write_file }
import ./end_to_end/shops { few_orders, padded_orders, sample_contacts, sample_orders }
import ./end_to_end/tool { dates, number, printed_rows, small_campaign, with_tool }

test "score lists each customer's history, in order of their names" with scenarios {
  with_tool(() => {
    rows = printed_rows("score few.csv --cutoff 2026-03-01 --as-of 2026-03-31")
    expect rows.map(row => row[..4].join("|"))
      == ["Bo, Jr|1|2026-02-01|2026-02-01", "ann|2|2026-01-01|2026-03-01"]
  })
}

test "the chances fall as time passes, and a longer horizon only adds spending" with scenarios {
  with_tool(() => {
    april = printed_rows("score few.csv --cutoff 2026-03-01 --as-of 2026-04-01")
    may = printed_rows("score few.csv --cutoff 2026-03-01 --as-of 2026-05-01")
    year = printed_rows("score few.csv --cutoff 2026-03-01 --as-of 2026-05-01 --horizon 365")
    for i in 0..2 {
      expect number(may[i][5]) < number(april[i][5])
      expect year[i][..6] == may[i][..6]
      expect number(year[i][7]) > number(may[i][7])
    }
  })
}

test "an order file that's missing or damaged stops the run" with scenarios {
  with_tool(() => {
    expect run_command("score x --cutoff 2026-03-01 --as-of 2026-03-31")
      == CommandResult { exit_code: 2, stderr: "drift: \"x\": no such file or folder\n" }

    write_file("x", "{few_orders}\nann,soon,1\n")
    expect run_command("score x --cutoff 2026-03-01 --as-of 2026-03-31") == CommandResult {
      exit_code: 1,
      stderr: "drift: x: line 7: expected a date such as 2026-03-31\n",
    }
  })
}

test "check needs a repeat purchase by the cutoff" with scenarios {
  with_tool(() => {
    expect run_command("check few.csv --cutoff 2026-03-01 --as-of 2026-04-30").stdout
      .starts_with("Fitted to 2 customers, with orders through 2026-03-01\n")
    expect run_command("check few.csv --cutoff 2026-02-28 --as-of 2026-04-01")
      == CommandResult { exit_code: 1, stderr: "drift: {model.Unfit.no_repeats.message}\n" }
  })
}

test "the dates have to be in order, and check needs a day to hold back" with scenarios {
  with_tool(() => {
    expect run_command("score few.csv --cutoff 2026-03-02 --as-of 2026-03-01").exit_code == 2
    expect run_command("check few.csv --cutoff 2026-03-01 --as-of 2026-03-01").exit_code == 2
    expect run_command("score few.csv --cutoff 2026-03-01 --as-of 2026-03-01").exit_code == 0
  })
}

test "orders after the cutoff change the check, but not the fit or the forecast" with scenarios {
  with_tool(() => {
    write_file("more.csv", sample_orders.replace("amount\n", "amount\nC0099,2026-07-01,9000\n"))
    before = run_command("check orders.csv {dates}").stdout.lines().map(line => copy line)
    after = run_command("check more.csv {dates}").stdout.lines().map(line => copy line)
    expect before[0] == "Fitted to 93 customers, with orders through 2026-06-30"
    expect after[..5] == before[..5] and after != before

    at_cutoff = "--cutoff 2026-06-30 --as-of 2026-06-30"
    expect printed_rows("score more.csv {at_cutoff}")
      == printed_rows("score orders.csv {at_cutoff}")
  })
}

test "--out saves what would be printed, and never over an input" with scenarios {
  with_tool(() => {
    printed = run_command(small_campaign)
    expect run_command("{small_campaign} --out list.csv") == CommandResult { ..printed, stdout: "" }
    expect scenarios.read_file("list.csv") == printed.stdout

    expect run_command("{small_campaign} --out ./few.csv").exit_code == 2
    expect run_command("{small_campaign} --out contacts.csv").exit_code == 2
    expect scenarios.read_file("few.csv") == few_orders
      and scenarios.read_file("contacts.csv") == sample_contacts
    expect run_command("{small_campaign} --out nowhere/list.csv").exit_code == 3
  })
}

test "whatever fails, the saved list is the old one or the new one" with scenarios {
  with_tool(() => {
    write_file("list.csv", "an old list")
    check_all_or_nothing("{small_campaign} --out list.csv")
  })
}

test "a large file gives the same answers, and the same mistakes" with scenarios {
  with_tool(() => {
    write_file("large.csv", padded_orders())
    expect run_command("score large.csv {dates}") == run_command("score orders.csv {dates}")

    write_file("large.csv", "{padded_orders()}ann,soon,1,\n")
    expect run_command("score large.csv {dates}") == CommandResult {
      exit_code: 1,
      stderr: "drift: large.csv: line 830: expected a date such as 2026-03-31\n",
    }

    write_file("large.csv", concat([padded_orders(), [0xff]]))
    streamed = run_command("score large.csv {dates}")
    write_file("large.csv", concat([sample_orders, [0xff]]))
    expect streamed == run_command("score large.csv {dates}") and streamed.exit_code == 2
  })
}

test "streaming gives up on a file that grows or shrinks meanwhile" {
  with Fs, Disk, FileInfo, FileControl = system.FakeDisk.new() {
    for (new_size, expected) in [(none, 2), (3, none), (1, none)] {
      io.save("data", "ab")
      streamed = stream(io.open("data"), opened => {
        if new_size is some(size) { io.open_to_write("data").resize(size) }
        var bytes = List.filled(opened.size(), u8(0))
        opened.read(0, edit bytes)
        bytes.size
      })

      expect streamed == expected
    }
  }
}

test "every other command still needs --cutoff" with scenarios {
  command = each("check", "score", "remind --contacts contacts.csv --cost 1 --budget 5")
  with_tool(() => {
    expect run_command("{command} orders.csv --as-of 2026-12-31")
      == CommandResult { exit_code: 2, stderr: "drift: --cutoff is needed (see --help)\n" }
  })
}
