// The rows that `score` prints.
import time { Date }
import server/scenarios { run_command, write_file }
import ./tool { mid_august, number, printed_rows, printing, with_tool }

test "score lists each customer's history, in order of their names" with scenarios {
  with_tool(() => {
    rows = printed_rows("score few.csv --cutoff 2026-03-01 --as-of 2026-03-31")
    expect rows.map(row => row[..4].join("|"))
      == ["Bo, Jr|1|2026-02-01|2026-02-01", "ann|2|2026-01-01|2026-03-01"]
  })
}

test "the chances fall as time passes, and a longer horizon only adds spending" with scenarios {
  with_tool(() => {
    april = printed_rows("score few.csv --cutoff 2026-03-01 --as-of 2026-04-01")
    may = printed_rows("score few.csv --cutoff 2026-03-01 --as-of 2026-05-01")
    year = printed_rows("score few.csv --cutoff 2026-03-01 --as-of 2026-05-01 --horizon 365")
    for i in 0..2 {
      expect number(may[i][5]) < number(april[i][5])
      expect year[i][..6] == may[i][..6]
      expect number(year[i][7]) > number(may[i][7])
    }
  })
}

test "score reads an awkward order file, and forecasts as far as --horizon" with scenarios {
  with_tool(() => {
    lines = [
      "\u{feff}Amount,note, Date ,customer",
      "10,\"a,\nb\",2026-08-09, ann ",
      "",
      "2.50,,2026-03-01,ann",
      "5,,2026-02-01,\"Bo, Jr\"",
      "10.00,,2026-03-01,ann",
      "0.00,gift,2026-04-20,ann",
      "7.5,,2026-05-05,zoë",
      "31.00,,2026-06-01,\"Bo, Jr\"",
    ]

    write_file("x", lines.join("\r\n"))
    expect run_command("score {mid_august} --horizon 30") == printing(
      [
        "\"Bo, Jr\",2,2026-02-01,2026-06-01,106.5,0.8338,0.178,2.81,0.56",
        "ann,3,2026-03-01,2026-08-09,86.0,0.9117,0.311,2.62,0.25",
        "zoë,1,2026-05-05,2026-05-05,95.3,0.7794,0.131,1.22,0.35",
      ],
      [],
    )
  })
}
