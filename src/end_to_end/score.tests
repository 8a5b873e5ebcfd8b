// The rows that `score` prints.
import server/scenarios
import ./tool { number, printed_rows, with_tool }

test "score lists each customer's history, in order of their names" with scenarios {
  with_tool(() => {
    rows = printed_rows("score few.csv --cutoff 2026-03-01 --as-of 2026-03-31")
    expect rows.map(row => row[..4].join("|"))
      == ["Bo, Jr|1|2026-02-01|2026-02-01", "ann|2|2026-01-01|2026-03-01"]
  })
}

test "the chances fall as time passes, and a longer horizon only adds spending" with scenarios {
  with_tool(() => {
    april = printed_rows("score few.csv --cutoff 2026-03-01 --as-of 2026-04-01")
    may = printed_rows("score few.csv --cutoff 2026-03-01 --as-of 2026-05-01")
    year = printed_rows("score few.csv --cutoff 2026-03-01 --as-of 2026-05-01 --horizon 365")
    for i in 0..2 {
      expect number(may[i][5]) < number(april[i][5])
      expect year[i][..6] == may[i][..6]
      expect number(year[i][7]) > number(may[i][7])
    }
  })
}
