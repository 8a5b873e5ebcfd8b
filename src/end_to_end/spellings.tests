// One person under several spellings, in `remind` and `score`.
import server/scenarios { CommandResult, run_command }
import ./shops { december_shop_of_2, february, january, orders_of, write_shop }
import ./tool { dates, printing, with_tool }

// Adds these orders to the shop of bob, who has drifted away, and cy, who hasn't. A reminder
// costs 1.
fn remind_of(more: [Text], contact_rows: Str, budget: Int) -> CommandResult {
  write_shop(december_shop_of_2 + more.join(""), contact_rows)
  run_command("remind x {dates} --contacts y --cost 1 --budget {budget}")
}

fn capital_ann() -> Text { orders_of("Ann@x.example", 50, january) }

const bob_beside_ann = "bob,3,2026-02-02,2026-02-22,11.9,0.0009,0.002,0.04,41.83"
const bob_beside_two = "bob,3,2026-02-02,2026-02-22,10.7,0.0004,0.001,0.02,44.79"

test "an opt-out or a recent contact stands, with invisible characters in either file"
    with scenarios {
  with_tool(() => {
    expect remind_of([orders_of("ann@x.example", 50, january)], "ann@x.example\u{200b},yes,\n", 1)
      == printing(
        [bob_beside_ann],
        ["customers: 3, drifted and worth a reminder: 2, listed: 1, cost: 1.00 of 1.00"],
      )

    both = [orders_of("\u{200e}Ann Lee", 50, january), orders_of("Di\u{ad}ane", 40, january)]
    expect remind_of(both, "ann\u{a0}lee \u{2060},no,2026-12-15\n\u{feff}diane,yes,\n", 5)
      == printing(
        [bob_beside_two],
        ["customers: 4, drifted and worth a reminder: 3, listed: 1, cost: 1.00 of 5.00"],
      )
  })
}

test "an invisible character isn't a space" with scenarios {
  with_tool(() => {
    expect remind_of([orders_of("Ann Lee", 50, january)], "AnnLee,yes,\nAnn\u{200b}Lee,yes,\n", 5)
      == printing(
        ["Ann Lee,4,2026-01-05,2026-01-26,9.9,0.0001,0.000,0.01,98.78", bob_beside_ann],
        [
          "drift: warning: the contact file has 1 customer with no orders",
          "customers: 3, drifted and worth a reminder: 2, listed: 2, cost: 2.00 of 5.00",
        ],
      )
  })
}

test "an invisible character gets nobody a second reminder, and is written as it was read"
    with scenarios {
  with_tool(() => {
    both = [
      orders_of("ann@x.example\u{200b}", 50, january),
      orders_of("ann@x.example", 40, january),
    ]
    expect remind_of(both, "", 5) == printing(
      [
        "ann@x.example\u{200b},4,2026-01-05,2026-01-26,9.1,0.0000,0.000,0.00,102.23",
        bob_beside_two,
      ],
      ["customers: 4, drifted and worth a reminder: 3, listed: 2, cost: 2.00 of 5.00"],
    )
  })
}

test "someone who has since bought under another spelling is left off, and the money goes on"
    with scenarios {
  with_tool(() => {
    expect remind_of([capital_ann(), orders_of("ann@x.example", 5, "2026-12-30")], "", 1)
      == printing(
        [bob_beside_ann],
        ["customers: 4, drifted and worth a reminder: 2, listed: 1, cost: 1.00 of 1.00"],
      )
  })
}

test "the spelling that bought last is judged by its own figures" with scenarios {
  with_tool(() => {
    later = orders_of("ann@x.example", 30, "2026-01-13 2026-01-20 2026-01-27")
    expect remind_of([capital_ann(), later], "", 5) == printing(
      [
        "ann@x.example,3,2026-01-13,2026-01-27,9.7,0.0002,0.000,0.01,55.16",
        "bob,3,2026-02-02,2026-02-22,10.9,0.0004,0.001,0.02,42.90",
      ],
      ["customers: 4, drifted and worth a reminder: 3, listed: 2, cost: 2.00 of 5.00"],
    )
  })
}

test "an order after --as-of keeps no other spelling off the list" with scenarios {
  with_tool(() => {
    expect remind_of([capital_ann(), orders_of("ann@x.example", 5, "2027-01-01")], "", 5)
      == printing(
        ["Ann@x.example,4,2026-01-05,2026-01-26,9.9,0.0001,0.000,0.01,98.78", bob_beside_ann],
        [
          "drift: warning: left out 1 order from after --as-of",
          "customers: 3, drifted and worth a reminder: 2, listed: 2, cost: 2.00 of 5.00",
        ],
      )
  })
}

test "score keeps each spelling's history apart" with scenarios {
  with_tool(() => {
    write_shop(
      december_shop_of_2
        + capital_ann()
        + orders_of("ann@x.example", 5, "2026-12-30")
        + orders_of("ann@x.example\u{200b}", 10, february)
    )
    expect run_command("score x {dates}") == printing(
      [
        "Ann@x.example,4,2026-01-05,2026-01-26,9.8,0.0001,0.000,0.01,99.27",
        "ann@x.example,1,2026-12-30,2026-12-30,12.6,0.7679,4.103,58.98,17.83",
        "ann@x.example\u{200b},3,2026-02-02,2026-02-22,11.6,0.0004,0.001,0.01,26.74",
        "bob,3,2026-02-02,2026-02-22,11.6,0.0004,0.001,0.02,41.67",
        "cy,12,2026-01-28,2026-12-28,26.5,0.8954,4.568,71.60,8.36",
      ],
      [],
    )
  })
}
