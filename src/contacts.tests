import sim
import time { Date }
import ./by_name { Runs }
import ./input { InvalidRow }
import ./samples { TextFile, contacts_of, shop_of }

// The names have to be in order.
fn identify(names: [Str], rows: Str) -> List<(Person, Standing)> {
  ledger = shop_of(names)
  var contacts = contacts_of(rows)
  contacts.identify(Runs.of(ledger, 100).customers(0, ledger), ledger)
}

fn standings(names: [Str], rows: Str) -> List<Standing> {
  identify(names, rows).map(found => found.1)
}

test "reads each way of writing yes and no, and a date if there is one" {
  expect standings(["ann", "bo"], "ann,YES,\nbo,no,1970-01-05\n") == [
    Standing { opted_out: true, last_contacted: none },
    Standing { opted_out: false, last_contacted: 4 },
  ]

  expect standings(["a", "b", "c", "d"], "a,True,\nb,false,\nc,1,\nd,0,")
      .map(found => found.opted_out)
    == [true, false, true, false]
  expect standings(["ann"], "") == [Standing {}]
}

test "an opt-out and the latest contact stand, whatever their spelling or a later row says" {
  rows = " ZOË@example.com,yes,\nzoë@example.com,no,1970-01-01\nbo,no,1970-03-13\nbo,no,0000-01-01\nbo,no,"
  found = identify(["BO", "Zoe\u{308}@example.com", "bo", "cy"], rows)
  bo = Standing { opted_out: false, last_contacted: 71 }
  expect found.map(one => one.1)
    == [bo, Standing { opted_out: true, last_contacted: 0 }, bo, Standing {}]
  expect found[0].0 == found[2].0 and Set.of(found.map(one => one.0)).size == 3
}

test "an opt-out in capitals stands for a Turkish name too" {
  expect standings(["Yılmaz", "ipek"], "YILMAZ,yes,\nİPEK,yes,\n").all(found => found.opted_out)
}

test "an answer that's unclear is never taken for consent" {
  expect contacts_of("ann,,") fails InvalidRow { line: 2, problem: :not_yes_or_no }
  expect contacts_of("ann,stop,") fails InvalidRow { line: 2, problem: :not_yes_or_no }
  expect contacts_of("ann,no,last week") fails InvalidRow { line: 2, problem: :bad_date }
  expect contacts_of(",yes,") fails InvalidRow { line: 2, problem: :blank_customer }
  expect read_contacts(TextFile { text: "" }) fails InvalidRow { problem: :missing_column(_), .. }
}

type PieceBytes = Int where 1 <= it <= 200

// The proofs start from the rows that reach a Roll, so this is what shows that they all do.
test "wherever the file is cut, every row about a person counts" (
  count: u8,
  piece_bytes: PieceBytes,
) {
  spellings = [["ann", "\" ANN \""], ["bo", "Bo\u{a0}"], ["c\"y", "C\"Y"], ["zoë", "ZOE\u{308}"]]
  var text = "note,last_contacted,customer,opted_out\n", expected = List.filled(4, Standing {})
  for _ in 0..count % 16 {
    (who, opted_out, day) = (Sim.below(4), Sim.below(5) == 0, Sim.below(400))
    spelling = sim.one_of(spellings[who])
    cell = if who == 2 { "\"{spelling.replace("\"", "\"\"")}\"" } else { spelling }
    text.add("{sim.one_of(["", "\"a,\nb\""])},{Date.from_day_number(day)},{cell},{opted_out}")
    text.add(sim.one_of(["\n", "\r\n", "\n\n"]))
    expected[who].opted_out |= opted_out
    expected[who].last_contacted = max(expected[who].last_contacted else day, day)
  }

  ledger = shop_of(["ann", "bo", "\"c\"\"y\"", "zoë"])
  var contacts = read_contacts(TextFile { text }, piece_bytes)
  found = contacts.identify(Runs.of(ledger, 100).customers(0, ledger), ledger)
  expect found.map(one => one.1) == expected
}
