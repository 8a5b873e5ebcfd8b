import ./by_name { Runs }
import ./input { InvalidRow }
import ./samples { TextFile, contacts_of, shop_of }

// The names have to be in order.
fn identify(names: [Str], rows: Str) -> List<(Person, Standing)> {
  ledger = shop_of(names)
  var contacts = contacts_of(rows)
  contacts.identify(Runs.of(ledger, 100).customers(0, ledger), ledger)
}

fn standings(names: [Str], rows: Str) -> List<Standing> {
  identify(names, rows).map(found => found.1)
}

test "reads each way of writing yes and no, and a date if there is one" {
  expect standings(["ann", "bo"], "ann,YES,\nbo,no,1970-01-05\n") == [
    Standing { opted_out: true, last_contacted: none },
    Standing { opted_out: false, last_contacted: 4 },
  ]

  expect standings(["a", "b", "c", "d"], "a,True,\nb,false,\nc,1,\nd,0,")
      .map(found => found.opted_out)
    == [true, false, true, false]
  expect standings(["ann"], "") == [Standing {}]
}

test "an opt-out and the latest contact stand, whatever their spelling or a later row says" {
  rows = " ZOË@example.com,yes,\nzoë@example.com,no,1970-01-01\nbo,no,1970-03-13\nbo,no,0000-01-01\nbo,no,"
  found = identify(["BO", "Zoe\u{308}@example.com", "bo", "cy"], rows)
  bo = Standing { opted_out: false, last_contacted: 71 }
  expect found.map(one => one.1)
    == [bo, Standing { opted_out: true, last_contacted: 0 }, bo, Standing {}]
  expect found[0].0 == found[2].0 and Set.of(found.map(one => one.0)).size == 3
}

test "an answer that's unclear is never taken for consent" {
  expect contacts_of("ann,,") fails InvalidRow { line: 2, problem: :not_yes_or_no }
  expect contacts_of("ann,stop,") fails InvalidRow { line: 2, problem: :not_yes_or_no }
  expect contacts_of("ann,no,last week") fails InvalidRow { line: 2, problem: :bad_date }
  expect contacts_of(",yes,") fails InvalidRow { line: 2, problem: :blank_customer }
  expect read_contacts(TextFile { text: "" }) fails InvalidRow { problem: :missing_column(_), .. }
}
