import ./input { InvalidRow }

fn with_rows(rows: Str) -> List<Contact> { parse("customer,opted_out,last_contacted\n{rows}") }

test "reads each way of writing yes and no, and a date if there is one" {
  expect with_rows("ann,YES,\nann,no,1970-01-05\n") == [
    Contact { customer: "ann", opted_out: true, day: none },
    Contact { customer: "ann", opted_out: false, day: 4 },
  ]

  expect with_rows("a,True,\nb,false,\nc,1,\nd,0,").map(contact => contact.opted_out)
    == [true, false, true, false]
  expect with_rows("").is_empty()
}

test "an answer that's unclear is never taken for consent" {
  expect with_rows("ann,,") fails InvalidRow { line: 2, problem: :not_yes_or_no }
  expect with_rows("ann,stop,") fails InvalidRow { line: 2, problem: :not_yes_or_no }
  expect with_rows("ann,no,last week") fails InvalidRow { line: 2, problem: :bad_date }
  expect with_rows(",yes,") fails InvalidRow { line: 2, problem: :blank_customer }
  expect parse("") fails InvalidRow { problem: :missing_column(_), .. }
}
