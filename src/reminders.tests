fn chosen_names(people: [(Str, F64)], contacts: [Contact], policy: Policy) -> List<Text> {
  candidates = people.map(((customer, at_risk)) => Candidate { customer, at_risk, position: 0 })
  choose(candidates, contacts, policy).map(chosen => chosen.customer)
}

const ample = Policy { today: 100, budget: 100, cost: 0.10, rest_days: 30 }

test "the budget is spent to the cent, and a tie goes by name" {
  names = [("di", 5.0), ("bo", 9.0), ("cy", 5.0), ("ann", 7.0)]
  expect chosen_names(names, [], Policy { ..ample, budget: 0.30 }) == ["bo", "ann", "cy"]
  expect chosen_names(names, [], Policy { ..ample, budget: 0.29 }) == ["bo", "ann"]
  expect chosen_names(names, [], Policy { ..ample, budget: 0.09 }).is_empty()
  expect chosen_names(names, [], Policy { ..ample, budget: 0, cost: 0 }).size == 4
  expect chosen_names([], [], ample).is_empty()
}

test "the rest ends on its last day, and a contact that's dated in the future counts" {
  contacts = [("ann", 70), ("bo", 71), ("bo", 0), ("cy", 2_000_000)].map(
    ((customer, day)) => Contact { customer, opted_out: false, day }
  )
  expect chosen_names([("ann", 1.0), ("bo", 2.0), ("cy", 3.0)], contacts, ample) == ["ann"]
}

test "an opt-out stands whatever its spelling or a later row says, and uses up no money" {
  contacts = [
    Contact { customer: " ZOË@example.com", opted_out: true, day: none },
    Contact { customer: "zoë@example.com", opted_out: false, day: 0 },
  ]

  candidates = [("Zoe\u{308}@example.com", 9.0), ("bo", 3.0), ("BO", 2.0), ("cy", 1.0)]
  expect chosen_names(candidates, contacts, Policy { ..ample, budget: 0.20 }) == ["bo", "cy"]
}
