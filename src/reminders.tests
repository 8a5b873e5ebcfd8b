// Returns the positions of those who are chosen. Each has an amount at risk, and is some person.
fn chosen_from(
  people: [(F64, Person, Standing)],
  policy: Policy,
  group: Group = :reminded,
) -> List<Int> {
  candidates = List.filled_by(people.size, i => {
    (at_risk, person, standing) = people[i]
    Candidate { customer: Customer { shard: 0, place: u32(i) }, at_risk, person, standing }
  })

  choose(candidates, policy)
    .filter(member => member.group == group)
    .map(member => Int(member.who.customer.place))
}

const ample = Policy {
  today: 100,
  active_below: 0.5,
  horizon: 180,
  budget: 100,
  cost: 0.10,
  rest_days: 30,
}

const unknown = Standing {}

test "the budget is spent to the cent, and a tie keeps its order" {
  people = [(5.0, 0, unknown), (9.0, 1, unknown), (5.0, 2, unknown), (7.0, 3, unknown)]
  expect chosen_from(people, Policy { ..ample, budget: 0.30 }) == [1, 3, 0]
  expect chosen_from(people, Policy { ..ample, budget: 0.29 }) == [1, 3]
  expect chosen_from(people, Policy { ..ample, budget: 0.09 }).is_empty()
  expect chosen_from(people, Policy { ..ample, budget: 0, cost: 0 }).size == 4
  expect chosen_from([], ample).is_empty()
}

test "the rest ends on its last day, and a contact that's dated in the future counts" {
  people = [70, 71, 2_000_000].map(day => (1.0, day, Standing { last_contacted: day }))
  expect chosen_from(people, ample) == [0]
}

test "an opt-out or a second spelling uses up no money" {
  people = [
    (9.0, 0, Standing { opted_out: true }),
    (3.0, 1, unknown),
    (2.0, 1, unknown),
    (1.0, 2, unknown),
  ]
  expect chosen_from(people, Policy { ..ample, budget: 0.20 }) == [1, 3]
}

test "every Nth is held out at no cost, and nobody once the money has run out" {
  people = List.filled_by(7, i => (9.0 - F64(i), i, unknown))
  halves = Policy { ..ample, budget: 0.39, hold_out: 2 }
  expect chosen_from(people, halves) == [0, 2, 4]
    and chosen_from(people, halves, :held_out) == [1, 3]
  expect chosen_from(people, Policy { ..halves, budget: 0.40 }, :held_out) == [1, 3, 5]
  expect chosen_from(people, Policy { ..halves, budget: 0.09 }, :held_out).is_empty()
  expect chosen_from(people, Policy { ..ample, budget: 0, cost: 0, hold_out: 3 }, :held_out)
    == [2, 5]
  expect chosen_from(people, Policy { ..ample, hold_out: Int.max_value() }).size == 7
}

test "an opt-out or a second spelling takes no turn, and nobody held out is listed after all" {
  people = [
    (9.0, 0, unknown),
    (8.0, 1, Standing { opted_out: true }),
    (7.0, 0, unknown),
    (6.0, 2, unknown),
    (5.0, 2, unknown),
    (4.0, 3, unknown),
  ]
  halves = Policy { ..ample, hold_out: 2 }
  expect chosen_from(people, halves) == [0, 5] and chosen_from(people, halves, :held_out) == [3]
}
