// Returns the positions of those who are chosen. Each has an amount at risk, and is some person.
fn chosen_from(people: [(F64, Person, Standing)], policy: Policy) -> List<Int> {
  candidates = List.filled_by(people.size, i => {
    (at_risk, person, standing) = people[i]
    Candidate { customer: Customer { shard: 0, place: u32(i) }, at_risk, person, standing }
  })

  choose(candidates, policy).map(chosen => Int(chosen.customer.place))
}

const ample = Policy { today: 100, budget: 100, cost: 0.10, rest_days: 30 }
const unknown = Standing {}

test "the budget is spent to the cent, and a tie keeps its order" {
  people = [(5.0, 0, unknown), (9.0, 1, unknown), (5.0, 2, unknown), (7.0, 3, unknown)]
  expect chosen_from(people, Policy { ..ample, budget: 0.30 }) == [1, 3, 0]
  expect chosen_from(people, Policy { ..ample, budget: 0.29 }) == [1, 3]
  expect chosen_from(people, Policy { ..ample, budget: 0.09 }).is_empty()
  expect chosen_from(people, Policy { ..ample, budget: 0, cost: 0 }).size == 4
  expect chosen_from([], ample).is_empty()
}

test "the rest ends on its last day, and a contact that's dated in the future counts" {
  people = [70, 71, 2_000_000].map(day => (1.0, day, Standing { last_contacted: day }))
  expect chosen_from(people, ample) == [0]
}

test "an opt-out or a second spelling uses up no money" {
  people = [
    (9.0, 0, Standing { opted_out: true }),
    (3.0, 1, unknown),
    (2.0, 1, unknown),
    (1.0, 2, unknown),
  ]
  expect chosen_from(people, Policy { ..ample, budget: 0.20 }) == [1, 3]
}
