// Decides who gets a reminder.
import time { DayNumber }
import ./campaign_log { Group, Member, Row }
import ./contacts { Person, Standing }
import ./input { Money }
import ./ledger { Customer }
import ./rhythm { Days }

pub type Tries = Int where it >= 1
pub const default_tries = 2
pub type HoldOut = Int where it >= 2

// All the settings that a campaign is chosen by.
pub data Policy {
  today: DayNumber,
  active_below: F64,          // Someone may have drifted once their chance is below this.
  horizon: Days,              // The days whose spending is at risk.
  trade_over: Money? = none,  // Those whose average purchase is over this are left out.
  budget: Money,
  cost: Money,                   // Of one reminder.
  rest_days: Size,               // The fewest days between two contacts.
  tries: Tries = default_tries,  // The most reminders that someone may ignore.
  hold_out: HoldOut? = none,     // One in this many is held out.
}

// Two customers may be one person. `standing` is what the contact file says of that person.
pub data Candidate {
  customer: Customer,
  at_risk: F64 where it >= 0.0,
  person: Person,
  standing: Standing,
}

fn forbids(standing: Standing, policy: Policy) -> Bool {
  standing.opted_out
    or (standing.last_contacted is some(day) and policy.today - day < policy.rest_days)
}

// `own` are all of one person's rows in the log, and `latest` is the day of their latest purchase.
pub fn log_forbids(own: [Row], latest: DayNumber, policy: Policy) -> Bool {
  own.any(row => policy.today - row.day < policy.rest_days)
    or own.count(row => row.group is :reminded and row.day >= latest) >= policy.tries
}

// The first place in a campaign is 1.
fn group_at(place: Size, policy: Policy) -> Group {
  if policy.hold_out is some(n) and place % n == 0 { :held_out } else { :reminded }
}

// Goes down the ranking, from the most spending at risk, while the budget can pay for a reminder.
pub fn choose(candidates: [Candidate], policy: Policy) -> List<Member<Candidate>> {
  // The reminders stay within their budget.
  claim reminded_in(result) * policy.cost.units <= policy.budget.units

  // Nobody who's chosen has opted out, or was contacted too recently.
  claim every member in result { not is_off_limits(member.who.standing, policy) }

  // It has only candidates, and nobody twice.
  claim every member in result { candidates.has(member.who) }
  claim every i in 0..result.size {
    every j in 0..i { result[j].who.person != result[i].who.person }
  }

  // They're in the order of the ranking, and just every Nth is held out.
  claim every i in 0..result.size {
    every j in 0..i { result[j].who.at_risk >= result[i].who.at_risk }
  }

  claim every i, member in result { (member.group is :held_out) == is_nth(i, policy) }

  // Anyone else who may be contacted is left out only because the money ran out on people who have
  // at least as much at risk.
  claim every candidate in candidates {
    is_chosen(candidate.person, result)
      or is_off_limits(candidate.standing, policy)
      or ((reminded_in(result) + 1) * policy.cost.units > policy.budget.units
        and every member in result { member.who.at_risk >= candidate.at_risk })
  }

  ranked = rank(candidates)
  var list = List<Member<Candidate>>(), listed = Set<Person>(), left = policy.budget.units
  for at, candidate in ranked {
    invariant left == policy.budget.units - reminded_in(list) * policy.cost.units and left >= 0
    invariant every member in list { ranked[..at].has(member.who) }
    invariant every member in list { listed.has(member.who.person) }
    invariant every person in listed { is_chosen(person, list) }

    invariant every i in 0..at {
      forbids(ranked[i].standing, policy) or listed.has(ranked[i].person)
    }

    invariant every member in list {
      every i in at..ranked.size { member.who.at_risk >= ranked[i].at_risk }
    }

    if left < policy.cost.units { break }
    if forbids(candidate.standing, policy) or not listed.add(candidate.person) { continue }
    group = group_at(list.size + 1, policy)
    list.push(Member { who: candidate, group })
    if group is :reminded { left -= policy.cost.units }
  }

  list
}

// A tie stays in the order that it came in.
fn rank(candidates: [Candidate]) -> List<Candidate> {
  claim is_permutation(result, candidates)
  claim every j in 0..result.size {
    every i in 0..j { result[i].at_risk >= result[j].at_risk }
  }

  candidates.sorted_by(candidate => -candidate.at_risk)
}

spec fn is_chosen(person: Person, list: [Member<Candidate>]) -> Bool {
  any member in list { member.who.person == person }
}

pub spec fn reminded_in(list: [Member<Candidate>]) -> Int {
  list.count(member => member.group is :reminded)
}

pub spec fn is_nth(index: Int, policy: Policy) -> Bool {
  policy.hold_out is some(n) and index % n == n - 1
}

pub spec fn is_off_limits(standing: Standing, policy: Policy) -> Bool {
  standing.opted_out
    or (standing.last_contacted is some(day) and day + policy.rest_days > policy.today)
}
