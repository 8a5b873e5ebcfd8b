// Decides who gets a reminder.
import time { DayNumber }
import unicode
import ./contacts { Contact }
import ./input { Money }

pub data Policy {
  today: DayNumber,
  budget: Money,
  cost: Money,      // Of one reminder.
  rest_days: Size,  // The fewest days between two contacts.
}

// `position` is the caller's own way to find the customer again.
pub data Candidate { customer: Text, at_risk: F64 where it >= 0.0, position: Size }

// Two files may spell a customer differently, and it's better to miss a reminder than an opt-out.
// So this module takes spellings that differ only in case or in spaces at the ends for one person.
pub fn person(customer: Str) -> Text { unicode.name_key(customer) }

fn forbids(contact: Contact, policy: Policy) -> Bool {
  contact.opted_out or (contact.day is some(day) and policy.today - day < policy.rest_days)
}

// Returns as many candidates as the budget pays for, starting with the most spending at risk.
pub fn choose(candidates: [Candidate], contacts: [Contact], policy: Policy) -> List<Candidate> {
  // The list stays within its budget.
  claim result.size * policy.cost.units <= policy.budget.units

  // Nobody on it has opted out, or was contacted too recently, whatever their other rows say.
  claim every chosen in result {
    every contact in contacts {
      if person(contact.customer) == person(chosen.customer) {
        not contact.opted_out
          and if contact.day is some(day) { day + policy.rest_days <= policy.today }
      }
    }
  }

  // It has only candidates, and nobody twice.
  claim every chosen in result { candidates.has(chosen) }
  claim every i in 0..result.size {
    every j in 0..i { person(result[j].customer) != person(result[i].customer) }
  }

  // Anyone else who may be contacted is left out only because the money ran out on people who have
  // at least as much at risk.
  claim every candidate in candidates {
    is_listed(person(candidate.customer), result)
      or is_off_limits(person(candidate.customer), contacts, policy)
      or ((result.size + 1) * policy.cost.units > policy.budget.units
        and every chosen in result { chosen.at_risk >= candidate.at_risk })
  }

  barred = barred_people(contacts, policy)
  ranked = rank(candidates)
  var list = List<Candidate>(), listed = Set<Text>(), left = policy.budget.units
  for at, candidate in ranked {
    invariant left == policy.budget.units - list.size * policy.cost.units and left >= 0
    invariant every chosen in list { ranked[..at].has(chosen) }
    invariant every chosen in list { listed.has(person(chosen.customer)) }
    invariant every key in listed { is_listed(key, list) }

    invariant every i in 0..at {
      barred.has(person(ranked[i].customer)) or listed.has(person(ranked[i].customer))
    }

    invariant every chosen in list {
      every i in at..ranked.size { chosen.at_risk >= ranked[i].at_risk }
    }

    if left < policy.cost.units { break }
    key = person(candidate.customer)
    if barred.has(key) or listed.has(key) { continue }
    listed.add(key)
    list.push(candidate)
    left -= policy.cost.units
  }

  list
}

fn barred_people(contacts: [Contact], policy: Policy) -> Set<Text> {
  claim every contact in contacts {
    if forbids(contact, policy) { result.has(person(contact.customer)) }
  }

  claim every key in result { is_off_limits(key, contacts, policy) }

  var barred = Set<Text>()
  for contact in contacts {
    if forbids(contact, policy) { barred.add(person(contact.customer)) }
  }

  barred
}

// A tie goes by name, so that the order of a file's rows doesn't decide it.
fn rank(candidates: [Candidate]) -> List<Candidate> {
  claim is_permutation(result, candidates)
  claim every j in 0..result.size {
    every i in 0..j { result[i].at_risk >= result[j].at_risk }
  }

  candidates.sorted_by(candidate => (-candidate.at_risk, candidate.customer[..]))
}

spec fn is_listed(key: Text, list: [Candidate]) -> Bool {
  any chosen in list { person(chosen.customer) == key }
}

spec fn is_off_limits(key: Text, contacts: [Contact], policy: Policy) -> Bool {
  any contact in contacts {
    person(contact.customer) == key
      and (contact.opted_out
        or (contact.day is some(day) and day + policy.rest_days > policy.today))
  }
}
