// Why the shortlist is the top of the whole ranking, and choosing from it is enough.
part of drift

spec fn Prospect.is_right(self, ledger: Ledger, model: Model, policy: Policy) -> Bool {
  is_prospect(@customer, ledger, model, policy)
    and identical(@at_risk, at_risk(@customer, ledger, model, policy))
}

spec fn is_among(customer: Customer, prospects: [Prospect]) -> Bool {
  any prospect in prospects { prospect.customer == customer }
}

spec fn is_covered(
  customer: Customer,
  found: [Prospect],
  ledger: Ledger,
  model: Model,
  policy: Policy,
) -> Bool {
  not is_prospect(customer, ledger, model, policy) or is_among(customer, found)
}

spec fn those_above(prospects: [Prospect], floor: F64) -> [Prospect] {
  prospects.filter(prospect => prospect.at_risk >= floor)
}

spec fn Part.is_top_of(self, shard: u8, ledger: Ledger, model: Model, policy: Policy) -> Bool {
  @top.size <= @qualified
    and (every prospect in @top { prospect.is_right(ledger, model, policy) })
    and every customer: Customer {
      if customer.shard == shard and not is_covered(customer, @top, ledger, model, policy) {
        @top.size < @qualified and at_risk(customer, ledger, model, policy) < @floor
      }
    }
}

proof fn tops_joined(parts: [Part], floor: F64, ledger: Ledger, model: Model, policy: Policy) {
  require parts.size == ledger.shards.size
  require every shard, part in parts {
    part.is_top_of(u8(shard), ledger, model, policy) and part.floor <= floor
  }

  spec top = parts.flat_map(part => those_above(part.top, floor))
  claim every prospect in top {
    prospect.is_right(ledger, model, policy) and prospect.at_risk >= floor
  }

  claim every customer: Customer {
    if not is_covered(customer, top, ledger, model, policy) {
      top.size < parts.sum(part => part.qualified)
        and at_risk(customer, ledger, model, policy) < floor
    }
  } by {
    if is_prospect(customer, ledger, model, policy) {
      own = parts[customer.shard]
      prove every prospect in those_above(own.top, floor) { top.has(prospect) }

      // Someone who isn't in the top was left out by their own shard, and so is below the floor.
      prove is_among(customer, top)
        or (those_above(own.top, floor).size < own.qualified
          and at_risk(customer, ledger, model, policy) < floor)
      some_left_out(parts, floor)
    }
  }
}

proof fn some_left_out(parts: [Part], floor: F64) {
  require every part in parts { part.top.size <= part.qualified }
  decreases parts.size

  spec (kept, qualified) =
    (parts.flat_map(part => those_above(part.top, floor)).size, parts.sum(part => part.qualified))
  claim kept <= qualified
  claim every part in parts {
    if those_above(part.top, floor).size < part.qualified { kept < qualified }
  }

  if parts.size > 0 { some_left_out(parts[..parts.size - 1], floor) }
}

spec fn Part.is_whole(self) -> Bool { @floor == 0.0 and @top.size == @qualified }

proof fn none_left_out(parts: [Part], floor: F64) {
  require floor == 0.0, every part in parts { part.is_whole() }
  decreases parts.size
  claim parts.flat_map(part => those_above(part.top, floor)).size
    == parts.sum(part => part.qualified)

  if parts.size > 0 { none_left_out(parts[..parts.size - 1], floor) }
}

// The claims of `reminders.choose`, in terms of the contact rows.
spec fn is_chosen_from(
  top: [Prospect],
  list: [Member<Candidate>],
  rows: [Contact],
  ledger: Ledger,
  policy: Policy,
) -> Bool {
  opaque

  claim if result { reminded_in(list) * policy.cost.units <= policy.budget.units }

  reminded_in(list) * policy.cost.units <= policy.budget.units
    and (every member in list {
      not is_barred(person_of(member.who.customer, ledger), rows, policy)
    })
    and (every member in list {
      any prospect in top {
        prospect.customer == member.who.customer and prospect.at_risk == member.who.at_risk
      }
    })
    and list.all_distinct(member => person_of(member.who.customer, ledger))
    and (every i, member in list {
      every j in 0..i { list[j].who.at_risk >= member.who.at_risk }
    })
    and (every i, member in list { (member.group is :held_out) == is_nth(i, policy) })
    and every prospect in top {
      (any member in list {
        person_of(member.who.customer, ledger) == person_of(prospect.customer, ledger)
      })
        or is_barred(person_of(prospect.customer, ledger), rows, policy)
        or ((reminded_in(list) + 1) * policy.cost.units > policy.budget.units
          and every member in list { member.who.at_risk >= prospect.at_risk })
    }
}

proof fn list_is_right(
  top: [Prospect],
  list: [Member<Candidate>],
  rows: [Contact],
  ledger: Ledger,
  model: Model,
  policy: Policy,
) {
  spec members = list.map(member => Member { who: member.who.customer, group: member.group })

  require is_chosen_from(top, list, rows, ledger, policy)
  require every prospect in top { prospect.is_right(ledger, model, policy) }

  claim listed_of(members).size == reminded_in(list)
  claim every member in members {
    is_prospect(member.who, ledger, model, policy)
      and is_among(member.who, top)
      and not is_barred(person_of(member.who, ledger), rows, policy)
  }

  claim members.all_distinct(member => person_of(member.who, ledger))
  claim is_ranked(members, ledger, model, policy)
  claim every i, member in members { (member.group is :held_out) == is_nth(i, policy) }
  claim every customer: Customer {
    if is_among(customer, top) {
      is_member(customer, members, ledger)
        or is_barred(person_of(customer, ledger), rows, policy)
        or ((reminded_in(list) + 1) * policy.cost.units > policy.budget.units
          and every member in members {
            at_risk(member.who, ledger, model, policy) >= at_risk(customer, ledger, model, policy)
          })
    }
  }
}
