// Why the shortlist is the top of the whole ranking, and choosing from it is enough.
part of drift

spec fn Prospect.is_right(self, ledger: Ledger, model: Model, campaign: Campaign) -> Bool {
  is_prospect(@customer, ledger, model, campaign)
    and identical(@at_risk, at_risk(@customer, ledger, model, campaign))
}

spec fn is_among(customer: Customer, prospects: [Prospect]) -> Bool {
  any prospect in prospects { prospect.customer == customer }
}

spec fn is_covered(
  customer: Customer,
  found: [Prospect],
  ledger: Ledger,
  model: Model,
  campaign: Campaign,
) -> Bool {
  not is_prospect(customer, ledger, model, campaign) or is_among(customer, found)
}

spec fn those_above(prospects: [Prospect], floor: F64) -> [Prospect] {
  prospects.filter(prospect => prospect.at_risk >= floor)
}

spec fn Part.is_top_of(self, shard: u8, ledger: Ledger, model: Model, campaign: Campaign) -> Bool {
  @top.size <= @qualified
    and (every prospect in @top { prospect.is_right(ledger, model, campaign) })
    and every customer: Customer {
      if customer.shard == shard and not is_covered(customer, @top, ledger, model, campaign) {
        @top.size < @qualified and at_risk(customer, ledger, model, campaign) < @floor
      }
    }
}

proof fn tops_joined(parts: [Part], floor: F64, ledger: Ledger, model: Model, campaign: Campaign) {
  require parts.size == ledger.shards.size
  require every shard, part in parts {
    part.is_top_of(u8(shard), ledger, model, campaign) and part.floor <= floor
  }

  spec top = parts.flat_map(part => those_above(part.top, floor))
  claim every prospect in top {
    prospect.is_right(ledger, model, campaign) and prospect.at_risk >= floor
  }

  claim every customer: Customer {
    if not is_covered(customer, top, ledger, model, campaign) {
      top.size < parts.sum(part => part.qualified)
        and at_risk(customer, ledger, model, campaign) < floor
    }
  } by {
    if is_prospect(customer, ledger, model, campaign) {
      own = parts[customer.shard]
      prove every prospect in those_above(own.top, floor) { top.has(prospect) }
      prove is_among(customer, top)
        or (those_above(own.top, floor).size < own.qualified
          and at_risk(customer, ledger, model, campaign) < floor)
      some_left_out(parts, floor)
    }
  }
}

proof fn some_left_out(parts: [Part], floor: F64) {
  require every part in parts { part.top.size <= part.qualified }
  decreases parts.size

  spec (kept, qualified) =
    (parts.flat_map(part => those_above(part.top, floor)).size, parts.sum(part => part.qualified))
  claim kept <= qualified
  claim every part in parts {
    if those_above(part.top, floor).size < part.qualified { kept < qualified }
  }

  if parts.size > 0 { some_left_out(parts[..parts.size - 1], floor) }
}

spec fn Part.is_whole(self) -> Bool { @floor == 0.0 and @top.size == @qualified }

proof fn none_left_out(parts: [Part], floor: F64) {
  require floor == 0.0, every part in parts { part.is_whole() }
  decreases parts.size
  claim parts.flat_map(part => those_above(part.top, floor)).size
    == parts.sum(part => part.qualified)

  if parts.size > 0 { none_left_out(parts[..parts.size - 1], floor) }
}

// The claims of `reminders.choose`, in terms of the contact rows.
spec fn is_chosen_from(
  top: [Prospect],
  list: [Candidate],
  rows: [Contact],
  ledger: Ledger,
  policy: Policy,
) -> Bool {
  opaque

  claim if result { list.size * policy.cost.units <= policy.budget.units }

  list.size * policy.cost.units <= policy.budget.units
    and (every chosen in list {
      not is_barred(person_of(chosen.customer, ledger), rows, policy)
    })
    and (every chosen in list {
      any prospect in top {
        prospect.customer == chosen.customer and prospect.at_risk == chosen.at_risk
      }
    })
    and list.all_distinct(chosen => person_of(chosen.customer, ledger))
    and every prospect in top {
      (any chosen in list {
        person_of(chosen.customer, ledger) == person_of(prospect.customer, ledger)
      })
        or is_barred(person_of(prospect.customer, ledger), rows, policy)
        or ((list.size + 1) * policy.cost.units > policy.budget.units
          and every chosen in list { chosen.at_risk >= prospect.at_risk })
    }
}

proof fn list_is_right(
  top: [Prospect],
  list: [Candidate],
  rows: [Contact],
  ledger: Ledger,
  model: Model,
  campaign: Campaign,
) {
  spec (policy, customers) = (campaign.policy, list.map(chosen => chosen.customer))

  require is_chosen_from(top, list, rows, ledger, policy)
  require every prospect in top { prospect.is_right(ledger, model, campaign) }

  claim every chosen in customers {
    is_prospect(chosen, ledger, model, campaign)
      and is_among(chosen, top)
      and not is_barred(person_of(chosen, ledger), rows, policy)
  }

  claim customers.all_distinct(chosen => person_of(chosen, ledger))
  claim every customer: Customer {
    if is_among(customer, top) {
      is_listed(customer, customers, ledger)
        or is_barred(person_of(customer, ledger), rows, policy)
        or ((list.size + 1) * policy.cost.units > policy.budget.units
          and every chosen in customers {
            at_risk(chosen, ledger, model, campaign) >= at_risk(customer, ledger, model, campaign)
          })
    }
  }
}
