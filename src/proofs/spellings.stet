// Why comparing those who share a hash finds everyone who has ordered since.
part of spellings

spec fn supersedes(other: Customer, customer: Customer, ledger: Ledger) -> Bool {
  person_of(other, ledger) == person_of(customer, ledger)
    and ledger.history_of(other).latest > ledger.history_of(customer).latest
}

spec fn has_later_spelling(customer: Customer, ledger: Ledger) -> Bool {
  any other: Customer {
    ledger.is_customer(other) and supersedes(other, customer, ledger)
  }
}

proof fn later_order_is_a_later_spelling(customer: Customer, ledger: Ledger) {
  claim has_ordered_since(customer, ledger) == has_later_spelling(customer, ledger)

  spec orders = through(ledger.orders(), ledger.dates.today)
  histories_have_every_order(ledger, customer)
  prove every other: Customer {
    if ledger.is_customer(other) {
      own = placed_by(orders, ledger.name_of(other))
      (every order in own { order.day <= ledger.history_of(other).latest })
        and any order in own { order.day == ledger.history_of(other).latest }
    }
  } by {
    if ledger.is_customer(other) { latest_is_the_last_order(ledger, other) }
  }
}

spec fn hashed(customer: Customer, ledger: Ledger, hasher: Hasher) -> Hashed {
  Hashed { customer, hash: hasher.hash_of(person_of(customer, ledger)) }
}

spec fn part_of(customer: Customer, ledger: Ledger, hasher: Hasher) -> Int {
  hasher.shard_for(person_of(customer, ledger))
}

spec fn are_right(part: [Hashed], ledger: Ledger, hasher: Hasher) -> Bool {
  every one in part {
    ledger.is_customer(one.customer) and one == hashed(one.customer, ledger, hasher)
  }
}

spec fn is_in_its_part(customer: Customer, parts: Parts, ledger: Ledger, hasher: Hasher) -> Bool {
  parts.size == shard_count
    and parts[part_of(customer, ledger, hasher)].has(hashed(customer, ledger, hasher))
}

spec fn is_dealt(parts: Parts, shard: Int, ledger: Ledger, hasher: Hasher) -> Bool {
  parts.size == shard_count
    and (every part in parts { are_right(part, ledger, hasher) })
    and every customer: Customer {
      if customer.shard == shard and ledger.is_customer(customer) {
        is_in_its_part(customer, parts, ledger, hasher)
      }
    }
}

// They all have a later spelling, and nobody in this part who has one is missing.
spec fn is_found(found: [Customer], part: Int, ledger: Ledger, hasher: Hasher) -> Bool {
  (every customer in found { has_later_spelling(customer, ledger) }) and every customer: Customer {
    if ledger.is_customer(customer)
        and part_of(customer, ledger, hasher) == part
        and has_later_spelling(customer, ledger) {
      found.has(customer)
    }
  }
}

// A later spelling has the same hash, so it's in the same part.
proof fn part_is_enough(dealt: [Parts], part: Int, ledger: Ledger, hasher: Hasher) {
  require dealt.size == shard_count, 0 <= part < shard_count
  require every shard, parts in dealt { is_dealt(parts, shard, ledger, hasher) }

  spec all = dealt.flat_map(parts => parts[part])
  claim are_right(all, ledger, hasher)
  claim every customer: Customer {
    if ledger.is_customer(customer) and part_of(customer, ledger, hasher) == part {
      all.has(hashed(customer, ledger, hasher))
    }
  } by {
    if ledger.is_customer(customer) {
      prove is_in_its_part(customer, dealt[customer.shard], ledger, hasher)
    }
  }
}

// Each of these people's keys leads to the last day on which any of their spellings bought.
spec fn are_last_days(
  last: Map<List<u8>, DayNumber>,
  customers: [Customer],
  ledger: Ledger,
) -> Bool {
  (every customer in customers {
    last.get(person_of(customer, ledger)) is some(day) and day >= ledger.history_of(customer).latest
  })
    and every key, day in last {
      any customer in customers {
        person_of(customer, ledger) == key and ledger.history_of(customer).latest == day
      }
    }
}
