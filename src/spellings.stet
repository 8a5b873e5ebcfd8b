// Finds the customers who have come back under another spelling.
//
// Everyone's key would take too much memory, and few people have two spellings. So only the keys'
// hashes are kept, and keys are compared just where a hash is shared.
import parallel
import time { DayNumber }
import ./accounts { placed_by, through }
import ./ledger { Customer, Ledger, histories_have_every_order, latest_is_the_last_order }
import ./names { Hasher, shard_count, shard_of }
import ./people { PersonKey, person, person_of }

part proofs/spellings

// The person has an order, through today, from after this spelling's latest purchase.
pub spec fn has_ordered_since(customer: Customer, ledger: Ledger) -> Bool {
  opaque
  any order in through(ledger.orders(), ledger.dates.today) {
    person(order.customer) == person_of(customer, ledger)
      and order.day > ledger.history_of(customer).latest
  }
}

pub spec fn are_superseded(customers: Set<Customer>, ledger: Ledger) -> Bool {
  every customer: Customer {
    if ledger.is_customer(customer) {
      customers.has(customer) == has_ordered_since(customer, ledger)
    }
  }
}

// Returns the customers who have ordered since under another spelling.
pub fn superseded(ledger: Ledger) -> Set<Customer> {
  claim are_superseded(result, ledger)

  hasher = ledger.shards[0].names.hasher
  dealt = parallel.filled_by(shard_count, shard => deal(ledger, u8(shard), hasher))
  found = parallel.filled_by(shard_count, part => superseded_in(dealt, part, ledger, hasher))
  prove every part, customers in found { is_found(customers, part, ledger, hasher) }
  all = Set.of(found.flat_map(customers => customers))
  prove every customer: Customer {
    if ledger.is_customer(customer) { all.has(customer) == has_ordered_since(customer, ledger) }
  } by {
    if ledger.is_customer(customer) {
      part = part_of(customer, ledger, hasher)
      later_order_is_a_later_spelling(customer, ledger)
      prove is_found(found[part], part, ledger, hasher)
    }
  }

  all
}

// A customer, and the hash of their key.
data Hashed { customer: Customer, hash: u32 }

// One shard's customers, in parts by their hashes. All of a person's spellings get the same part.
type Parts = List<List<Hashed>>

simd fn deal(ledger: Ledger, shard: u8, hasher: Hasher) -> Parts {
  claim is_dealt(result, shard, ledger, hasher)

  var parts = List.filled(shard_count, List<Hashed>()), key = PersonKey.new()
  places = ledger.shards[shard].customers()
  for i, place in places {
    invariant parts.size == shard_count and every part in parts { are_right(part, ledger, hasher) }
    invariant every j in 0..i {
      is_in_its_part(Customer { shard, place: places[j] }, parts, ledger, hasher)
    }

    customer = Customer { shard, place }
    prove ledger.is_customer(customer)
    key.set_customer(customer, ledger)
    hash = key.hash(hasher)
    parts[shard_of(hash)].push(Hashed { customer, hash })
  }

  parts
}

fn superseded_in(dealt: [Parts], part: Size, ledger: Ledger, hasher: Hasher) -> List<Customer> {
  proved require dealt.size == shard_count and part < shard_count
  proved require every shard, parts in dealt { is_dealt(parts, shard, ledger, hasher) }
  claim is_found(result, part, ledger, hasher)

  proof part_is_enough(dealt, part, ledger, hasher)
  alike = sharing_a_hash(dealt.flat_map(parts => parts[part]))
  prove every customer: Customer {
    every other: Customer {
      if ledger.is_customer(customer)
          and ledger.is_customer(other)
          and part_of(customer, ledger, hasher) == part
          and supersedes(other, customer, ledger) {
        alike.has(customer) and alike.has(other)
      }
    }
  }

  superseded_among(alike, ledger)
}

fn sharing_a_hash(all: [Hashed]) -> List<Customer> {
  claim every customer in result {
    any one in all { one.customer == customer }
  }

  claim every one in all {
    every other in all {
      if one.hash == other.hash and one.customer != other.customer { result.has(one.customer) }
    }
  }

  var seen = Set<u32>(), repeated = Set<u32>()
  seen.reserve(all.size)
  for done, one in all {
    invariant every i in 0..done { seen.has(all[i].hash) }
    invariant every i in 0..done {
      every j in 0..i {
        if all[i].hash == all[j].hash { repeated.has(all[i].hash) }
      }
    }

    if not seen.add(one.hash) { repeated.add(one.hash) }
  }

  all.filter(one => repeated.has(one.hash)).map(one => one.customer)
}

fn superseded_among(customers: [Customer], ledger: Ledger) -> List<Customer> {
  proved require every customer in customers { ledger.has(customer) }
  claim every customer in result {
    customers.has(customer) and any other in customers { supersedes(other, customer, ledger) }
  }

  claim every customer in customers {
    every other in customers {
      if supersedes(other, customer, ledger) { result.has(customer) }
    }
  }

  var last = Map<List<u8>, DayNumber>(), key = PersonKey.new()
  for done, customer in customers {
    invariant are_last_days(last, customers[..done], ledger)

    key.set_customer(customer, ledger)
    latest = ledger.history(customer).latest
    last[key.bytes()] = max(last.get(key.bytes()) else latest, latest)
  }

  var found = List<Customer>()
  for done, customer in customers {
    invariant every one in found {
      customers.has(one) and any other in customers { supersedes(other, one, ledger) }
    }

    invariant every i in 0..done {
      every other in customers {
        if supersedes(other, customers[i], ledger) { found.has(customers[i]) }
      }
    }

    key.set_customer(customer, ledger)
    if last[key.bytes()] > ledger.history(customer).latest { found.push(customer) }
  }

  found
}
