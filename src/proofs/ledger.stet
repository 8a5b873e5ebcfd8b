// Why a shard's packed histories and snapshots are those of the orders that it was given.
part of ledger

type Names = Table<history_bytes>

spec fn packed_at(names: Names, place: Place) -> Packed {
  opaque
  Packed.read(names.value_at(place))
}

spec fn Packed.is_blank(self) -> Bool {
  @purchases() == 0 and @latest() == no_day and @cents() == 0
}

spec fn Books.summary(self, place: Place, packed: Packed) -> Summary {
  Summary {
    purchases: packed.purchases(),
    first: packed.first(),
    latest: packed.latest(),
    cents: (@high_cents.get(place) else 0) + packed.cents(),
  }
}

spec fn summary_at(names: Names, books: Books, place: Place) -> Summary {
  opaque
  books.summary(place, packed_at(names, place))
}

spec fn Snapshot.summary(self, first: Int) -> Summary {
  Summary { purchases: @purchases, first, latest: @latest, cents: @cents }
}

spec fn placed_at(names: Names, place: Place, order: Order) -> Placed {
  Placed { customer: names.known.get(place) else [], day: order.day, cents: order.cents }
}

// It's blank, or has no more purchases than the calendar has days.
spec fn is_possible(summary: Summary) -> Bool {
  if summary.purchases == 0 {
    summary.latest == no_day and summary.cents == 0
  } else {
    no_day < summary.latest and summary.purchases <= summary.latest - no_day + 1 < low_24_bits
  }
}

spec fn is_history(summary: Summary, entered: [Placed], name: [u8], today: Int) -> Bool {
  opaque
  own = placed_by(through(entered, today), name)
  is_possible(summary)
    and if summary.purchases == 0 { own.is_empty() } else { summary.sums_up(own) }
}

spec fn is_known(known: SpecMap<Place, List<u8>>, name: [u8]) -> Bool {
  any _, other in known { other == name }
}

spec fn are_histories_kept(names: Names, books: Books, entered: [Placed]) -> Bool {
  opaque
  (every order in entered { is_known(names.known, order.customer) })
    and (every place, _ in books.high_cents { names.known.has(place) })
    and every place, name in names.known {
      is_history(summary_at(names, books, place), entered, name, books.dates.today)
    }
}

spec fn is_newest(day: Int, orders: [Placed]) -> Bool {
  if day == no_day {
    orders.is_empty()
  } else {
    DayNumber.of(day) is not none and is_last_day(day, orders)
  }
}

spec fn needs_snapshot(summary: Summary, cutoff: Int) -> Bool {
  summary.purchases > 0 and summary.first <= cutoff < summary.latest
}

spec fn is_snapshot(
  then: Snapshot,
  now: Summary,
  entered: [Placed],
  name: [u8],
  cutoff: Int,
) -> Bool {
  opaque
  needs_snapshot(now, cutoff)
    and then.summary(now.first).sums_up(placed_by(through(entered, cutoff), name))
}

spec fn has_snapshot(snapshots: [Snapshot], place: Place) -> Bool {
  any then in snapshots { then.place == place }
}

spec fn are_snapshots_kept(names: Names, books: Books, entered: [Placed]) -> Bool {
  opaque
  books.snapshots.all_distinct(then => then.place)
    and (every then in books.snapshots {
      names.known.get(then.place) is some(name)
        and is_snapshot(
          then,
          summary_at(names, books, then.place),
          entered,
          name,
          books.dates.cutoff,
        )
    })
    and every place, _ in names.known {
      if needs_snapshot(summary_at(names, books, place), books.dates.cutoff) {
        has_snapshot(books.snapshots, place)
      }
    }
}

spec fn earliest_usual(day: Int, dates: Dates) -> Int {
  1 + if day > dates.today { day } else if day > dates.cutoff { dates.cutoff } else { no_day }
}

spec fn Books.has_same_histories(self, other: Books) -> Bool {
  @dates == other.dates
    and identical(@high_cents, other.high_cents)
    and @snapshots == other.snapshots
    and @are_snapshots_dropped == other.are_snapshots_dropped
}

// What entering an order does to the customer's history.
spec fn is_next(was: Summary, now: Summary, order: Placed, today: Int) -> Bool {
  if order.day > today { return now == was }
  was.latest <= order.day
    and now == if was.purchases == 0 { Summary.of(order) } else { was.followed_by(order) }
}

spec fn takes_snapshot(was: Summary, day: Int, dates: Dates) -> Bool {
  was.purchases > 0 and was.latest <= dates.cutoff < day <= dates.today
}

// These are the earlier books with the order entered, which changed `before` to `after`.
spec fn Books.is_after(
  self,
  earlier: Books,
  order: Order,
  place: Place,
  before: Packed,
  after: Packed,
) -> Bool {
  was = earlier.summary(place, before)
  @dates == earlier.dates
    and @are_snapshots_dropped == earlier.are_snapshots_dropped
    and is_next(
      was,
      @summary(place, after),
      Placed { customer: [], day: order.day, cents: order.cents },
      @dates.today,
    )
    and (every other: Place {
      other == place or @high_cents.get(other) == earlier.high_cents.get(other)
    })
    and if takes_snapshot(was, order.day, @dates) {
      @snapshots.last() is some(then)
        and @snapshots == earlier.snapshots + [then]
        and then.place == place
        and then.summary(was.first) == was
    } else {
      @snapshots == earlier.snapshots
    }
}

proof fn is_in_range(names: Names, books: Books, entered: [Placed], place: Place) {
  require are_histories_kept(names, books, entered), names.known.has(place)
  claim is_possible(books.summary(place, packed_at(names, place)))
}

proof fn is_no_later_than_newest(names: Names, books: Books, entered: [Placed], place: Place) {
  require are_histories_kept(names, books, entered), names.known.has(place)
  require is_newest(books.newest, through(entered, books.dates.today))
  claim packed_at(names, place).latest() <= books.newest

  (summary, name) = (summary_at(names, books, place), names.known[place])
  unfold are_histories_kept(names, books, entered)
  unfold summary_at(names, books, place)
  unfold is_history(summary, entered, name, books.dates.today)
}

proof fn same_summary(
  old_names: Names,
  old_books: Books,
  names: Names,
  books: Books,
  place: Place,
) {
  require names.value_at(place) == old_names.value_at(place)
  require books.high_cents.get(place) == old_books.high_cents.get(place)
  claim summary_at(names, books, place) == summary_at(old_names, old_books, place)
}

proof fn nothing_changed(
  old_names: Names,
  old_books: Books,
  names: Names,
  books: Books,
  entered: [Placed],
) {
  require are_histories_kept(old_names, old_books, entered), identical(names.known, old_names.known)
  require every place, _ in names.known { names.value_at(place) == old_names.value_at(place) }
  require books.dates == old_books.dates, identical(books.high_cents, old_books.high_cents)
  claim are_histories_kept(names, books, entered)
  claim if books.snapshots == old_books.snapshots
      and are_snapshots_kept(old_names, old_books, entered) {
    are_snapshots_kept(names, books, entered)
  }

  prove every place, _ in names.known {
    summary_at(names, books, place) == summary_at(old_names, old_books, place)
  }
}

proof fn name_added(
  old_names: Names,
  names: Names,
  books: Books,
  entered: [Placed],
  place: Place,
  name: [u8],
) {
  require are_histories_kept(old_names, books, entered), names.is_with(old_names, place, name)
  claim are_histories_kept(names, books, entered)
  claim if are_snapshots_kept(old_names, books, entered) {
    are_snapshots_kept(names, books, entered)
  }

  unfold are_histories_kept(old_names, books, entered)
  prove every other, _ in old_names.known {
    summary_at(names, books, other) == summary_at(old_names, books, other)
  } by {
    same_summary(old_names, books, names, books, other)
  }

  if not old_names.known.has(place) {
    prove not is_known(old_names.known, name)
    prove every order in entered { order.customer != name }
    prove placed_by(through(entered, books.dates.today), name).is_empty()
    prove packed_at(names, place).is_blank() by { unfold packed_at(names, place) }
    unfold summary_at(names, books, place)
    prove is_history(summary_at(names, books, place), entered, name, books.dates.today)
    prove summary_at(names, books, place).purchases == 0
  }

  prove every other, kept in names.known { other == place or old_names.known.get(other) == kept }
  prove every other, kept in old_names.known { names.known.get(other) == kept }
  prove every order in entered { is_known(names.known, order.customer) }
  prove every other, kept in names.known {
    is_history(summary_at(names, books, other), entered, kept, books.dates.today)
  } by {
    cases old_names.known.has(other)
  }

  unfold are_histories_kept(names, books, entered)
  unfold are_snapshots_kept(old_names, books, entered)
  unfold are_snapshots_kept(names, books, entered)
}

proof fn history_follows(
  was: Summary,
  now: Summary,
  entered: [Placed],
  order: Placed,
  name: [u8],
  today: Int,
) {
  require is_history(was, entered, name, today), no_day < order.day < 3_000_000
  require if order.customer == name { is_next(was, now, order, today) } else { now == was }
  claim is_history(now, entered + [order], name, today)

  accounts.one_more(entered, order, name, today)
  if order.customer == name and order.day <= today {
    if was.purchases > 0 {
      accounts.next_order(was, placed_by(through(entered, today), name), order)
    }
  }
}

// An order after the cutoff leaves a snapshot true, and there can be no other kind.
proof fn snapshot_stays(
  then: Snapshot,
  was: Summary,
  now: Summary,
  entered: [Placed],
  order: Placed,
  name: [u8],
  dates: Dates,
) {
  require is_snapshot(then, was, entered, name, dates.cutoff)
  require if order.customer == name { is_next(was, now, order, dates.today) } else { now == was }
  claim is_snapshot(then, now, entered + [order], name, dates.cutoff)
  claim needs_snapshot(was, dates.cutoff)
}

proof fn snapshot_taken(
  then: Snapshot,
  was: Summary,
  now: Summary,
  entered: [Placed],
  order: Placed,
  dates: Dates,
) {
  require is_history(was, entered, order.customer, dates.today),
    is_next(was, now, order, dates.today)
  require takes_snapshot(was, order.day, dates), then.summary(was.first) == was
  claim is_snapshot(then, now, entered + [order], order.customer, dates.cutoff)

  accounts.as_of_cutoff(was, entered, order.customer, dates.cutoff, dates.today)
}

proof fn order_entered(
  old_names: Names,
  old_books: Books,
  names: Names,
  books: Books,
  entered: [Placed],
  place: Place,
  order: Order,
) {
  require are_histories_kept(old_names, old_books, entered)
  require identical(names.known, old_names.known), names.known.has(place)
  require every other, _ in names.known {
    other == place or names.value_at(other) == old_names.value_at(other)
  }

  require books.is_after(
    old_books,
    order,
    place,
    packed_at(old_names, place),
    packed_at(names, place),
  )

  spec new = placed_at(old_names, place, order)
  claim are_histories_kept(names, books, entered + [new])
  claim if are_snapshots_kept(old_names, old_books, entered) {
    are_snapshots_kept(names, books, entered + [new])
  }

  (was, now) = (summary_at(old_names, old_books, place), summary_at(names, books, place))
  unfold summary_at(old_names, old_books, place)
  unfold summary_at(names, books, place)
  unfold are_histories_kept(old_names, old_books, entered)
  prove is_next(was, now, new, books.dates.today)
  prove every other, name in names.known {
    other == place
      or (name != new.customer
        and summary_at(names, books, other) == summary_at(old_names, old_books, other))
  } by {
    same_summary(old_names, old_books, names, books, other)
  }

  prove every other, name in names.known {
    is_history(summary_at(names, books, other), entered + [new], name, books.dates.today)
  } by {
    history_follows(
      summary_at(old_names, old_books, other),
      summary_at(names, books, other),
      entered,
      new,
      name,
      books.dates.today,
    )
  }

  prove are_histories_kept(names, books, entered + [new])
  if are_snapshots_kept(old_names, old_books, entered) {
    unfold are_snapshots_kept(old_names, old_books, entered)
    prove every then in old_books.snapshots {
      names.known.get(then.place) is some(name)
        and is_snapshot(
          then,
          summary_at(names, books, then.place),
          entered + [new],
          name,
          books.dates.cutoff,
        )
        and needs_snapshot(summary_at(old_names, old_books, then.place), books.dates.cutoff)
    } by {
      snapshot_stays(
        then,
        summary_at(old_names, old_books, then.place),
        summary_at(names, books, then.place),
        entered,
        new,
        names.known[then.place],
        books.dates,
      )
    }

    if takes_snapshot(was, order.day, books.dates) and books.snapshots.last() is some(then) {
      snapshot_taken(then, was, now, entered, new, books.dates)
      distinct_push(old_books.snapshots, then, one => one.place)
      prove has_snapshot(books.snapshots, place)
    }

    unfold are_snapshots_kept(names, books, entered + [new])
  }
}

// The customer had bought by the cutoff, and hasn't since.
spec fn is_quiet(shard: Shard, place: Place) -> Bool {
  summary = summary_at(shard.names, shard.books, place)
  summary.purchases > 0 and summary.latest <= shard.books.dates.cutoff
}

spec fn quiet_account(shard: Shard, place: Place) -> Account {
  Account {
    customer: shard.names.known.get(place) else [],
    summary: summary_at(shard.names, shard.books, place),
  }
}

spec fn snapshot_account(shard: Shard, then: Snapshot) -> Account {
  Account {
    customer: shard.names.known.get(then.place) else [],
    summary: then.summary(summary_at(shard.names, shard.books, then.place).first),
  }
}

spec fn quiet_accounts(shard: Shard, places: [Place]) -> [Account] {
  places.filter(place => is_quiet(shard, place)).map(place => quiet_account(shard, place))
}

spec fn snapshot_accounts(shard: Shard, snapshots: [Snapshot]) -> [Account] {
  snapshots.map(then => snapshot_account(shard, then))
}

spec fn quiet_summaries(shard: Shard, places: [Place]) -> [Summary] {
  quiet_accounts(shard, places).map(account => account.summary)
}

spec fn snapshot_summaries(shard: Shard, snapshots: [Snapshot]) -> [Summary] {
  snapshot_accounts(shard, snapshots).map(account => account.summary)
}

proof fn first_place(shard: Shard, places: [Place]) {
  require places.size > 0

  spec summary = summary_at(shard.names, shard.books, places[0])
  claim summary == shard.books.summary(places[0], packed_at(shard.names, places[0]))
  claim quiet_summaries(shard, places)
    == (if is_quiet(shard, places[0]) { [summary] } else { [] })
      + quiet_summaries(shard, places[1..])
}

// What the shard's claims say of one customer at the cutoff.
proof fn customer_at_cutoff(shard: Shard, place: Place) {
  require shard.has_snapshots(), shard.names.known.has(place)

  spec own = placed_by(through(shard.entered, shard.books.dates.cutoff), shard.names.known[place])
  claim if is_quiet(shard, place) { summary_at(shard.names, shard.books, place).sums_up(own) }
  claim own.is_empty() or is_quiet(shard, place) or has_snapshot(shard.books.snapshots, place)

  (summary, name) = (summary_at(shard.names, shard.books, place), shard.names.known[place])
  Dates { cutoff, today } = shard.books.dates
  accounts.earlier_part(shard.entered, name, cutoff, today)
  if summary.purchases > 0 {
    accounts.as_of_cutoff(summary, shard.entered, name, cutoff, today)
  }
}

proof fn quiet_accounts_are_right(shard: Shard, places: [Place]) {
  require shard.has_snapshots(), places.all_distinct(place => place)
  require every place in places { shard.names.known.has(place) }
  decreases places.size

  spec found = quiet_accounts(shard, places)
  claim found.all_distinct(account => account.customer)
  claim every account in found {
    any place in places {
      is_quiet(shard, place) and account == quiet_account(shard, place)
    }
  }

  claim every place in places {
    if is_quiet(shard, place) { accounts.has_account(found, shard.names.known[place]) }
  }

  if places.last() is some(place) {
    earlier = places[..places.size - 1]
    quiet_accounts_are_right(shard, earlier)
    if is_quiet(shard, place) {
      prove found == quiet_accounts(shard, earlier) + [quiet_account(shard, place)]
    }
  }
}

proof fn snapshot_accounts_are_right(shard: Shard) {
  require shard.has_snapshots()

  spec found = snapshot_accounts(shard, shard.books.snapshots)
  spec orders = through(shard.entered, shard.books.dates.cutoff)
  claim found.all_distinct(account => account.customer)
  claim every account in found { account.summary.sums_up(placed_by(orders, account.customer)) }
  claim every then in shard.books.snapshots {
    shard.names.known.has(then.place) and not is_quiet(shard, then.place)
  }

  unfold are_snapshots_kept(shard.names, shard.books, shard.entered)
}

proof fn shard_accounts(shard: Shard) {
  require shard.has_snapshots(), shard.pending.is_empty()

  spec orders = through(shard.orders(), shard.books.dates.cutoff)
  claim are_accounts_of(shard.accounts(), orders)
  claim every order in orders {
    shard.names.hasher.shard_for(order.customer) == shard.names.shard
  }

  (quiet, returned) =
    (quiet_accounts(shard, shard.names.order), snapshot_accounts(shard, shard.books.snapshots))
  prove shard.orders() == shard.entered
  prove every order in orders { is_known(shard.names.known, order.customer) } by {
    unfold are_histories_kept(shard.names, shard.books, shard.entered)
  }

  quiet_accounts_are_right(shard, shard.names.order)
  snapshot_accounts_are_right(shard)
  prove every place, name in shard.names.known {
    if is_quiet(shard, place) {
      summary_at(shard.names, shard.books, place).sums_up(placed_by(orders, name))
    }
  } by {
    customer_at_cutoff(shard, place)
  }

  prove every place, name in shard.names.known {
    placed_by(orders, name).is_empty()
      or accounts.has_account(quiet, name)
      or accounts.has_account(returned, name)
  } by {
    customer_at_cutoff(shard, place)
  }

  prove every account in quiet { account.summary.sums_up(placed_by(orders, account.customer)) }
  prove every account in quiet { not accounts.has_account(returned, account.customer) }
  prove every order in orders { not placed_by(orders, order.customer).is_empty() }
  accounts.two_kinds(quiet, returned, orders)
  unfold shard.accounts()
}

proof fn first_shards_accounts(ledger: Ledger, count: Int) {
  require ledger.has_snapshots(), 0 <= count <= shard_count
  decreases count

  spec orders =
    through(ledger.shards[..count].flat_map(shard => shard.orders()), ledger.dates.cutoff)
  claim are_accounts_of(ledger.shards[..count].flat_map(shard => shard.accounts()), orders)
  claim every order in orders {
    ledger.shards[0].names.hasher.shard_for(order.customer) < count
  }

  if count > 0 {
    (earlier, newest) = (ledger.shards[..count - 1], ledger.shards[count - 1])
    first_shards_accounts(ledger, count - 1)
    shard_accounts(newest)
    earlier_orders = through(earlier.flat_map(shard => shard.orders()), ledger.dates.cutoff)
    accounts.two_shops(
      earlier.flat_map(shard => shard.accounts()),
      earlier_orders,
      newest.accounts(),
      through(newest.orders(), ledger.dates.cutoff),
    )
  }
}

proof fn same_orders(shards: [Shard], earlier: [Shard]) {
  require shards.size == earlier.size,
    every i, shard in shards { shard.orders() == earlier[i].orders() }
  decreases shards.size
  claim shards.flat_map(shard => shard.orders()) == earlier.flat_map(shard => shard.orders())

  if shards.size > 0 {
    same_orders(shards[..shards.size - 1], earlier[..shards.size - 1])
  }
}

proof fn customer_today(shard: Shard, place: Place) {
  require shard.names.known.has(place), shard.pending.is_empty()

  spec own = placed_by(through(shard.orders(), shard.books.dates.today), shard.names.known[place])
  claim if shard.has_history(place) {
    summary_at(shard.names, shard.books, place).sums_up(own)
  } else {
    own.is_empty()
  }
}

proof fn orders_are_known(shard: Shard) {
  require shard.pending.is_empty()
  claim every order in shard.orders() {
    is_known(shard.names.known, order.customer)
      and shard.names.hasher.shard_for(order.customer) == shard.names.shard
  }
}

proof fn order_has_customer(ledger: Ledger, order: Placed) {
  require ledger.orders().has(order), order.day <= ledger.dates.today
  claim any other: Customer {
    ledger.is_customer(other) and ledger.name_of(other) == order.customer
  }

  if ledger.shards.find_where(shard => shard.orders().has(order)) is some(number) {
    shard = ledger.shards[number]
    orders_are_known(shard)
    prove every place, name in shard.names.known {
      if name == order.customer {
        found = Customer { shard: u8(number), place }
        ledger.is_customer(found) and ledger.name_of(found) == order.customer
      }
    } by {
      customer_today(shard, place)
      prove placed_by(through(shard.orders(), ledger.dates.today), order.customer).has(order)
    }
  }
}

// Of the first `count` shards, only the customer's own has any of their orders.
proof fn own_shard_has_all(ledger: Ledger, customer: Customer, count: Int) {
  require ledger.has(customer), 0 <= count <= shard_count
  decreases count

  spec (name, today) = (ledger.name_of(customer), ledger.dates.today)
  claim placed_by(through(ledger.shards[..count].flat_map(shard => shard.orders()), today), name)
    == if customer.shard < count {
      placed_by(through(ledger.shards[customer.shard].orders(), today), name)
    } else {
      []
    }

  if count > 0 {
    (earlier, newest) = (ledger.shards[..count - 1], ledger.shards[count - 1])
    own_shard_has_all(ledger, customer, count - 1)
    orders_are_known(newest)
    prove newest.names.hasher.shard_for(name) == customer.shard
    prove customer.shard == count - 1 or placed_by(through(newest.orders(), today), name).is_empty()
  }
}

// Each shard's newest day is the last of its own orders.
proof fn newest_of_shards(ledger: Ledger) {
  spec orders = through(ledger.orders(), ledger.dates.today)
  claim every shard in ledger.shards {
    shard.books.newest == no_day or any order in orders { order.day == shard.books.newest }
  } by {
    prove shard.orders() == shard.entered
    own = through(shard.orders(), ledger.dates.today)
    prove is_newest(shard.books.newest, own)
    if own.first_where(order => order.day == shard.books.newest) is some(order) {
      prove ledger.orders().has(order)
    }
  }

  claim every order in orders {
    any shard in ledger.shards {
      DayNumber.of(shard.books.newest) is some(day) and order.day <= day
    }
  } by {
    if ledger.shards.first_where(shard => shard.orders().has(order)) is some(shard) {
      prove through(shard.entered, ledger.dates.today).has(order)
    }
  }
}
