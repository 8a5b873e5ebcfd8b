// What a customer's history has to be, given their orders. Only claims use this module.

// A row of the order file.
pub spec data Placed { customer: List<u8>, day: Int, cents: Int }

// A History, with no limits on its numbers.
pub spec data Summary { purchases: Int, first: Int, latest: Int, cents: Int }

pub spec fn through(orders: [Placed], day: Int) -> [Placed] {
  orders.filter(order => order.day <= day)
}

pub spec fn placed_by(orders: [Placed], customer: [u8]) -> [Placed] {
  orders.filter(order => order.customer == customer)
}

// It doesn't matter what order they're in, but there has to be at least one.
pub spec fn Summary.sums_up(self, orders: [Placed]) -> Bool {
  opaque

  claim if result { orders.size > 0 and 0 < @purchases <= @latest - @first + 1 }

  has_day(orders, @first)
    and has_day(orders, @latest)
    and (every order in orders { @first <= order.day <= @latest })
    and @purchases == days_with_orders(orders, @first, @latest)
    and @cents == orders.sum(order => order.cents)
}

spec fn has_day(orders: [Placed], day: Int) -> Bool {
  any order in orders { order.day == day }
}

pub spec fn is_last_day(day: Int, orders: [Placed]) -> Bool {
  has_day(orders, day) and every order in orders { order.day <= day }
}

spec fn days_with_orders(orders: [Placed], first: Int, last: Int) -> Int {
  decreases last - first + 1
  claim 0 <= result <= max(last - first + 1, 0)
  claim if first <= last and has_day(orders, last) { result > 0 }

  if last < first { return 0 }
  days_with_orders(orders, first, last - 1) + if has_day(orders, last) { 1 } else { 0 }
}

pub spec data Account { customer: List<u8>, summary: Summary }

// Each customer who has an order has one account, which sums up all of their orders.
pub spec fn are_accounts_of(accounts: [Account], orders: [Placed]) -> Bool {
  opaque
  accounts.all_distinct(account => account.customer)
    and (every account in accounts { account.summary.sums_up(placed_by(orders, account.customer)) })
    and every order in orders { has_account(accounts, order.customer) }
}

pub spec fn has_account(accounts: [Account], customer: [u8]) -> Bool {
  any account in accounts { account.customer == customer }
}

pub spec fn Summary.of(order: Placed) -> Summary {
  Summary { purchases: 1, first: order.day, latest: order.day, cents: order.cents }
}

pub spec fn Summary.followed_by(self, order: Placed) -> Summary {
  Summary {
    purchases: @purchases + if order.day == @latest { 0 } else { 1 },
    first: @first,
    latest: order.day,
    cents: @cents + order.cents,
  }
}

pub proof fn next_order(summary: Summary, orders: [Placed], order: Placed) {
  require summary.sums_up(orders), summary.latest <= order.day
  claim summary.followed_by(order).sums_up(orders + [order])

  prove has_day(orders + [order], order.day)
}

// The cutoff changes nothing for a customer who hasn't ordered since, and a newcomer has no orders
// by then.
pub proof fn as_of_cutoff(
  summary: Summary,
  orders: [Placed],
  customer: [u8],
  cutoff: Int,
  today: Int,
) {
  require cutoff <= today, summary.sums_up(placed_by(through(orders, today), customer))

  spec then = placed_by(through(orders, cutoff), customer)
  claim if summary.latest <= cutoff { summary.sums_up(then) }
  claim (summary.first <= cutoff) == (then.size > 0)

  now = placed_by(through(orders, today), customer)
  earlier_part(orders, customer, cutoff, today)
  prove if summary.latest <= cutoff { then == now }
}

pub proof fn earlier_part(orders: [Placed], customer: [u8], cutoff: Int, today: Int) {
  require cutoff <= today
  claim placed_by(through(orders, cutoff), customer)
    == through(placed_by(through(orders, today), customer), cutoff)
}

pub proof fn one_more(orders: [Placed], order: Placed, customer: [u8], day: Int) {
  claim placed_by(through(orders + [order], day), customer)
    == placed_by(through(orders, day), customer)
      + if order.customer == customer and order.day <= day { [order] } else { [] }
}

// Two lists that share out the customers make a whole one.
pub proof fn two_kinds(a: [Account], b: [Account], orders: [Placed]) {
  require a.all_distinct(account => account.customer), b.all_distinct(account => account.customer)
  require every account in a { not has_account(b, account.customer) }
  require every account in a { account.summary.sums_up(placed_by(orders, account.customer)) }
  require every account in b { account.summary.sums_up(placed_by(orders, account.customer)) }
  require every order in orders {
    has_account(a, order.customer) or has_account(b, order.customer)
  }

  claim are_accounts_of(a + b, orders)
}

pub proof fn two_shops(a: [Account], a_orders: [Placed], b: [Account], b_orders: [Placed]) {
  require are_accounts_of(a, a_orders), are_accounts_of(b, b_orders)
  require every one in a_orders {
    every other in b_orders { one.customer != other.customer }
  }

  claim are_accounts_of(a + b, a_orders + b_orders)

  prove every account in b { placed_by(a_orders, account.customer).is_empty() }
}

proof fn same_orders_same_summary(a: Summary, a_orders: [Placed], b: Summary, b_orders: [Placed]) {
  require a.sums_up(a_orders), b.sums_up(b_orders), is_permutation(a_orders, b_orders)
  claim a == b
}

proof fn account_is_in_both(
  a: [Account],
  a_orders: [Placed],
  b: [Account],
  b_orders: [Placed],
  account: Account,
) {
  require are_accounts_of(a, a_orders),
    are_accounts_of(b, b_orders),
    is_permutation(a_orders, b_orders)
  require a.has(account)
  claim b.has(account)

  (a_own, b_own) = (placed_by(a_orders, account.customer), placed_by(b_orders, account.customer))
  if b.first_where(other => other.customer == account.customer) is some(other) {
    same_orders_same_summary(account.summary, a_own, other.summary, b_own)
  }
}

pub proof fn same_orders_same_accounts(
  a: [Account],
  a_orders: [Placed],
  b: [Account],
  b_orders: [Placed],
) {
  require are_accounts_of(a, a_orders),
    are_accounts_of(b, b_orders),
    is_permutation(a_orders, b_orders)
  claim is_permutation(a, b)

  prove every account in a + b { a.count_of(account) == b.count_of(account) } by {
    if b.has(account) { account_is_in_both(b, b_orders, a, a_orders, account) }
  }
}
