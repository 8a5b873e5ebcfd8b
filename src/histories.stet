// Reduces orders to the few facts about each customer that the model needs.
import time { DayNumber }
import ./orders { Order, sort }

// A purchase is a day on which the customer ordered, since a split basket says nothing new about
// their rhythm.
pub data History {
  customer: Size,
  purchases: Size,
  first: DayNumber,
  latest: DayNumber,
  cents: i128,  // All that they've spent.
}

// Returns a history for each customer who has an order, in order of their numbers.
pub fn reduce(take orders: List<Order>) -> List<History> {
  sort(edit orders)

  var histories = List<History>()
  for order in orders {
    cents = i128(order.amount.units)
    if edit histories.last() is some(history) and history.customer == order.customer {
      history.purchases += Int(order.day != history.latest)
      history.latest = order.day
      history.cents += cents
    } else {
      histories.push(History {
        customer: order.customer,
        purchases: 1,
        first: order.day,
        latest: order.day,
        cents,
      })
    }
  }

  histories
}

// Returns the histories as they stood at the end of `day`.
pub fn through(orders: [Order], day: DayNumber) -> List<History> {
  reduce(orders.filter(order => order.day <= day))
}
