import ./helpers { scout }
import ./requests

fn order_of(words: Str) -> Order {
  requests.parse_order("order {words}") else panic("not an order")
}

// Red sees its own guard and blue's spy.
fn guard_and_spy() -> Picture {
  var seen = Picture()
  seen.apply(:appear("guard", scout("red", 0, 0, 1)))
  seen.apply(:appear("spy", scout("blue", 1, 0, 1)))
  seen
}

test "an order is refused for the first reason that applies" {
  var inbox = Inbox("red", "game", 9, 3)
  seen = guard_and_spy()
  for number in 0..1000 { inbox.add(order_of("guard 8,2 walk"), number, seen) }
  expect inbox.add(
    order_of("{each("spy", "nobody")} {each("nobody", "9,0")} x"),
    1000,
    seen,
  ) fails :not_yours
  expect inbox.add(order_of("guard nobody x"), 1000, seen) fails :not_in_sight
  expect inbox.add(order_of("guard {each("9,0", "0,3")} x"), 1000, seen) fails :off_map
  expect inbox.add(order_of("guard spy x"), 1000, seen) fails :too_many_orders
  expect inbox.take_all().size == 1000
  inbox.add(order_of("guard spy x"), 1000, seen)
}

test "a unit that disappears for one step takes just the orders that name it" {
  var inbox = Inbox("red", "game", 9, 3)
  for number, words in ["guard spy a", "guard 1,0 b", "? spy c", "? guard d", "? ? guard spy"] {
    inbox.add(order_of(words), number, guard_and_spy())
  }

  name = each("spy", "guard")
  inbox.withdraw([:disappear(name, :fog), :appear(name, scout("blue", 1, 0, 1))])
  expect inbox.take_all().map(kept => kept.order.text).join(",")
    == if name == "spy" { "b,d,guard spy" } else { "c,guard spy" }
}

test "a unit that changes sides loses its own orders, and stays a target until it disappears" {
  var inbox = Inbox("red", "game", 9, 3)
  for number, words in ["guard spy a", "guard guard b", "? guard c", "? spy d"] {
    inbox.add(order_of(words), number, guard_and_spy())
  }

  inbox.withdraw([:give("guard", "blue")])
  expect inbox.waiting.map(kept => kept.order.text).join(",") == "c,d"
  inbox.withdraw([:disappear("guard", :fog)])
  expect inbox.waiting.map(kept => kept.order.text).join(",") == "d"
}
