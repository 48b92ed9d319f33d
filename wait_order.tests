test "each array's longest waiter is the one whose wait began first" {
  var waits = WaitOrder.new()
  waits.grow_to(4)
  waits.begin(2, :active)
  waits.begin(3, :expired)
  waits.begin(0, :active)
  waits.begin(1, :active)
  expect waits.longest_waiter(:active) == 2 and waits.longest_waiter(:expired) == 3
  waits.restart(2)
  expect waits.longest_waiter(:active) == 0
  waits.end(0)
  waits.end(3)
  expect waits.longest_waiter(:active) == 1 and waits.longest_waiter(:expired) is none
  waits.swap()
  expect waits.longest_waiter(:active) is none and waits.longest_waiter(:expired) == 1
}
