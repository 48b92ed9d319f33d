const defaults = Settings {}

test "a nicer task gets a shorter slice, but always a tick" {
  expect defaults.full_slice(-20) == 200
  expect defaults.full_slice(0) == 100
  expect defaults.full_slice(19) == 5
  expect Settings { base_slice: 1 }.full_slice(19) == 1
}

test "each 100 ticks of balance move a priority by one place, up to five either way" {
  expect [-500, -401, -400, -1, 0, 499, 500].map(balance => defaults.priority(0, balance))
    == [25, 25, 24, 21, 20, 16, 15]

  expect defaults.priority(-20, 500) == 0 and defaults.priority(19, -500) == 39
}

test "a balance of 200, which is a bonus of two, is interactive" {
  expect not defaults.is_interactive(199) and defaults.is_interactive(200)
}

test "an event earns a tick for a tick, and the disk half that, rounded down" {
  expect defaults.balance_after_sleep(-400, 61, :event) == -400 + 61
  expect defaults.balance_after_sleep(-400, 61, :disk) == -400 + 30
}

test "the longest sleep earns up to the highest bonus, or for the disk to just short of interactive" {
  expect defaults.balance_after_sleep(-499, Int.max_value(), :event) == 500
  expect defaults.balance_after_sleep(-499, Int.max_value(), :disk) == 199
  expect defaults.balance_after_sleep(400, 50, :disk) == 400
}

test "running spends the balance, down to the lowest bonus" {
  expect defaults.balance_after_running(-470, 10) == -480
  expect defaults.balance_after_running(-470, 31) == -500
}

test "a round's limit is exact even if the product is beyond the clock's range" {
  most = Int.max_value()
  expect Settings { starvation_limit: 5 << 60 }.limit_for(6) == 6 << 60
  expect Settings { starvation_limit: 5 << 60 }.limit_for(8) == most
  expect Settings { starvation_limit: most, tasks_per_limit: 1 }.limit_for(1 << 32) == most
  expect Settings { tasks_per_limit: most }.limit_for(1 << 32) == 1000
}
