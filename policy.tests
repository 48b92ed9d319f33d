const defaults = Settings {}

test "a nicer task gets a shorter slice, but always a tick" {
  expect defaults.full_slice(-20) == 200
  expect defaults.full_slice(0) == 100
  expect defaults.full_slice(19) == 5
  expect Settings { base_slice: 1 }.full_slice(19) == 1
}

test "credit moves a priority by up to five places" {
  expect [0, 99, 100, 500, 999, 1000].map(credit => defaults.priority(0, credit))
    == [25, 25, 24, 20, 16, 15]

  expect defaults.priority(-20, 1000) == 0 and defaults.priority(19, 0) == 39
}

test "a bonus of two is interactive" {
  expect not defaults.is_interactive(699) and defaults.is_interactive(700)
}

test "an event earns a tick for a tick, and the disk half that" {
  expect defaults.credit_after_sleep(100, 61, :event) == 161
  expect defaults.credit_after_sleep(100, 61, :disk) == 130
}

test "the longest sleep earns only up to its ceiling" {
  expect defaults.credit_after_sleep(1, Int.max_value(), :event) == 1000
  expect defaults.credit_after_sleep(1, Int.max_value(), :disk) == 699
  expect defaults.credit_after_sleep(900, 50, :disk) == 900
}

test "running spends credit until there's none" {
  expect credit_after_running(30, 10) == 20 and credit_after_running(30, 31) == 0
}

test "a round's limit is exact even if the product is beyond the clock's range" {
  most = Int.max_value()
  expect Settings { starvation_limit: 5 << 60 }.limit_for(6) == 6 << 60
  expect Settings { starvation_limit: 5 << 60 }.limit_for(8) == most
  expect Settings { starvation_limit: most, tasks_per_limit: 1 }.limit_for(1 << 32) == most
  expect Settings { tasks_per_limit: most }.limit_for(1 << 32) == 1000
}
