// The scheduler's arithmetic: how long a slice is, what a sleep earns, and what that does for a
// task's priority.

// A length of time, or a time since the scheduler was made.
pub type Ticks = Int where it >= 0

// As in Unix, a nicer task is less urgent. It also gets shorter slices.
pub type Nice = Int where -20 <= it <= 19

internal const priority_count = 40

// 0 is the most urgent.
internal type Priority = Int where 0 <= it < priority_count

const max_bonus = 5
const interactive_bonus = 2

internal type Bonus = Int where -max_bonus <= it <= max_bonus

// Why a task sleeps. An event is anything but the disk, such as a key, a timer or a message.
pub type Reason = event | disk

const longest_period = 0xffff_ffff

pub type Period = Int where 1 <= it <= longest_period

// The ticks that a task's bonus comes from: what its sleeps have earned, less what its running and
// its forks have cost. It starts at 0, and stays between the balances for the lowest bonus and the
// highest, which are -500 and 500 by default.
internal type Balance = Int where -max_bonus * longest_period <= it <= max_bonus * longest_period

// A number of tasks that can run.
pub type Load = Int where it >= 1

// The defaults suit a tick of one millisecond.
pub data Settings {
  // The length of a slice at nice 0.
  base_slice: Period = 100,
  // How much sleep earns one point of bonus, and how much running loses one.
  ticks_per_bonus: Period = 100,
  // How long an expired task waits before interactive tasks have to expire too.
  starvation_limit: Ticks = 1000,
  // The number of tasks that starvation_limit is meant for. A round of more has a longer limit.
  tasks_per_limit: Load = 5,
}

// The starvation limit of a round that begins with the given number of runnable tasks. No wait can
// be longer than the clock's range, so that stands for any limit beyond it.
internal fn Settings.limit_for(self, runnable: Size) -> Ticks {
  claim result >= @starvation_limit
  claim if runnable <= @tasks_per_limit {
    result == @starvation_limit
  } else {
    result == min(@starvation_limit * runnable / @tasks_per_limit, Int.max_value())
  }

  if runnable <= @tasks_per_limit { return @starvation_limit }
  @starvation_limit.mul_div(runnable, @tasks_per_limit, :floor) else Int.max_value()
}

// Runs from twice the base slice at nice -20 to a twentieth of it at nice 19.
internal fn Settings.full_slice(self, nice: Nice) -> Ticks {
  claim 1 <= result <= 2 * @base_slice
  claim if nice == 0 { result == @base_slice }

  (@base_slice * (20 - nice)).ceil_div(20)
}

// A sleep for an event gives back a tick of the slice for each tick slept, and a disk wait none.
internal fn slice_after_sleep(left: Ticks, full: Ticks, slept: Ticks, reason: Reason) -> Ticks {
  match reason {
    :event => left + min(slept, full - left)
    :disk => left
  }
}

// The least balance that earns a given bonus.
internal fn Settings.balance_for(self, bonus: Bonus) -> Balance { bonus * @ticks_per_bonus }

// This rounds down. It divides from the lowest balance, since `floor_div` would slow every call
// that queues a task.
internal fn Settings.bonus(self, balance: Balance) -> Bonus {
  lowest = @balance_for(-max_bonus)
  if balance <= lowest { return -max_bonus }
  min((balance - lowest) / @ticks_per_bonus - max_bonus, max_bonus)
}

internal fn Settings.is_interactive(self, balance: Balance) -> Bool {
  claim result == (@bonus(balance) >= 2)

  balance >= @balance_for(interactive_bonus)
}

internal fn Settings.priority(self, nice: Nice, balance: Balance) -> Priority {
  (nice + 20 - @bonus(balance)).clamp(0, priority_count - 1)
}

// A disk wait counts for half, and stops short of making a task interactive, so that copying files
// doesn't compete with typing.
internal fn Settings.balance_after_sleep(
  self,
  balance: Balance,
  slept: Ticks,
  reason: Reason,
) -> Balance {
  claim balance <= result <= balance + slept

  // No sleep is banked beyond the highest bonus.
  claim result <= max(balance, 5 * @ticks_per_bonus)
  claim if reason is :disk { @is_interactive(result) == @is_interactive(balance) }

  (earned, ceiling) = match reason {
    :event => (slept, @balance_for(max_bonus))
    :disk => (slept / 2, @balance_for(interactive_bonus) - 1)
  }

  if balance >= ceiling { balance } else { balance + min(earned, ceiling - balance) }
}

internal fn Settings.balance_after_running(self, balance: Balance, ran: Ticks) -> Balance {
  max(balance - ran, @balance_for(-max_bonus))
}

// The ticks that a parent gives its child count against its bonus, or else a task that only slept
// and forked could hand the highest bonus to any number of children. Forks alone never take a task
// below a new one's balance.
internal fn Settings.balance_after_fork(self, balance: Balance, given: Ticks) -> Balance {
  claim min(@bonus(balance), 0) <= @bonus(result) <= @bonus(balance)

  if balance <= 0 { balance } else { max(balance - given, 0) }
}

pub proof fn disk_waits_earn_less(settings: Settings, balance: Balance, slept: Ticks) {
  require slept > 0, balance < settings.balance_for(max_bonus)

  claim settings.balance_after_sleep(balance, slept, :disk)
    < settings.balance_after_sleep(balance, slept, :event)
}

pub proof fn a_higher_balance_never_hurts(
  settings: Settings,
  nice: Nice,
  less: Balance,
  more: Balance,
) {
  require less <= more

  claim settings.priority(nice, more) <= settings.priority(nice, less)
}
