// A constant-time preemptive scheduler for one processor.
//
// A kernel tells it what happens, and after each call runs the task that `current` returns. A
// round lasts until the active array is empty, and then the two arrays swap.
//
// Each `inline` here is for speed, so run bench/main.stet before and after changing one.

pub module

// The claims below are written in terms that these define, by subject. They're never compiled.
part claims/state
part claims/slices
part claims/turns
part claims/rounds
part claims/starving
part claims/steps
part claims/waiting

import ./policy { Balance }
import ./priority_arrays { PriorityArrays }
import ./wait_order { WaitOrder }

pub type Array = priority_arrays.Array
pub type Load = policy.Load
pub type Nice = policy.Nice
pub type Period = policy.Period
pub type Reason = policy.Reason
pub type Settings = policy.Settings
pub type TaskId = priority_arrays.TaskId
pub type Ticks = policy.Ticks

// A number of tasks that TaskIds can tell apart.
pub type Capacity = Int where 0 <= it <= 1 << 32

// A call that's refused changes nothing.
pub type Refusal =
  | id_out_of_range(TaskId)
  | id_in_use(TaskId)
  | no_such_task(TaskId)
  | nothing_running

Refusal is Shown {
  fn text(self) -> Text {
    match self {
      :id_out_of_range(id) => "task {id} is beyond the scheduler's capacity"
      :id_in_use(id) => "task {id} already exists"
      :no_such_task(id) => "task {id} doesn't exist"
      :nothing_running => "no task is running"
    }
  }
}

type State = unused | awake | asleep(Reason)

// An expired task's slice is the one that it will have in the next round.
type Task {
  state: State = :unused,
  // If it's stopped, the array that it will return to. For a sleeper, that's the active one.
  stopped_in: Array? = none,
  nice: Nice = 0,
  slice: Ticks = 0,
  balance: Balance = 0,
  slept_at: Ticks = 0,
  // The id that its parent had, which may since have gone to a younger task.
  forked_by: TaskId? = none,
  // A younger task never has a lower one.
  serial: u64 = 0,
  // When it last ran for a tick or became able to run.
  ready_since: Ticks = 0,
}

type Round {
  began_at: Ticks = 0,
  // This is set as the first tick begins.
  limit: Ticks? = none,
  // This stays set until the round ends, whatever becomes of the task that waited.
  is_starving: Bool = false,
}

// The running task stays at the front of its queue. So a more urgent task preempts it just by
// being queued, and it then resumes ahead of its equals.
pub type Scheduler {
  pub readonly settings: Settings,
  pub readonly now: Ticks = 0,
  round: Round = Round {},
  tasks: List<Task> = [],
  runnable_count: Size = 0,
  last_serial: u64 = 0,
  arrays: PriorityArrays,
  // The same tasks as in `arrays`, in the order that their waits began.
  waits: WaitOrder,
}
  claim every pub method {
    if (old self).is_valid() { @is_valid() and @has_dated_waits(old self) }
  }
  // This is the exact rule for starving.
  claim every pub method {
    if (old self).is_valid() {
      @has_kept_one_limit(old self) and @has_starved_on_time(old self)
    }
  }
  // This is one of the promises that claims/starving.stet keeps apart from that rule.
  claim every pub method {
    if (old self).is_valid() { @has_not_starved_early(old self) }
  }
  claim every pub method {
    if (old self).is_valid() { @has_kept_the_parents(old self) }
  }
  // claims/waiting.stet proves from this that no task waits for ever.
  claim every pub method {
    if (old self).is_valid() { @follows(old self) }
  }
  claim every pub method except [spawn, wake, tick, advance] {
    if (old self).is_valid() {
      @has_begun_a_round(old self) or @has_gained_no_ticks(old self)
    }
  }
  claim every pub method except [fork, wake, tick, advance] {
    every id: TaskId {
      if (old self).has(id) and @has(id) { @bonus(id) == (old self).bonus(id) }
    }
  }
  claim every pub method except [resume] {
    every id: TaskId {
      if (old self).is_stopped(id) and @has(id) { @is_stopped(id) }
    }
  }
  claim every pub method { @settings == old @settings }
  claim every pub method except [tick, advance] { @now == old @now }

// The caller picks each task's id from 0..capacity, usually as its index in the process table.
pub fn Scheduler.new(capacity: Capacity, settings: Settings = Settings {}) -> Scheduler {
  claim result.is_valid() and result.settings == settings and result.now == 0
  claim result.tasks.size == capacity and every id: TaskId { not result.has(id) }

  var scheduler = Scheduler { settings, arrays: PriorityArrays.new(), waits: WaitOrder.new() }
  scheduler.grow_to(capacity)
  scheduler
}

// Raises the capacity, if it's lower. Only this and `new` allocate.
pub fn Scheduler.grow_to(edit self, capacity: Capacity) {
  claim @tasks.size == max(capacity, old @tasks.size)
  claim every id: TaskId { @has_left_alone(id, old self, ends_round: false) }

  @tasks.grow_to(capacity, Task {})
  @arrays.grow_to(capacity)
  @waits.grow_to(capacity)
}

// The task that has the processor, or none if it's idle.
pub fn Scheduler.current(self) -> TaskId? {
  claim never allocates
  claim if result is some(id) {
    @array_of(id) == :active and every other: TaskId {
      if other != id and @array_of(other) == :active { @arrays.is_ahead(id, other) }
    }
  }

  claim if @is_valid() {
    (result is none) == every id: TaskId { not @is_runnable(id) }
  }

  claim if @is_valid() and result is some(id) { not @is_stopped(id) }

  @arrays.first()
}

// The array that a task is in, or none if it can't run.
pub fn Scheduler.array_of(self, id: TaskId) -> Array? { @arrays.array_of(id) }

// What's left of a task's slice in this round, which is nothing if it has expired or doesn't exist.
pub fn Scheduler.slice_left(self, id: TaskId) -> Ticks {
  if not @has(id) or @is_expired(id) { 0 } else { @tasks[id].slice }
}

// A task's bonus, from -5 to 5, or none if it doesn't exist.
pub fn Scheduler.bonus(self, id: TaskId) -> Int? {
  if @has(id) { @settings.bonus(@tasks[id].balance) } else { none }
}

// A task's nice value, or none if it doesn't exist.
pub fn Scheduler.nice(self, id: TaskId) -> Nice? {
  if @has(id) { @tasks[id].nice } else { none }
}

pub fn Scheduler.has(self, id: TaskId) -> Bool {
  id < @tasks.size and @tasks[id].state is not :unused
}

pub fn Scheduler.is_stopped(self, id: TaskId) -> Bool {
  @has(id) and @tasks[id].stopped_in is not none
}

// Whether a task has been found to wait past this round's starvation limit. If so, the active
// array gets no new slices for the rest of the round, so the round has to end.
pub fn Scheduler.is_starving(self) -> Bool { @round.is_starving }

// Adds a task, with a full slice and a bonus of 0. In a starving round, it waits for the next one.
pub fn Scheduler.spawn(edit self, id: TaskId, nice: Nice = 0) fails Refusal {
  spec before = old self

  claim never allocates
  claim succeeds == (id < before.tasks.size and not before.has(id))
  claim if fails { identical(self, before) }
  claim if succeeds and before.is_valid() {
    @is_runnable(id)
      and @slice_left(id) == (if before.is_starving() { 0 } else { @settings.full_slice(nice) })
      and @has_changed_only(id, before, ends_round: false)
  }

  claim if succeeds and before.is_valid() {
    @task(id).nice == nice and @bonus(id) == 0 and @has_joined_in_turn(id, before)
  }

  claim if succeeds { @parent_of(id) is none and @balance(id) == 0 }

  @check_unused(id)
  @add_task(id, Task { state: :awake, nice })
  @give_new_slice(id, may_stay_active: true)
}

// Adds a child of the current task, with its nice value, its bonus and half of what's left of its
// slice. The parent keeps the odd tick and the processor, and the ticks that it gave count against
// its bonus, down to 0. A child whose half is nothing has no turn in this round, so it starts in
// the expired array.
pub fn Scheduler.fork(edit self, child: TaskId) fails Refusal {
  spec before = old self

  claim never allocates
  claim succeeds
    == (before.current() is not none and child < before.tasks.size and not before.has(child))
  claim if fails { identical(self, before) }
  claim if succeeds and before.is_valid() and before.current() is some(parent) {
    @slice_left(parent) + @slice_left(child) == before.slice_left(parent)
      and @slice_left(child) == before.slice_left(parent) / 2
      and every other: TaskId {
        other == parent or other == child or @has_left_alone(other, before, ends_round: false)
      }
  }

  claim if succeeds and before.is_valid() and before.current() is some(parent) {
    @current() == parent
      and @is_runnable(child)
      and @is_at_back(child)
      and @arrays.ticket(parent) == before.arrays.ticket(parent)
      and every id in [parent, child] { @task(id).nice == before.task(parent).nice }
  }

  claim if succeeds and before.is_valid() and before.current() is some(parent) {
    had = before.balance(parent)
    @balance(child) == had
      and @balance(parent) == if had > 0 { max(had - @slice_left(child), 0) } else { had }
  }

  // Whatever the cost is, a fork raises no bonus. It lowers only the parent's, and not to below 0.
  claim every id: TaskId {
    if before.bonus(id) is some(had) {
      @bonus(id) is some(has)
        and if before.current() == id { min(had, 0) <= has <= had } else { has == had }
    }
  }

  claim if succeeds and before.is_valid() {
    @parent_of(child) == before.current()
      or (@parent_of(child) is none and before.last_serial == u64.max_value())
  }

  parent = @current() else fail :nothing_running
  @check_unused(child)
  share = @tasks[parent].slice / 2
  @tasks[parent].slice -= share
  @add_task(child, Task { ..@tasks[parent], slice: share, forked_by: parent })
  @tasks[parent].balance = @settings.balance_after_fork(@tasks[parent].balance, share)
  if share > 0 { @enqueue(child, :active) } else { @give_new_slice(child, may_stay_active: false) }

  // Naming the giver and the receiver keeps the search short.
  prove if before.is_valid() { @has_shared_ticks(parent, child, before) }
}

// Ends the current task, as `kill` does.
pub fn Scheduler.exit(edit self) fails Refusal {
  spec before = old self

  claim never allocates
  claim succeeds == (before.current() is not none)
  claim if fails { identical(self, before) }
  claim if before.is_valid() and before.current() is some(id) { @has_ended(id, before) }

  id = @current() else fail :nothing_running
  @end_task(id)
}

// Ends a task, wherever it is, and frees its id. What's left of its slice goes to the task that
// forked it, up to that one's full slice.
pub fn Scheduler.kill(edit self, id: TaskId) fails Refusal {
  spec before = old self

  claim never allocates
  claim succeeds == before.has(id)
  claim if fails { identical(self, before) }
  claim if succeeds and before.is_valid() { @has_ended(id, before) }

  @check_exists(id)
  @end_task(id)
}

// Puts the current task to sleep until `wake` is called. It keeps the rest of its slice.
pub fn Scheduler.sleep(edit self, reason: Reason) fails Refusal {
  spec before = old self

  claim never allocates
  claim succeeds == (before.current() is not none)
  claim if fails { identical(self, before) }
  claim if before.is_valid() and before.current() is some(id) {
    @is_asleep(id)
      and @slice_left(id) == before.slice_left(id)
      and @has_changed_only(id, before, ends_round: before.is_last_active(id))
  }

  claim if before.is_valid() and before.current() is some(id) {
    identical(@task(id), Task { ..before.task(id), state: :asleep(reason), slept_at: @now })
  }

  id = @current() else fail :nothing_running
  @tasks[id].state = :asleep(reason)
  @tasks[id].slept_at = @now
  @dequeue(id)
  prove @arrays.is_empty(:active) == before.is_last_active(id)
  @swap_if_spent()
}

// Adds a task's sleep to its balance. A sleep for an event also gives back a tick of its slice for
// each tick slept, up to the full slice, unless the round is starving. If the task isn't stopped,
// it goes to the active array, where it may preempt the current task. Returns false if it wasn't
// asleep, which is normal when two events race to wake it.
pub inline fn Scheduler.wake(edit self, id: TaskId) -> Bool {
  spec before = old self

  claim never allocates
  claim result == before.is_asleep(id)
  claim result or identical(self, before)
  claim if result and before.is_valid() {
    @has_credited_the_sleep(id, before)
      and @slice_left(id) == before.slice_on_waking(id)
      and @has_changed_only(id, before, ends_round: false)
  }

  claim if result and before.is_valid() {
    if before.is_stopped(id) {
      @is_stopped(id) and not @is_asleep(id)
    } else {
      @array_of(id) == :active and @has_joined_in_turn(id, before)
    }
  }

  // Whatever the formula is, a sleep doesn't lower a bonus, and a disk wait doesn't raise one
  // past 1.
  claim if before.bonus(id) is some(had) {
    @bonus(id) is some(has)
      and has >= had
      and if before.task(id).state is :asleep(:disk) { has <= max(had, 1) }
  }

  // Nor does a wakeup shorten a slice, overfill it, or add more ticks than were slept. A disk wait
  // adds none.
  claim if result and before.is_valid() {
    gained = @slice_left(id) - before.slice_left(id)
    0 <= gained <= @now - before.task(id).slept_at
      and @slice_left(id) <= @full_slice(id)
      and if before.task(id).state is :asleep(:disk) { gained == 0 }
  }

  edit task = @tasks.get(id) else return false
  :asleep(reason) = task.state else return false
  slept = @now - task.slept_at
  task.balance = @settings.balance_after_sleep(task.balance, slept, reason)

  // A starving round has to end, and tasks that slept in turn could keep it going for ever.
  if not @round.is_starving {
    full = @settings.full_slice(task.nice)
    task.slice = policy.slice_after_sleep(task.slice, full, slept, reason)
  }

  task.state = :awake
  if task.stopped_in is none { @enqueue(id, :active) }
  true
}

// Keeps a task off the processor until `resume` is called. It keeps its slice and its bonus, and if
// it's asleep it sleeps on. Returns false if it was stopped already.
pub fn Scheduler.stop(edit self, id: TaskId) -> Bool fails Refusal {
  spec before = old self

  claim never allocates
  claim succeeds == before.has(id)
  claim if succeeds { result == not before.is_stopped(id) and @is_stopped(id) }
  claim if fails or before.is_stopped(id) { identical(self, before) }
  claim if succeeds and result and before.is_valid() {
    array = before.array_of(id) else :active
    identical(@task(id), Task { ..before.task(id), stopped_in: array })
      and @slice_left(id) == before.slice_left(id)
      and @has_changed_only(id, before, ends_round: before.is_last_active(id))
  }

  @check_exists(id)
  if @is_stopped(id) { return false }
  @tasks[id].stopped_in = @array_of(id) else :active
  if @array_of(id) is not none { @dequeue(id) }
  @swap_if_spent()
  true
}

// Returns a stopped task to the array that it left, where it may preempt the current task. If it's
// asleep, it sleeps on. Returns false if it wasn't stopped.
pub inline fn Scheduler.resume(edit self, id: TaskId) -> Bool fails Refusal {
  spec before = old self

  claim never allocates
  claim succeeds == before.has(id)
  claim if succeeds { result == before.is_stopped(id) and not @is_stopped(id) }
  claim if not before.is_stopped(id) { identical(self, before) }
  claim if before.is_stopped(id) and before.is_valid() {
    ready_since = @task(id).ready_since
    identical(@task(id), Task { ..before.task(id), stopped_in: none, ready_since })
      and @has_changed_only(id, before, ends_round: false)
  }

  // With nothing else to run, an expired task begins the next round.
  claim if before.is_stopped(id) and before.is_valid() and not before.is_asleep(id) {
    is_expired = before.is_expired(id) and before.current() is not none
    @array_of(id) == (if is_expired { :expired } else { :active })
      and @has_joined_in_turn(id, before)
  }

  @check_exists(id)
  array = @tasks[id].stopped_in else return false
  @tasks[id].stopped_in = none
  if @tasks[id].state is :awake { @enqueue(id, array) }
  @swap_if_spent()
  true
}

// Gives a task another nice value, and cuts what's left of its slice to its new full one. If it's
// in an array, it goes behind its new equals there, so the current task may change.
pub fn Scheduler.renice(edit self, id: TaskId, nice: Nice) fails Refusal {
  spec before = old self

  claim never allocates
  claim succeeds == before.has(id)
  claim if fails or before.nice(id) == nice { identical(self, before) }
  claim if succeeds and before.is_valid() {
    identical(@task(id), Task { ..before.task(id), nice, slice: @task(id).slice })
      and @slice_left(id) == min(before.slice_left(id), @settings.full_slice(nice))
      and @array_of(id) == before.array_of(id)
      and @has_changed_only(id, before, ends_round: false)
  }

  claim if before.is_valid() and before.is_runnable(id) and before.nice(id) != nice {
    @is_at_back(id)
  }

  @check_exists(id)
  if @tasks[id].nice == nice { return }
  full = @settings.full_slice(nice)
  @tasks[id].nice = nice
  @tasks[id].slice = if @is_expired(id) { full } else { min(@tasks[id].slice, full) }
  @arrays.move_to_back(id, @settings.priority(nice, @tasks[id].balance))
}

// Charges one tick to the current task. A timer interrupt calls this.
pub fn Scheduler.tick(edit self) {
  claim never allocates
  claim if (old self).is_valid() { @now == old @now + 1 and @has_heeded_the_limit(old self) }
  claim if (old self).is_valid() { @has_waited_for_the_limit(old self) }
  claim if (old self).is_valid() {
    @has_charged_the_time(old self) and @has_run_in_turn(old self)
  }

  _ = @advance(1)
}

// Does the work of up to `most` ticks at once, for a kernel that has no regular timer. It stops
// early if the current task's slice ends, and returns how many ticks have passed. It's inline so
// that `tick` gets a copy that's made for one tick.
pub inline fn Scheduler.advance(edit self, most: Ticks) -> Ticks {
  spec before = old self

  claim never allocates
  claim @now == before.now + result
  claim if before.is_valid() and before.current() is some(id) {
    result == min(most, before.slice_left(id))
  }

  claim if before.current() is none { result == most }
  claim if before.is_valid() {
    @has_heeded_the_limit(before) and @has_waited_for_the_limit(before)
  }

  claim if before.is_valid() { @has_charged_the_time(before) and @has_run_in_turn(before) }

  id = @current() else {
    @pass_idle_time(most)
    return most
  }

  if most == 0 { return 0 }
  @set_round_limit()
  ran = @charge(id, most)
  @check_waits()
  spec checked = self
  if @tasks[id].slice == 0 { @end_slice(id) }

  // A project that adds the package can't find the proof without these. They say that `end_slice`
  // had what its claims ask for, why the round starved, and whose ticks were spent.
  spec starves = before.is_starving() or before.is_anyone_overdue_at(@now)
  prove if before.is_valid() and checked.task(id).slice == 0 {
    checked.has_just_spent_its_slice(id)
  }

  prove if before.is_valid() { checked.is_starving() == starves }
  prove if before.is_valid() { @has_charged_the_time(before) }
  prove if before.is_valid() and @is_starving() { @has_shared_ticks(id, id, before) }
  ran
}

// ---- The steps of a tick ----

// Nobody is waiting, so the round begins after the idle time.
fn Scheduler.pass_idle_time(edit self, ticks: Ticks) {
  @now += ticks
  @round.began_at = @now
}

// Only a round's first tick sets its limit.
fn Scheduler.set_round_limit(edit self) {
  spec before = old self

  claim @round == Round { ..before.round, limit: before.round_limit() }
  claim if before.is_valid() and before.current() is not none { @is_valid() }

  if @round.limit is none { @round.limit = @settings.limit_for(@runnable_count) }
}

// Runs the current task for up to `most` ticks, and returns how many it had. Its wait begins anew.
inline fn Scheduler.charge(edit self, id: TaskId, most: Ticks) -> Ticks {
  spec before = old self

  claim result == min(most, before.task(id).slice) and @now == before.now + result
  claim @has_charged(id, result, before)
  claim if before.is_valid() and before.current() == id and before.round.limit is not none {
    @has_consistent_records() and every other: TaskId {
      @is_overdue_at(other, @now) == (other != id and before.is_overdue_at(other, @now))
    }
  }

  edit task = @tasks[id]
  ran = min(most, task.slice)
  task.slice -= ran
  task.balance = @settings.balance_after_running(task.balance, ran)
  @now += ran
  task.ready_since = @now
  @waits.restart(id)
  ran
}

// Starves the round if a task has waited too long. While some task is expired, the limit is for
// its wait, and the active ones may wait two.
fn Scheduler.check_waits(edit self) {
  spec before = old self

  claim identical(self, Scheduler {
    ..before,
    round: Round { ..before.round, is_starving: @is_starving() },
  })

  claim if before.has_waits_in_order() and before.round.limit is not none {
    @is_starving() == (before.is_starving() or any id: TaskId { before.is_overdue_at(id, @now) })
  }

  claim if before.has_consistent_records() and before.round.limit is not none {
    @has_consistent_records() and @has_noticed_expired_waits() and @has_noticed_every_wait()
  }

  limit = @round.limit else return

  // No wait is longer than the round, so most ticks needn't look at any.
  if @is_starving() or @now - @round.began_at <= limit { return }
  active = @longest_wait(:active) else 0
  @round.is_starving = match @longest_wait(:expired) {
    none => active > limit
    some(expired) => expired > limit or active - limit > limit  // Doubling could overflow.
  }
}

// The longest that a task in an array has waited in this round, or none if the array is empty.
fn Scheduler.longest_wait(self, array: Array) -> Int? {
  id = try @waits.longest_waiter(array)
  @now - max(@tasks[id].ready_since, @round.began_at)
}

// Gives a task that has used up its slice another: in this round if it's interactive and the round
// isn't starving, and otherwise in the next.
inline fn Scheduler.end_slice(edit self, id: TaskId) {
  spec before = old self

  claim if before.has_just_spent_its_slice(id) { @is_valid() }
  claim if before.has_just_spent_its_slice(id) { @has_renewed(id, before) }

  @dequeue(id)
  @give_new_slice(id, may_stay_active: @settings.is_interactive(@tasks[id].balance))
  @swap_if_spent()
}

// ---- What the calls share ----

fn Scheduler.check_unused(self, id: TaskId) fails Refusal {
  if id >= @tasks.size { fail :id_out_of_range(id) }
  if @has(id) { fail :id_in_use(id) }
}

fn Scheduler.check_exists(self, id: TaskId) fails Refusal {
  if not @has(id) { fail :no_such_task(id) }
}

// Whether a task is in the expired array, or was when it was stopped.
fn Scheduler.is_expired(self, id: TaskId) -> Bool {
  @array_of(id) == :expired or (@has(id) and @tasks[id].stopped_in == :expired)
}

fn Scheduler.add_task(edit self, id: TaskId, task: Task) {
  // If the serials ever ran out, tasks that tied wouldn't count as parent and child. That only
  // drops ticks, where wrapping could give them to a stranger.
  @last_serial = @last_serial.saturating_add(1)
  @tasks[id] = Task { ..task, serial: @last_serial }
}

fn Scheduler.end_task(edit self, id: TaskId) {
  spec before = old self
  spec was_valid = before.is_valid() and before.has(id)

  claim if was_valid { @is_valid() and @has_ended(id, before) }

  // These are what the type claims of `exit` and `kill`. Without them, each of those has to prove
  // this body again, and that search is too long to succeed in a project that adds the package.
  claim @settings == before.settings and @now == before.now
  claim if was_valid { @has_dated_waits(before) and @has_kept_the_parents(before) }
  claim if was_valid { @has_kept_one_limit(before) and @has_starved_on_time(before) }
  claim if was_valid {
    @follows(before) and (@has_begun_a_round(before) or @has_gained_no_ticks(before))
  }

  claim every other: TaskId {
    if @has(other) {
      @bonus(other) == before.bonus(other) and @is_stopped(other) == before.is_stopped(other)
    }
  }

  if @parent_of(id) is some(parent) {
    // An expired parent has no room, since its next slice is full already.
    room = @settings.full_slice(@tasks[parent].nice) - @tasks[parent].slice
    @tasks[parent].slice += min(@slice_left(id), room)
  }

  if @array_of(id) is not none { @dequeue(id) }
  @tasks[id].state = :unused

  // These keep the search short, by taking `is_valid` a part at a time on each side of the swap,
  // and by naming the giver and the receiver.
  prove if was_valid {
    @has_waits_in_order()
      and @arrays.is_empty(:active) == before.is_last_active(id)
      and @has_shared_ticks(id, before.parent_of(id) else id, before)
  }

  prove if was_valid { @has_queued_the_runnable() }
  @swap_if_spent()
  prove if was_valid { @has_waits_in_order() }
  prove if was_valid { @has_consistent_records() }
}

// The task that forked this one, unless it has ended.
fn Scheduler.parent_of(self, id: TaskId) -> TaskId? {
  child = try @tasks.get(id)
  parent = try child.forked_by
  if @has(parent) and @tasks[parent].serial < child.serial { parent } else { none }
}

inline fn Scheduler.give_new_slice(edit self, id: TaskId, may_stay_active: Bool) {
  @tasks[id].slice = @settings.full_slice(@tasks[id].nice)
  @enqueue(id, if may_stay_active and not @is_starving() { :active } else { :expired })
}

// Puts a task behind its equals, and begins its wait.
inline fn Scheduler.enqueue(edit self, id: TaskId, array: Array) {
  @tasks[id].ready_since = @now
  @runnable_count += 1
  @arrays.push(id, @settings.priority(@tasks[id].nice, @tasks[id].balance), array)
  @waits.begin(id, array)
}

inline fn Scheduler.dequeue(edit self, id: TaskId) {
  @runnable_count -= 1
  @arrays.remove(id)
  @waits.end(id)
}

fn Scheduler.swap_if_spent(edit self) {
  if @arrays.is_empty(:active) {
    @arrays.swap()
    @waits.swap()
    @round = Round { began_at: @now }
  }
}
