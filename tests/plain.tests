// A slow and obvious scheduler to compare with. It keeps one list, searches it for every answer and
// moves a tick at a time. It shares only types with the real one.

import runqueues { Reason, Settings }

pub data PlainTask {
  id: Int,
  nice: Int,
  credit: Int,
  slice: Int = 0,
  priority: Int = 0,
  expired_at: Int? = none,
  sleep: (Int, Reason)? = none,
  parent: Int? = none,
}

pub data PlainScheduler {
  settings: Settings,
  now: Int = 0,
  round_limit: Int? = none,
  // The active tasks that have had no turn since timed_from.
  timed: List<Int> = [],
  timed_from: Int = 0,
  // When the timing before that one began. No active task has been waiting for longer.
  last_timed_from: Int = 0,
  is_starving: Bool = false,
  // In the order in which they were last queued.
  tasks: List<PlainTask> = [],
}

pub fn PlainTask.is_active(self) -> Bool { @expired_at is none and @sleep is none }

fn PlainTask.full_slice(self, settings: Settings) -> Int {
  (settings.base_slice * (20 - @nice) + 19) / 20
}

pub fn PlainScheduler.task(self, id: Int) -> PlainTask? {
  @tasks.first_where(task => task.id == id)
}

pub fn PlainScheduler.current(self) -> Int? {
  @tasks.filter(task => task.is_active()).min_by(task => task.priority)?.id
}

pub fn PlainScheduler.bonus(self, task: PlainTask) -> Int {
  task.credit / @settings.ticks_per_bonus - 5
}

pub fn PlainScheduler.spawn(edit self, id: Int, nice: Int) {
  @renew(PlainTask { id, nice, credit: 5 * @settings.ticks_per_bonus }, @is_starving)
}

pub fn PlainScheduler.fork(edit self, id: Int) {
  parent = @position_of_current()
  left = @tasks[parent].slice
  child = PlainTask { ..@tasks[parent], id, slice: left / 2, parent: @current() }
  @tasks[parent].slice = (left + 1) / 2
  if left == 1 { @renew(child, true) } else { @queue(child) }
}

pub fn PlainScheduler.exit(edit self) {
  @note_turn()
  gone = @tasks.remove(@position_of_current())
  for edit task in @tasks {
    if task.parent == gone.id { task.parent = none }
    if task.id == gone.parent and task.expired_at is none {
      task.slice = min(task.slice + gone.slice, task.full_slice(@settings))
    }
  }

  @end_round_if_over()
}

pub fn PlainScheduler.sleep(edit self, reason: Reason) {
  @note_turn()
  at = @position_of_current()
  @tasks[at].sleep = (@now, reason)
  @end_round_if_over()
}

pub fn PlainScheduler.wake(edit self, id: Int) -> Bool {
  at = @tasks.find_where(task => task.id == id) else return false
  (since, reason) = @tasks[at].sleep else return false
  var task = @tasks.remove(at)
  for tick in 1..=@now - since {
    earns = match reason {
      :event => @bonus(task) < 5
      :disk => tick % 2 == 0 and task.credit + 1 < 7 * @settings.ticks_per_bonus
    }

    if earns { task.credit += 1 }
  }

  task.sleep = none
  @queue(task)
  true
}

// Returns whether a slice ended.
pub fn PlainScheduler.tick(edit self) -> Bool {
  limit = @round_limit else @limit_for_the_load()
  @round_limit = limit
  @time_the_waits()
  @now += 1
  if @timed.is_empty() { @forget_the_timings() }
  if @longest_timed_wait() > limit or @now - @last_timed_from > 2 * limit { @is_starving = true }
  var has_ended = false
  if @current() is not none {
    at = @position_of_current()
    @tasks[at].slice -= 1
    if @tasks[at].credit > 0 { @tasks[at].credit -= 1 }
    has_ended = @tasks[at].slice == 0
    if has_ended {
      task = @tasks.remove(at)
      @renew(task, @bonus(task) < 2 or @is_starving)
    }
  }

  @end_round_if_over()
  has_ended
}

fn PlainScheduler.limit_for_the_load(self) -> Int {
  load = max(@tasks.count(task => task.sleep is none), @settings.tasks_per_limit)
  @settings.starvation_limit * load / @settings.tasks_per_limit
}

fn PlainScheduler.note_turn(edit self) {
  running = @current()
  @timed.retain(id => id != running)
}

// When all the timed tasks have had a turn, starts again with those that are waiting now.
fn PlainScheduler.time_the_waits(edit self) {
  @note_turn()
  if not @timed.is_empty() { return }
  @timed = @tasks.filter(task => task.is_active() and task.id != @current()).map(task => task.id)
  @last_timed_from = @timed_from
  @timed_from = @now
}

fn PlainScheduler.forget_the_timings(edit self) {
  @timed_from = @now
  @last_timed_from = @now
}

fn PlainScheduler.longest_timed_wait(self) -> Int {
  if @tasks.filter_map(task => task.expired_at).min() is some(first) { return @now - first }
  if @timed.is_empty() { 0 } else { @now - @timed_from }
}

fn PlainScheduler.position_of_current(self) -> Int {
  @tasks.find_where(task => task.id == @current()) else panic("nothing is running")
}

fn PlainScheduler.renew(edit self, task: PlainTask, expires: Bool) {
  slice = task.full_slice(@settings)
  @queue(PlainTask { ..task, slice, expired_at: if expires { @now } else { none } })
}

fn PlainScheduler.queue(edit self, task: PlainTask) {
  @tasks.push(PlainTask { ..task, priority: max(0, min(39, 20 + task.nice - @bonus(task))) })
}

fn PlainScheduler.end_round_if_over(edit self) {
  if @current() is not none { return }
  for edit task in @tasks { task.expired_at = none }
  @is_starving = false
  @round_limit = none
  @forget_the_timings()
}
