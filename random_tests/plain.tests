// A slow and obvious scheduler to compare with. It keeps one list, searches it for every answer and
// moves a tick at a time. It shares only types with the real one.

import runqueues { Reason, Settings }

pub data PlainTask {
  id: Int,
  nice: Int,
  balance: Int = 0,
  slice: Int = 0,
  priority: Int = 0,
  is_expired: Bool = false,
  is_stopped: Bool = false,
  // The ticks that it has waited in this round, since it last ran or became able to.
  waited: Int = 0,
  sleep: (Int, Reason)? = none,
  parent: Int? = none,
}

pub data PlainScheduler {
  settings: Settings,
  now: Int = 0,
  round_limit: Int? = none,
  is_starving: Bool = false,
  // In the order in which they were last queued.
  tasks: List<PlainTask> = [],
}

pub fn PlainTask.can_run(self) -> Bool { @sleep is none and not @is_stopped }

pub fn PlainTask.is_active(self) -> Bool { @can_run() and not @is_expired }

fn PlainTask.full_slice(self, settings: Settings) -> Int {
  (settings.base_slice * (20 - @nice) + 19) / 20
}

pub fn PlainScheduler.task(self, id: Int) -> PlainTask? {
  @tasks.first_where(task => task.id == id)
}

pub fn PlainScheduler.current(self) -> Int? {
  @tasks.filter(task => task.is_active()).min_by(task => task.priority)?.id
}

pub fn PlainScheduler.bonus(self, task: PlainTask) -> Int {
  task.balance.floor_div(@settings.ticks_per_bonus)
}

pub fn PlainScheduler.spawn(edit self, id: Int, nice: Int) {
  @renew(PlainTask { id, nice }, @is_starving)
}

pub fn PlainScheduler.fork(edit self, id: Int) {
  parent = @position_of_current()
  left = @tasks[parent].slice
  child = PlainTask { ..@tasks[parent], id, slice: left / 2, parent: @current() }
  @tasks[parent].slice = (left + 1) / 2
  for _ in 0..child.slice {
    if @tasks[parent].balance > 0 { @tasks[parent].balance -= 1 }
  }

  if left == 1 { @renew(child, true) } else { @queue(child) }
}

pub fn PlainScheduler.exit(edit self) { @kill(@tasks[@position_of_current()].id) }

pub fn PlainScheduler.kill(edit self, id: Int) {
  gone = @tasks.remove(@position_of(id))
  for edit task in @tasks {
    if task.parent == gone.id { task.parent = none }
    if task.id == gone.parent and not task.is_expired and not gone.is_expired {
      task.slice = min(task.slice + gone.slice, task.full_slice(@settings))
    }
  }

  @end_round_if_over()
}

pub fn PlainScheduler.sleep(edit self, reason: Reason) {
  at = @position_of_current()
  @tasks[at].sleep = (@now, reason)
  @end_round_if_over()
}

pub fn PlainScheduler.wake(edit self, id: Int) -> Bool {
  at = @tasks.find_where(task => task.id == id) else return false
  (since, reason) = @tasks[at].sleep else return false
  var task = @tasks.remove(at)
  for tick in 1..=@now - since {
    earns = match reason {
      :event => @bonus(task) < 5
      :disk => tick % 2 == 0 and task.balance + 1 < 2 * @settings.ticks_per_bonus
    }

    if earns { task.balance += 1 }
    if reason is :event and not @is_starving and task.slice < task.full_slice(@settings) {
      task.slice += 1
    }
  }

  task.sleep = none
  @queue(task)
  true
}

pub fn PlainScheduler.stop(edit self, id: Int) -> Bool {
  at = @position_of(id)
  if @tasks[at].is_stopped { return false }
  @tasks[at].is_stopped = true
  @end_round_if_over()
  true
}

pub fn PlainScheduler.resume(edit self, id: Int) -> Bool {
  at = @position_of(id)
  if not @tasks[at].is_stopped { return false }
  task = @tasks.remove(at)
  @queue(PlainTask { ..task, is_stopped: false })
  @end_round_if_over()
  true
}

pub fn PlainScheduler.renice(edit self, id: Int, nice: Int) {
  at = @position_of(id)
  if @tasks[at].nice == nice { return }
  var task = @tasks.remove(at)
  task.nice = nice
  if task.is_expired or task.slice > task.full_slice(@settings) {
    task.slice = task.full_slice(@settings)
  }

  @queue(task, waited: task.waited)
}

// Returns whether a slice ended.
pub fn PlainScheduler.tick(edit self) -> Bool {
  limit = @round_limit else @limit_for_the_load()
  @round_limit = limit
  @now += 1
  @add_to_the_waits(limit)
  var has_ended = false
  if @current() is not none {
    at = @position_of_current()
    @tasks[at].slice -= 1
    if @tasks[at].balance > -5 * @settings.ticks_per_bonus { @tasks[at].balance -= 1 }
    has_ended = @tasks[at].slice == 0
    if has_ended {
      task = @tasks.remove(at)
      @renew(task, @bonus(task) < 2 or @is_starving)
    }
  }

  @end_round_if_over()
  has_ended
}

fn PlainScheduler.limit_for_the_load(self) -> Int {
  load = max(@tasks.count(task => task.can_run()), @settings.tasks_per_limit)
  @settings.starvation_limit * load / @settings.tasks_per_limit
}

fn PlainScheduler.add_to_the_waits(edit self, limit: Int) {
  running = @current()
  is_any_expired = @tasks.any(task => task.can_run() and task.is_expired)
  for edit task in @tasks {
    task.waited = if task.can_run() and task.id != running { task.waited + 1 } else { 0 }
    allowed = if task.is_active() and is_any_expired { 2 * limit } else { limit }
    if task.waited > allowed { @is_starving = true }
  }
}

fn PlainScheduler.position_of_current(self) -> Int {
  @position_of(@current() else panic("nothing is running"))
}

fn PlainScheduler.position_of(self, id: Int) -> Int {
  @tasks.find_where(task => task.id == id) else panic("there's no such task")
}

fn PlainScheduler.renew(edit self, task: PlainTask, expires: Bool) {
  slice = task.full_slice(@settings)
  @queue(PlainTask { ..task, slice, is_expired: expires })
}

fn PlainScheduler.queue(edit self, task: PlainTask, waited: Int = 0) {
  priority = max(0, min(39, 20 + task.nice - @bonus(task)))
  @tasks.push(PlainTask { ..task, priority, waited })
}

fn PlainScheduler.end_round_if_over(edit self) {
  if @current() is not none { return }
  for edit task in @tasks {
    if not task.is_stopped { task.is_expired = false }
    task.waited = 0
  }

  @is_starving = false
  @round_limit = none
}
