// Runs scripted tasks on the scheduler, and reports who ran when and how long each wakeup took.

pub module

import ./runqueues { Nice, Reason, Scheduler, Settings, TaskId, Ticks }

// Only `run` uses the processor's time, but a task needs the processor to take any step, and to
// exit after its last. `fork` starts a child that has a name and steps of its own, and `repeat`
// goes back to the first step. The last four act on the task with the given name that started last,
// of those that haven't ended, and do nothing if there's none.
pub type Step =
  | run(Ticks)
  | sleep(Ticks, Reason)
  | fork(Text, List<Step>)
  | repeat
  | kill(Text)
  | stop(Text)
  | resume(Text)
  | renice(Text, Nice)

pub data Script { name: Text, steps: List<Step>, nice: Nice = 0, start: Ticks = 0 }

// The ticks start..end all went to one task, or were idle if task is none.
pub data Span { task: TaskId?, start: Ticks, end: Ticks }

pub data TaskReport {
  name: Text,
  // How many ticks it had the processor for.
  ran: Ticks = 0,
  // For each sleep, the ticks from its end until the task had the processor, less any that it was
  // stopped for.
  wakeup_delays: List<Ticks> = [],
  // If the run ended or it was killed between a wakeup and its turn, how long it had waited by
  // then.
  unfinished_delay: Ticks? = none,
  // Its longest stretch of being able to run without getting a tick, even if a stop, a kill or the
  // run's end cut that short.
  longest_wait: Ticks = 0,
  exited_at: Ticks? = none,
  // Whether a `kill` step ended it, at exited_at.
  was_killed: Bool = false,
}

// A TaskId is an index into tasks, which has the scripts in the order given, and then the children
// in the order that they were forked.
pub data Report { timeline: List<Span>, tasks: List<TaskReport> }

// A task repeats steps that take no time, so the clock would never move again.
pub data EndlessLoop { name: Text }

EndlessLoop is Shown {
  fn text(self) -> Text { "{@name} repeats without running or sleeping for a tick" }
}

// Runs until every task has exited or been killed, or else until the given time.
pub fn run(scripts: [Script], until: Ticks, settings: Settings = Settings {}) -> Report
    fails EndlessLoop {
  claim if succeeds {
    is_seamless(result.timeline) and end_of(result.timeline) <= until
  }

  claim if succeeds {
    result.tasks.size >= scripts.size and every id: Size {
      ticks_of(id, result.timeline) == (result.tasks.get(id)?.ran else 0)
    }
  }

  claim if succeeds {
    end_of(result.timeline) == until or every task in result.tasks { task.exited_at is not none }
  }

  var machine = Machine { scheduler: Scheduler.new(0, settings), until }
  for script in scripts {
    id = machine.add_process(script.name, script.steps)
    machine.alarms.push(Alarm { at: script.start, task: id, purpose: :start }, rings_before)
  }

  while machine.unfinished > 0 {
    invariant machine.is_valid() and machine.until == until

    machine.ring_alarms(scripts)
    if machine.scheduler.current() is some(id) {
      machine.processes[id].begin_turn(machine.scheduler.now)
      if machine.processes[id].work_left == 0 {
        machine.take_step(id)
        continue
      }
    }

    if machine.scheduler.now == until { break }
    machine.pass_time()
  }

  machine.into_report()
}

type Process {
  steps: [Step],
  next_step: Size = 0,
  // What remains of the `run` step that it's in.
  work_left: Ticks = 0,
  has_taken_time: Bool = false,
  // When its wait began. This means nothing while it can't run.
  ready_since: Ticks = 0,
  // From a wakeup until the task has its turn, unfinished_delay has the delay up to ready_since.
  report: TaskReport,
}

fn Process.begin_work(edit self, length: Ticks) {
  @work_left = length
  if length > 0 { @has_taken_time = true }
}

fn Process.repeat(edit self) fails EndlessLoop {
  if not @has_taken_time { fail EndlessLoop { name: @report.name } }
  @next_step = 0
}

// Being chosen ends a wakeup's delay. The wait goes on, since the task may lose the processor again
// before it has a tick.
fn Process.begin_turn(edit self, now: Ticks) {
  waited = @measure_wait(now)
  if @report.unfinished_delay.take() is some(delay) { @report.wakeup_delays.push(delay + waited) }
}

// Ends a wait that didn't lead to a tick, and adds it to any delay that's going on. The next wait
// begins no sooner than now, so no tick can be added twice.
fn Process.end_wait(edit self, now: Ticks) {
  waited = @measure_wait(now)
  if @report.unfinished_delay is some(delay) { @report.unfinished_delay = delay + waited }
  @ready_since = now
}

// Returns the wait so far, and keeps it if it's the longest. It's safe to call this again.
fn Process.measure_wait(edit self, now: Ticks) -> Ticks {
  waited = now - @ready_since
  @report.longest_wait = max(@report.longest_wait, waited)
  waited
}

type Purpose = start | wake

type Alarm { at: Ticks, task: TaskId, purpose: Purpose }

fn rings_before(a: Alarm, b: Alarm) -> Bool { (a.at, a.task) < (b.at, b.task) }

type Machine {
  scheduler: Scheduler,
  until: Ticks,
  processes: List<Process> = [],
  unfinished: Size = 0,
  // The tasks that have each name, in the order that they started. Some may have ended.
  started: Map<Text, List<TaskId>> = Map(),
  alarms: Heap<Alarm> = Heap(),
  timeline: List<Span> = [],
}
  claim every method {
    @until == old @until and @processes.size >= old @processes.size
  }
  claim every method except [pass_time] {
    @scheduler.now == old @scheduler.now and if (old self).is_valid() { @is_valid() }
  }

fn Machine.add_process(edit self, name: Str, steps: [Step]) -> TaskId {
  from steps

  claim result == old @processes.size and @processes.size == result + 1 and @is_unfinished(result)

  id = u32(@processes.size)
  @processes.push(Process { steps, report: TaskReport { name } })
  @scheduler.grow_to(@processes.size)
  @unfinished += 1
  id
}

fn Machine.ring_alarms(edit self, scripts: [Script]) {
  claim if (old self).is_valid() { @has_no_alarm_due() }

  while @alarms.peek()?.at == @scheduler.now and @alarms.pop(rings_before) is some(alarm) {
    invariant if (old self).is_valid() { @is_valid() }

    // A task that was killed in its sleep leaves its alarm behind.
    if @processes[alarm.task].report.exited_at is not none { continue }
    match alarm.purpose {
      :start => @spawn(alarm.task, scripts[alarm.task].nice)
      :wake => @wake(alarm.task)
    }
  }
}

// Takes the current task's next step, or ends the task if it has none.
fn Machine.take_step(edit self, id: TaskId) fails EndlessLoop {
  proved require @scheduler.current() == id

  edit process = @processes[id]
  steps = process.steps
  step = steps.get(process.next_step) else {
    @end_task(id, was_killed: false)
    return
  }

  process.next_step += 1
  match step {
    :run(length) => process.begin_work(length)
    :sleep(length, reason) => @sleep(id, length, reason)
    :fork(name, child_steps) => @fork(name, child_steps)
    :repeat => process.repeat()
    :kill(name) => if @find_task(name) is some(target) { @end_task(target, was_killed: true) }
    :stop(name) => if @find_task(name) is some(target) { @stop(target) }
    :resume(name) => if @find_task(name) is some(target) { @resume(target) }
    :renice(name, nice) => if @find_task(name) is some(target) { @renice(target, nice) }
  }
}

// The task that a name in a step means. One that has ended is forgotten, so it's only passed once.
fn Machine.find_task(edit self, name: Str) -> TaskId? {
  edit ids = try @started.get(name)
  while ids.last() is some(id) and not @scheduler.has(id) { _ = ids.pop() }
  ids.last()
}

// Jumps to the next time that anything can change: an alarm, or the end of a step or a slice.
fn Machine.pass_time(edit self) {
  proved require @is_valid() and @has_no_alarm_due() and @scheduler.now < @until
  proved require if @scheduler.current() is some(id) {
    @processes.get(id) is some(process) and process.work_left > 0
  }

  claim @is_valid() and @scheduler.now > old @scheduler.now

  start = @scheduler.now
  task = @scheduler.current()
  var most = @until - start
  if @alarms.peek() is some(alarm) { most = min(most, alarm.at - start) }
  if task is some(id) { most = min(most, @processes[id].work_left) }

  passed = @scheduler.advance(most)
  end = start + passed
  if task is some(id) {
    edit process = @processes[id]
    process.work_left -= passed
    process.report.ran += passed
    process.ready_since = end
  }

  if edit @timeline.last() is some(span) and span.task == task {
    span.end = end
  } else {
    @timeline.push(Span { task, start, end })
  }
}

// Adds the waits that were still going on when the run ended.
fn Machine.into_report(take self) -> Report {
  spec processes = old @processes

  claim result.timeline == old @timeline and result.tasks.size == processes.size
  claim every id, task in result.tasks {
    task.ran == processes[id].report.ran and task.exited_at == processes[id].report.exited_at
  }

  for id in 0..@processes.size { @cut_wait_short(u32(id)) }

  var tasks = List<TaskReport>()
  for process in take @processes { tasks.push(take process.report) }
  Report { timeline: @timeline, tasks }
}

// ---- What happens to a task ----
//
// Each of these tells the scheduler, and keeps the task's books. A refusal would be a bug here.

fn Machine.spawn(edit self, id: TaskId, nice: Nice) {
  proved require @is_unfinished(id)

  @scheduler.spawn(id, nice) catch e { panic("can't start: {e}") }
  @record_start(id)
}

fn Machine.fork(edit self, name: Str, steps: [Step]) {
  from steps

  child = @add_process(name, steps)
  @scheduler.fork(child) catch e { panic("can't fork: {e}") }
  @record_start(child)
}

// Begins a spawned or forked task's first wait, and makes it the one that its name means.
fn Machine.record_start(edit self, id: TaskId) {
  edit process = @processes[id]
  process.ready_since = @scheduler.now
  @started.get_or_insert(process.report.name, []).push(id)
}

// To the scheduler, an exit is the same as a kill of the current task.
fn Machine.end_task(edit self, id: TaskId, was_killed: Bool) {
  @cut_wait_short(id)
  @scheduler.kill(id) catch e { panic("can't end: {e}") }
  @processes[id].report.exited_at = @scheduler.now
  @processes[id].report.was_killed = was_killed
  @unfinished -= 1
}

fn Machine.sleep(edit self, id: TaskId, length: Ticks, reason: Reason) {
  if length > 0 { @processes[id].has_taken_time = true }
  @scheduler.sleep(reason) catch e { panic("can't sleep: {e}") }
  if length <= @until - @scheduler.now {
    @alarms.push(Alarm { at: @scheduler.now + length, task: id, purpose: :wake }, rings_before)
  }
}

// Begins a wait, and a wakeup's delay.
fn Machine.wake(edit self, id: TaskId) {
  _ = @scheduler.wake(id)
  @processes[id].ready_since = @scheduler.now
  @processes[id].report.unfinished_delay = 0
}

fn Machine.stop(edit self, id: TaskId) {
  @cut_wait_short(id)
  _ = @scheduler.stop(id) catch e { panic("can't stop: {e}") }
}

fn Machine.resume(edit self, id: TaskId) {
  was_stopped = @scheduler.resume(id) catch e { panic("can't resume: {e}") }
  if was_stopped { @processes[id].ready_since = @scheduler.now }
}

fn Machine.renice(edit self, id: TaskId, nice: Nice) {
  @scheduler.renice(id, nice) catch e { panic("can't renice: {e}") }
}

// Ends a task's wait, unless it's asleep or stopped and so has none.
fn Machine.cut_wait_short(edit self, id: TaskId) {
  if @scheduler.array_of(id) is not none { @processes[id].end_wait(@scheduler.now) }
}

// ---- The terms of the claims above, which are never compiled ----

// Whether the spans start at 0, and have no gap or overlap. None is empty, or could be joined to
// the next.
pub spec fn is_seamless(timeline: [Span]) -> Bool {
  every at, span in timeline {
    span.start < span.end
      and if at == 0 {
        span.start == 0
      } else {
        span.start == timeline[at - 1].end and span.task != timeline[at - 1].task
      }
  }
}

pub spec fn end_of(timeline: [Span]) -> Int { timeline.last()?.end else 0 }

// How many ticks a timeline gives to a task.
pub spec fn ticks_of(id: Int, timeline: [Span]) -> Int {
  timeline.sum(span => if span.task is some(task) and task == id {
    span.end - span.start
  } else {
    0
  })
}

spec fn Machine.is_valid(self) -> Bool {
  @scheduler.is_valid()
    and is_seamless(@timeline)
    and end_of(@timeline) == @scheduler.now
    and @scheduler.now <= @until
    and (every id: Size {
      ticks_of(id, @timeline) == (@processes.get(id)?.report.ran else 0)
    })
    and is_heap(@alarms.items(), rings_before)
    and (every alarm in @alarms.items() { alarm.at >= @scheduler.now })
    and @unfinished == @processes.count(process => process.report.exited_at is none)
    and every id: TaskId {
      if @scheduler.has(id) { @is_unfinished(id) }
    }
}

spec fn Machine.is_unfinished(self, id: TaskId) -> Bool {
  @processes.get(id) is some(process) and process.report.exited_at is none
}

spec fn Machine.has_no_alarm_due(self) -> Bool {
  every alarm in @alarms.items() { alarm.at > @scheduler.now }
}
