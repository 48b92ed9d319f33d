// Runs random scripts a tick at a time on the plain scheduler, and compares the whole report.

import random
import runqueues { Settings }
import ../scripted { Report, Script, Span, Step, TaskReport }
import ./plain { PlainScheduler }
import ./settings { random_settings }

// These are larger than the ones for random calls, since a script runs for up to 11 ticks at a time
// and sleeps for up to 29, and there can be 8 tasks or more.
const largest_settings = Settings {
  base_slice: 8,
  ticks_per_bonus: 8,
  starvation_limit: 29,
  tasks_per_limit: 8,
}

// There are few names, so that tasks share them.
fn random_name(edit rng: random.Rng) -> Text { "{rng.below(4)}" }

fn random_steps(edit rng: random.Rng, may_fork: Bool) -> List<Step> {
  var steps = List<Step>()
  for _ in 0..rng.below(8) {
    steps.push(match rng.below(10) {
      0 if may_fork => :fork(random_name(edit rng), random_steps(edit rng, rng.chance(0.2)))
      1 => :sleep(rng.below(30), :disk)
      2 | 3 => :sleep(rng.below(30), :event)
      4 if rng.chance(0.5) => :kill(random_name(edit rng))
      5 => :stop(random_name(edit rng))
      6 => :resume(random_name(edit rng))
      7 => :renice(random_name(edit rng), rng.below(9) - 4)
      else => :run(rng.below(12))
    })
  }

  if rng.chance(0.4) { steps.extend([Step.run(1), :repeat]) }
  steps
}

data PlainProcess {
  steps: List<Step>,
  next_step: Int = 0,
  work_left: Int = 0,
  wakes_at: Int? = none,
  // The ticks in a row that it could have run for, and didn't.
  waited: Int = 0,
  // How many tasks started before it.
  rank: Int? = none,
  report: TaskReport,
}

fn run_plainly(scripts: [Script], until: Int, settings: Settings) -> Report {
  var scheduler = PlainScheduler { settings }, timeline = List<Span>()
  var processes = scripts.map(script => new_process(script.name, script.steps))
  for now in 0..=until {
    for id in 0..processes.size {
      if scripts.get(id) is some(script) and script.start == now {
        scheduler.spawn(id, script.nice)
        note_start(edit processes, id)
      }

      wake_if_due(edit scheduler, edit processes[id], id)
    }

    take_instant_steps(edit scheduler, edit processes)
    if now == until or processes.all(process => process.report.exited_at is not none) { break }

    current = scheduler.current()
    for task in scheduler.tasks {
      edit process = processes[task.id]
      if task.id == current {
        process.work_left -= 1
        process.report.ran += 1
        process.waited = 0
      } else if task.can_run() {
        process.waited += 1
        process.report.longest_wait = max(process.report.longest_wait, process.waited)
        process.report.unfinished_delay = process.report.unfinished_delay.map(delay => delay + 1)
      }
    }

    _ = scheduler.tick()
    var span = Span { task: current.map(id => u32(id)), start: now, end: now + 1 }
    if timeline.last() is some(last) and last.task == span.task {
      span.start = last.start
      _ = timeline.pop()
    }

    timeline.push(span)
  }

  Report { timeline, tasks: processes.map(process => process.report) }
}

fn new_process(name: Str, steps: [Step]) -> PlainProcess {
  PlainProcess { steps, report: TaskReport { name } }
}

fn note_start(edit processes: [PlainProcess], id: Int) {
  processes[id].rank = processes.count(process => process.rank is not none)
}

fn named(name: Str, scheduler: PlainScheduler, processes: [PlainProcess]) -> Int? {
  living = scheduler.tasks.filter(task => processes[task.id].report.name == name)
  living.max_by(task => processes[task.id].rank else panic("it has started"))?.id
}

fn wake_if_due(edit scheduler: PlainScheduler, edit process: PlainProcess, id: Int) {
  if process.wakes_at != scheduler.now { return }
  expect scheduler.wake(id)
  process.wakes_at = none
  process.report.unfinished_delay = 0
}

fn take_instant_steps(edit scheduler: PlainScheduler, edit processes: List<PlainProcess>) {
  while scheduler.current() is some(id) {
    edit process = processes[id]
    if process.report.unfinished_delay.take() is some(delay) {
      process.report.wakeup_delays.push(delay)
    }

    if process.work_left > 0 { return }
    step = copy process.steps.get(process.next_step)
    process.next_step += 1
    match step {
      none => {
        process.report.exited_at = scheduler.now
        scheduler.exit()
      }
      some(:run(length)) => process.work_left = length
      some(:repeat) => process.next_step = 0
      some(:sleep(length, reason)) => {
        process.wakes_at = scheduler.now + length
        process.waited = 0
        scheduler.sleep(reason)
        wake_if_due(edit scheduler, edit process, id)
      }
      some(:fork(name, steps)) => {
        scheduler.fork(processes.size)
        processes.push(new_process(name, steps))
        note_start(edit processes, processes.size - 1)
      }
      some(:kill(name)) => if named(name, scheduler, processes) is some(target) {
        scheduler.kill(target)
        processes[target].wakes_at = none
        processes[target].report.exited_at = scheduler.now
        processes[target].report.was_killed = true
      }
      some(:stop(name)) => if named(name, scheduler, processes) is some(target) {
        _ = scheduler.stop(target)
        processes[target].waited = 0
      }
      some(:resume(name)) => if named(name, scheduler, processes) is some(target) {
        _ = scheduler.resume(target)
      }
      some(:renice(name, nice)) => if named(name, scheduler, processes) is some(target) {
        scheduler.renice(target, nice)
      }
    }
  }
}

test "a run agrees with one that's made a tick at a time" (seed: u32) {
  var rng = random.new(seed), scripts = List<Script>()
  for _ in 0..rng.below(6) {
    (name, steps) = (random_name(edit rng), random_steps(edit rng, true))
    scripts.push(Script { name, steps, nice: rng.below(9) - 4, start: rng.below(20) })
  }

  until = rng.below(300)
  settings = random_settings(edit rng, largest_settings)
  report = scripted.run(scripts, until, settings)
  expect report == run_plainly(scripts, until, settings)

  var covered = 0
  for span in report.timeline {
    expect span.start == covered and span.end > span.start
    covered = span.end
  }

  expect covered == until or report.tasks.all(task => task.exited_at is not none)
}

// This needs no model. A task that never sleeps and is never stopped can run from its start to its
// end, so the timeline shows all of its waits.
test "a task that can always run reports its longest gap in the timeline" (seed: u32) {
  var rng = random.new(seed), scripts = List<Script>()
  for _ in 0..8 {
    steps = random_steps(edit rng, false).filter(step => step is not (:sleep(_, _) | :stop(_)))
    scripts.push(Script { name: random_name(edit rng), steps, start: rng.below(20) })
  }

  until = 20 + rng.below(300)
  report = scripted.run(scripts, until, random_settings(edit rng, largest_settings))
  for id, task in report.tasks {
    var gaps = List<Int>(), since = scripts[id].start
    for span in report.timeline.filter(span => span.task == u32(id)) {
      gaps.push(span.start - since)
      since = span.end
    }

    gaps.push((task.exited_at else until) - since)
    expect task.longest_wait == gaps.max()
  }
}
