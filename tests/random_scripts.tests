// Runs random scripts a tick at a time on the plain scheduler, and compares the whole report.

import random
import runqueues { Settings }
import ../scripted { Report, Script, Span, Step, TaskReport }
import ./plain { PlainScheduler }

fn random_steps(edit rng: random.Rng, may_fork: Bool) -> List<Step> {
  var steps = List<Step>()
  for _ in 0..rng.below(5) {
    steps.push(match rng.below(6) {
      0 if may_fork => :fork("child", random_steps(edit rng, rng.chance(0.2)))
      1 => :sleep(rng.below(30), :disk)
      2 | 3 => :sleep(rng.below(30), :event)
      else => :run(rng.below(12))
    })
  }

  if rng.chance(0.4) { steps.extend([Step.run(1), :repeat]) }
  steps
}

data PlainProcess {
  steps: List<Step>,
  next_step: Int = 0,
  work_left: Int = 0,
  wakes_at: Int? = none,
  waited: Int = 0,
  report: TaskReport,
}

fn run_plainly(scripts: [Script], until: Int, settings: Settings) -> Report {
  var scheduler = PlainScheduler { settings }, timeline = List<Span>()
  var processes = scripts.map(script => new_process(script.name, script.steps))
  for now in 0..=until {
    for id in 0..processes.size {
      if scripts.get(id) is some(script) and script.start == now {
        scheduler.spawn(id, script.nice)
      }

      wake_if_due(edit scheduler, edit processes[id], id)
    }

    take_instant_steps(edit scheduler, edit processes)
    if now == until or processes.all(process => process.report.exited_at is not none) { break }

    current = scheduler.current()
    for task in scheduler.tasks {
      edit process = processes[task.id]
      if task.id == current {
        process.work_left -= 1
        process.report.ran += 1
      } else if task.sleep is none {
        process.waited += 1
        process.report.longest_wait = max(process.report.longest_wait, process.waited)
        process.report.unfinished_delay = process.report.unfinished_delay.map(delay => delay + 1)
      }
    }

    _ = scheduler.tick()
    var span = Span { task: current.map(id => u32(id)), start: now, end: now + 1 }
    if timeline.last() is some(last) and last.task == span.task {
      span.start = last.start
      _ = timeline.pop()
    }

    timeline.push(span)
  }

  Report { timeline, tasks: processes.map(process => process.report) }
}

fn new_process(name: Str, steps: [Step]) -> PlainProcess {
  PlainProcess { steps, report: TaskReport { name } }
}

fn wake_if_due(edit scheduler: PlainScheduler, edit process: PlainProcess, id: Int) {
  if process.wakes_at != scheduler.now { return }
  expect scheduler.wake(id)
  process.wakes_at = none
  process.report.unfinished_delay = 0
}

fn take_instant_steps(edit scheduler: PlainScheduler, edit processes: List<PlainProcess>) {
  while scheduler.current() is some(id) {
    edit process = processes[id]
    process.waited = 0
    if process.report.unfinished_delay.take() is some(delay) {
      process.report.wakeup_delays.push(delay)
    }

    if process.work_left > 0 { return }
    step = copy process.steps.get(process.next_step)
    process.next_step += 1
    match step {
      none => {
        process.report.exited_at = scheduler.now
        scheduler.exit()
      }
      some(:run(length)) => process.work_left = length
      some(:repeat) => process.next_step = 0
      some(:sleep(length, reason)) => {
        process.wakes_at = scheduler.now + length
        scheduler.sleep(reason)
        wake_if_due(edit scheduler, edit process, id)
      }
      some(:fork(name, steps)) => {
        scheduler.fork(processes.size)
        processes.push(new_process(name, steps))
      }
    }
  }
}

test "a run agrees with one that's made a tick at a time" (seed: u32) {
  var rng = random.new(seed), scripts = List<Script>()
  for number in 0..rng.below(6) {
    steps = random_steps(edit rng, true)
    scripts.push(Script { name: "{number}", steps, nice: rng.below(9) - 4, start: rng.below(20) })
  }

  until = rng.below(300)
  settings = Settings {
    base_slice: 1 + rng.below(8),
    ticks_per_bonus: 1 + rng.below(8),
    starvation_limit: rng.below(30),
    tasks_per_limit: 1 + rng.below(8),
  }

  report = scripted.run(scripts, until, settings)
  expect report == run_plainly(scripts, until, settings)

  var covered = 0
  for span in report.timeline {
    expect span.start == covered and span.end > span.start
    covered = span.end
  }

  expect covered == until or report.tasks.all(task => task.exited_at is not none)
}
