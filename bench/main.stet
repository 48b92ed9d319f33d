// Times the scheduler's calls with few tasks and with many, and then some long scripted runs.

import runqueues { Scheduler }
import runqueues/scripted { Script }

const passes = 20_000_000

fn time_calls(name: Str, tasks: Int, pass: fn(edit Scheduler) fails runqueues.Refusal) {
  var scheduler = Scheduler.new(tasks + 1)
  for id in 0..tasks { scheduler.spawn(u32(id), id % 40 - 20) }

  // Printing a sum of the choices keeps the compiler from dropping the work.
  var checksum = 0
  start = Clock.monotonic()
  for _ in 0..passes {
    pass(edit scheduler)
    checksum += scheduler.current() else 0
  }

  nanoseconds = (Clock.monotonic() - start).float_seconds() * 1e9 / F64(passes)
  Console.print("{name}, {tasks} tasks: {nanoseconds.to_fixed(1)} ns (checksum {checksum})")
}

fn time_scripts(tasks: Int, until: Int) {
  scripts = List.filled_by(tasks, id => {
    Script { name: "{id}", nice: id % 40 - 20, steps: [:run(5), :sleep(id % 997, :event), :repeat] }
  })

  start = Clock.monotonic()
  report = scripted.run(scripts, until)
  Console.print("{tasks} scripts: {report.timeline.size} spans in {Clock.monotonic() - start}")
}

fn main() {
  for tasks in [10, 1000, 1_000_000] {
    time_calls("tick", tasks, (edit scheduler) => scheduler.tick())
    time_calls("whole slice", tasks, (edit scheduler) => { _ = scheduler.advance(1000) })
    time_calls("sleep and wake", tasks, (edit scheduler) => {
      id = scheduler.current() else panic("every task can run")
      scheduler.sleep(:event)
      _ = scheduler.wake(id)
    })

    // The stride takes these to tasks all over the table.
    var target = 0
    time_calls("stop, renice and resume", tasks, (edit scheduler) => {
      target = (target + 7919) % tasks
      id = u32(target)
      _ = scheduler.stop(id)
      scheduler.renice(id, if scheduler.nice(id) == 0 { 1 } else { 0 })
      _ = scheduler.resume(id)
    })

    time_calls("kill and spawn", tasks, (edit scheduler) => {
      target = (target + 7919) % tasks
      scheduler.kill(u32(target))
      scheduler.spawn(u32(target))
    })

    var spare = u32(tasks)
    time_calls("fork and exit", tasks, (edit scheduler) => {
      scheduler.fork(spare)
      spare = scheduler.current() else panic("every task can run")
      scheduler.exit()
    })
  }

  for tasks in [10, 1000, 1_000_000] { time_scripts(tasks, until: 50_000_000) }
}
