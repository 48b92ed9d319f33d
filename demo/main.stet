// Someone types while a build, a backup and a long computation share the processor.

import runqueues/scripted { Report, Script, Step, TaskReport }

const duration = 3000
const ticks_per_column = 50

fn workload() -> List<Script> {
  compiler: List<Step> = [:run(250), :sleep(20, :disk), :run(200)]
  [
    Script { name: "editor", steps: [:sleep(180, :event), :run(3), :repeat] },
    Script { name: "backup", steps: [:sleep(40, :disk), :run(5), :repeat] },
    Script { name: "render", nice: 5, steps: [:run(1000), :repeat] },
    Script { name: "make", steps: [:run(20), :fork("cc1", compiler), :fork("cc2", compiler)] },
  ]
}

// Draws a task's row of the timeline: # where it had most of a column, and + where it had some.
fn chart(report: Report, id: Int) -> Text {
  var ran = List.filled(duration / ticks_per_column, 0)
  for span in report.timeline.filter(span => span.task == u32(id)) {
    for tick in span.start..span.end { ran[tick / ticks_per_column] += 1 }
  }

  ran.map(n => if n == 0 { "." } else if n * 2 > ticks_per_column { "#" } else { "+" }).join("")
}

fn summary(task: TaskReport) -> Text {
  text = "ran {task.ran} ticks, longest wait {task.longest_wait}"
  worst = task.wakeup_delays.max() else return text
  "{text}, {task.wakeup_delays.size.with_noun("wakeup", "wakeups")}, worst delay {worst}"
}

fn main() {
  report = scripted.run(workload(), until: duration)
  for id, task in report.tasks { Console.print("{task.name.pad_end(7)}{chart(report, id)}") }
  Console.print("")
  for task in report.tasks { Console.print("{task.name.pad_end(7)}{summary(task)}") }
}
