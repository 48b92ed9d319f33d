// The first half gives the rules of a run and its report. The second measures workloads, so its
// numbers record how the scheduler treats them today.

// ---- Helpers ----

// A computation that never ends.
fn hog(name: Str, nice: Nice = 0) -> Script { Script { name, nice, steps: [:run(1000), :repeat] } }

// An editor whose user pauses between keys.
fn typist(pause: Ticks = 150) -> Script {
  Script { name: "editor", steps: [:sleep(pause, :event), :run(3), :repeat] }
}

// A video player, which sleeps between frames.
const player = Script { name: "player", steps: [:run(15), :sleep(18, :event), :repeat] }

// A server that forks a request after each pause.
fn server(pause: Ticks, request: Ticks) -> Script {
  steps: List<Step> = [:sleep(pause, :event), :fork("request", [:run(request)]), :repeat]
  Script { name: "server", steps }
}

// A task that's more urgent than the others, and starts after they have.
fn shell(steps: [Step]) -> Script { Script { name: "shell", nice: -20, start: 5, steps } }

// Writes a timeline as "a:3 idle:2", with each span's length.
fn outline(report: Report) -> Text {
  report.timeline
    .map(span => {
      name = if span.task is some(id) { report.tasks[id].name[..] } else { "idle" }
      "{name}:{span.end - span.start}"
    })
    .join(" ")
}

// Runs a shell beside some computations, and returns each of its commands' longest wait.
fn waits_of_commands(length: Ticks, hogs: Size) -> List<Ticks> {
  steps: List<Step> = [:sleep(1000, :event), :fork("command", [:run(length)]), :repeat]
  report = run([Script { name: "shell", steps }] + List.filled(hogs, hog("hog")), until: 100_000)
  report.tasks[1 + hogs..].map(command => command.longest_wait)
}

// ---- Rules: the timeline ----

test "no scripts make an empty report" {
  expect run([], until: 100) == Report { timeline: [], tasks: [] }
}

test "the timeline has idle time, joins a task's slices, and ends at the last exit" {
  script = Script { name: "a", start: 5, steps: [:run(250), :sleep(7, :disk), :run(1)] }
  report = run([script], until: 1000)
  expect outline(report) == "idle:5 a:250 idle:7 a:1"
  expect report.tasks == [TaskReport { name: "a", ran: 251, wakeup_delays: [0], exited_at: 263 }]
}

test "a child follows its own steps, on half of its parent's slice" {
  make = Script { name: "make", steps: [:run(20), :fork("cc", [:run(70)]), :run(50)] }
  report = run([make], until: 1000)
  expect outline(report) == "make:60 cc:40 make:10 cc:30"
  expect report.tasks.map(task => task.exited_at) == [110, 140]
}

test "a task whose slice ends with its work takes its next step in its next turn" {
  report = run([Script { name: "a", steps: [:run(100)] }, hog("b")], until: 300)
  expect report.tasks[0].exited_at == 200
}

test "tasks that start and wake in the same tick do so in the order of their ids" {
  scripts = [
    Script { name: "a", start: 50, steps: [:run(5)] },
    Script { name: "b", steps: [:sleep(50, :event), :run(5)] },
    Script { name: "c", start: 50, steps: [:run(5)] },
  ]

  report = run(scripts, until: 100)
  expect outline(report) == "idle:50 a:5 b:5 c:5"
  expect report.tasks[1].wakeup_delays == [5] and report.tasks[2].longest_wait == 10
}

test "steps that take no time are still taken as the run ends, and every script is reported" {
  scripts = [
    Script { name: "a", steps: [:run(10), :fork("b", [:run(1)])] },
    Script { name: "late", start: 11, steps: [:run(1)] },
  ]

  (late, child) = (TaskReport { name: "late" }, TaskReport { name: "b" })
  expect run(scripts, until: 10) == Report {
    timeline: [Span { task: 0, start: 0, end: 10 }],
    tasks: [TaskReport { name: "a", ran: 10, exited_at: 10 }, late, child],
  }

  expect run(scripts, until: 9).tasks == [TaskReport { name: "a", ran: 9 }, late]
}

test "the longest times don't overflow" {
  longest = Int.max_value()
  sleeper = Script { name: "a", steps: [:run(1), :sleep(longest, :event)] }
  late = Script { name: "b", start: longest - 1, steps: [:run(longest)] }
  expect outline(run([sleeper, late], until: longest)) == "a:1 idle:{longest - 2} b:1"
}

// ---- Rules: wakeup delays and longest waits ----

test "a wakeup's delay lasts until the task has the processor" {
  reader = Script { name: "reader", steps: [:sleep(30, :disk), :run(1), :sleep(10, :disk)] }
  report = run([reader, hog("hog")], until: 150)
  expect outline(report) == "hog:100 reader:1 hog:49"
  expect report.tasks[0].wakeup_delays == [70, 0] and report.tasks[0].longest_wait == 70
}

test "a wait that the end of the run cuts short is still reported" {
  reader = Script { name: "reader", steps: [:sleep(30, :disk), :run(1)] }
  report = run([reader, hog("first"), hog("second")], until: 80)
  expect report.tasks[0] == TaskReport { name: "reader", unfinished_delay: 50, longest_wait: 50 }
  expect report.tasks[2] == TaskReport { name: "second", longest_wait: 80 }
}

test "a step that takes no tick doesn't end a wait, unless it's a sleep" {
  (step, wait, delays): (Step, Ticks, List<Ticks>) =
    each((:renice("job", 10), 1600, []), (:sleep(10, :event), 800, [790]))

  hogs = List.filled(8, hog("hog"))
  job = run(hogs + [Script { name: "job", steps: [step, :run(1)] }] + hogs, until: 2000).tasks[8]
  expect job.exited_at == 1601 and job.longest_wait == wait and job.wakeup_delays == delays
}

test "even a sleep of 0 ends a wait, and has a wakeup delay" {
  hogs = List.filled(8, hog("hog"))
  scripts = hogs + [Script { name: "job", steps: [:sleep(0, :event), :run(1)] }] + hogs
  job = run(scripts, until: 2000).tasks[8]
  expect job.exited_at == 1601 and job.longest_wait == 800 and job.wakeup_delays == [800]
}

test "being chosen without a tick ends a wakeup's delay, but not the wait" {
  job = Script { name: "job", steps: [:sleep(10, :event), :renice("job", 10), :run(1)] }
  task = run([job, hog("a"), Script { ..hog("b"), start: 20 }], until: 2000).tasks[0]
  expect task.exited_at == 201 and task.wakeup_delays == [90] and task.longest_wait == 190
}

test "the same sleeps wait longer if they're for the disk" {
  reason = each(Reason.all)
  sleeper = Script { name: "sleeper", steps: [:sleep(900, reason), :run(1)] }
  rival = Script { ..hog("rival", nice: -3), start: 890 }
  report = run([sleeper, rival], until: 2000)
  expect report.tasks[0].wakeup_delays == if reason is :disk { [105] } else { [0] }
}

// The random scripts' runs are a few hundred ticks long, so their delays are all short.
test "every wakeup of a long run is reported, with the delay that the timeline shows" {
  reader = Script { name: "reader", nice: 19, steps: [:sleep(50, :disk), :run(1), :repeat] }
  hogs = List.filled_by(40, number => hog("hog {number}", nice: -20))
  until = 2_000_000
  report = run([reader] + hogs, until)

  // The reader first has the processor after one slice of each hog. It then sleeps as each of its
  // spans ends, except that it waits for its next turn if its slice of 5 ticks ends there too.
  var delays = List<Int>(), slept_at = 40 * 200
  for number, span in report.timeline.filter(span => span.task == 0) {
    delays.push(span.start - slept_at - 50)
    slept_at = span.end + if number % 5 == 4 { 40 * 200 } else { 0 }
  }

  // That's five wakeups in every six rounds, each with a wait of most of a round.
  expect delays.size == 207 and delays.all(delay => delay == 40 * 200 - 50)
  expect report.tasks[0].wakeup_delays == delays
}

// ---- Rules: job control and names ----

test "a shell stops, resumes and kills an editor" {
  steps: List<Step> = [
    :sleep(90, :event),
    :run(20),
    :stop("editor"),
    :sleep(500, :event),
    :resume("editor"),
    :run(5),
    :sleep(50, :event),
    :kill("editor"),
  ]

  report = run([typist(pause: 100), Script { ..shell(steps), start: 0 }], until: 5000)
  expect outline(report) == "idle:90 shell:20 idle:500 shell:5 editor:3 idle:47"
  expect report.tasks[0] == TaskReport {
    name: "editor",
    ran: 3,
    wakeup_delays: [15],
    longest_wait: 10,
    exited_at: 665,
    was_killed: true,
  }

  expect report.tasks[1].exited_at == 665 and not report.tasks[1].was_killed
}

test "a woken task that's killed or left stopped has an unfinished delay, without the stopped time" {
  reader = Script { name: "reader", steps: [:sleep(10, :disk), :run(1)] }
  (steps, delay, exited_at): (List<Step>, Ticks, Ticks?) = each(
    ([:run(20), :kill("reader")], 15, 25),
    ([:run(20), :stop("reader"), :run(20), :stop("reader"), :kill("reader")], 15, 45),
    ([:run(20), :stop("reader")], 15, none),
    ([:stop("reader"), :run(20)], 0, none),
  )

  report = run([reader, shell(steps)], until: 100)
  expect report.tasks[0] == TaskReport {
    name: "reader",
    unfinished_delay: delay,
    longest_wait: delay,
    exited_at,
    was_killed: exited_at is not none,
  }

  expect report.timeline.last()?.end == (exited_at else 100)
}

test "a task that's killed in its sleep never wakes" {
  sleeper = Script { name: "a", steps: [:sleep(10, :event), :run(1)] }
  report = run([sleeper, shell([:kill("a"), :sleep(20, :event)])], until: 100)
  expect outline(report) == "idle:25"
  expect report.tasks[0] == TaskReport { name: "a", exited_at: 5, was_killed: true }
}

test "a name means the task that started last, of those that have started and not ended" {
  jobs = [3, 1, 3, 50].map(start => Script { name: "job", start, steps: [:sleep(100, :event)] })
  steps: List<Step> = [:fork("job", []), :kill("job"), :run(1), :repeat]
  expect run([shell(steps)] + jobs[..], until: 9).tasks[1..5].all(task => not task.was_killed)
  report = run([shell([:kill("job"), :run(1), :repeat])] + jobs[..], until: 60)
  expect report.tasks.map(task => task.exited_at) == [none, 6, 7, 5, 50]
}

test "a task can name itself, and a name that nobody has does nothing" {
  steps: List<Step> = [:kill("nobody"), :renice("a", 19), :run(2), :stop("a"), :kill("a"), :run(9)]
  other = Script { name: "b", steps: [:run(3), :sleep(10, :event), :resume("a")] }
  report = run([Script { name: "a", steps }, other], until: 100)
  expect outline(report) == "b:3 a:2 idle:8"
  expect report.tasks[0].exited_at == 13 and report.tasks[0].was_killed
}

test "finding a name doesn't walk the tasks that have ended" {
  set_time_limit(120s)
  steps: List<Step> = [
    :fork("job", [:run(9)]),
    :kill("job"),
    :stop("job"),
    :sleep(1, :event),
    :repeat,
  ]
  report = run([Script { name: "shell", steps }], until: 300_000)
  expect report.tasks.count(task => task.was_killed) == 300_001
}

// ---- Rules: endless loops ----

test "a loop that takes no time is refused" {
  step = each(Step.run(0), :sleep(0, :event), :fork("child", [:run(1)]), :resume("spinner"))
  spinner = Script { name: "spinner", steps: [step, :repeat, :run(1)] }
  expect run([spinner], until: 10) fails EndlessLoop { name: "spinner" }
}

test "a script that only stops itself is an endless loop, even if time passes meanwhile" {
  spinner = Script { name: "spinner", steps: [:stop("spinner"), :repeat] }
  expect run([spinner, shell([:resume("spinner")])], until: 10) fails EndlessLoop {
    name: "spinner",
  }
}

test "a loop is allowed if it takes a tick, running or asleep" {
  step = each(Step.run(1), :sleep(1, :event), :sleep(1, :disk))
  report = run([Script { name: "a", steps: [step, :repeat] }], until: 10)
  expect outline(report) == if step is :run(_) { "a:10" } else { "idle:10" }
  expect report.tasks[0].wakeup_delays.size == if step is :run(_) { 0 } else { 10 }
}

test "a refusal names the task that loops, even if it's a child" {
  parent = Script { name: "parent", steps: [:run(1), :fork("child", [:repeat])] }
  expect run([parent], until: 10) fails EndlessLoop { name: "child" }
  expect EndlessLoop { name: "child" }.text()
    == "child repeats without running or sleeping for a tick"
}

// ---- Workloads: typing ----

test "typing is answered at once while computations run" {
  report = run([typist(pause: 120), hog("a"), hog("b"), hog("c"), hog("d")], until: 123_000)
  expect report.tasks[0].wakeup_delays == List.filled(1000, 0)
  expect report.tasks[0].longest_wait == 0
}

test "typing never stops beside 32 computations" {
  report = run([typist()] + List.filled(32, hog("hog")), until: 60_000)
  expect (report.tasks[0].ran, report.tasks[0].longest_wait) == (1176, 0)
}

test "typing never stops beside up to 255 computations that start with it" (hogs: u8) {
  report = run([typist()] + List.filled(hogs, hog("hog")), until: 60_000)
  expect report.tasks[0].longest_wait == 0
}

test "typing isn't held up after a busy second in which nobody waited" {
  // The editor's slice ends in the middle of this keystroke, 12 ticks after the hogs have started.
  editor = Script { ..typist(), steps: [:run(98), :sleep(2902, :event), :run(3)] }
  jobs = List.filled_by(99, at => Script { name: "job", start: 2000 + 10 * at, steps: [:run(10)] })
  hogs = List.filled(5, Script { ..hog("hog"), start: 2990 })
  report = run([editor] + jobs + hogs, until: 4000)
  expect report.tasks[0].longest_wait == 0 and report.tasks[0].exited_at == 3003
}

test "typing never stops beside an overloaded server that forks every 10 ticks" {
  editor = run([typist(), server(pause: 10, request: 11)], until: 300_000).tasks[0]
  expect (editor.ran, editor.longest_wait) == (5880, 0)
}

type Pause = Int where 1 <= it <= 30
type PercentOfPause = Int where 0 <= it <= 150

test "typing never stops beside a server that forks often, and is up to half overloaded" (
  pause: Pause,
  load: PercentOfPause,
) {
  editor = run([typist(), server(pause, request: pause * load / 100)], until: 60_000).tasks[0]
  expect (editor.ran, editor.longest_wait) == (1176, 0)
}

test "typing hardly waits when a shell wakes and forks 16 computations" {
  steps = [Step.sleep(5000, :event)] + List.filled(16, Step.fork("hog", hog("hog").steps))
  editor = run([typist(), Script { name: "shell", steps }], until: 60_000).tasks[0]
  expect (editor.ran, editor.longest_wait) == (1176, 4)
}

// ---- Workloads: shells and video ----

test "a shell's commands all run at once beside 8 computations" {
  expect waits_of_commands(length: 5, hogs: 8) == List.filled(100, 0)
}

test "a shell that forks five commands at a time keeps enough bonus to run them soon" {
  forks = List.filled(5, Step.fork("command", [:run(30)]))
  steps = [Step.sleep(1000, :event)] + forks + [Step.repeat]
  scripts = [typist(), Script { name: "shell", steps }] + List.filled(16, hog("hog"))
  report = run(scripts, until: 100_000)
  expect report.tasks[scripts.size..].map(command => command.longest_wait).max() == 76
  expect report.tasks[0].longest_wait == 11
}

test "a video player never freezes beside 16 computations" {
  scripts = [Script { ..player, start: 10_050 }] + List.filled(16, hog("hog"))
  task = run(scripts, until: 60_000).tasks[0]
  expect (task.ran, task.longest_wait) == (22_710, 0)
  expect task.wakeup_delays == List.filled(1513, 0) and task.unfinished_delay is none
}

// Three players always leave one to run, and each sleeps for longer than it runs.
test "tasks that sleep in turn can't keep a computation out" {
  report = run([hog("hog")] + List.filled(3, player), until: 60_000)

  // It waits out the limit, and then at most a slice of each player.
  expect 1000 < report.tasks[0].longest_wait <= 1000 + 3 * 100
}

// ---- Workloads: what README.md warns of ----

test "a server that forks less often, or is far more overloaded, can still freeze typing" {
  (pause, request, wait) = each((100, 110, 43_705), (10, 100, 149_210))
  expect run([typist(), server(pause, request)], until: 300_000).tasks[0].longest_wait == wait
}

test "two video players beside 16 computations can each freeze for over a second" {
  players = [Script { ..player, start: 10_050 }, Script { ..player, start: 10_060 }]
  report = run(players + List.filled(16, hog("hog")), until: 60_000)
  expect report.tasks[..2].map(task => task.longest_wait) == [1168, 1168]
}

test "computations that have just slept long can hold up typing for a slice each" {
  worker = Script { name: "worker", steps: [:sleep(5000, :event), :run(1000), :repeat] }
  expect run([typist()] + List.filled(16, worker), until: 60_000).tasks[0].longest_wait == 1554
}

test "stop and resume make a poor throttle, and renice a good one" {
  // Each round begins while the job is stopped, so it never has a second slice.
  throttle: List<Step> = [:sleep(65, :event), :stop("job"), :sleep(30, :event), :resume("job")]
  (steps, ran): (List<Step>, Ticks) =
    each((throttle + [:sleep(5, :event), :repeat], 100), ([:renice("job", 10)], 20_000))

  report = run([hog("job"), hog("rival"), shell(steps)], until: 60_000)
  expect report.tasks[0].ran == ran
}
