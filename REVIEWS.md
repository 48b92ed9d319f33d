# Reviews

## 2027-01-09, of 34900e1
One small bug, in a scripted run's report. None was found in the `Scheduler`.

Settings are the defaults. A computation is `[:run(1000), :repeat]`, an editor is
`[:sleep(150, :event), :run(3), :repeat]`, and a player is `[:run(15), :sleep(18, :event), :repeat]`.

### What was tried
All of it ran in an optimized build of a caller that added the package as README.md says.
- 900,000 random calls and 10,000 random sets of scripts, against a separate model that goes a tick at a
  time. They had ties, shared names, reused and bad ids, slices of one tick and limits of 0. Every answer
  agreed, though the model ended a reported wait as the program does, so it couldn't see the bug below.
- README.md's two examples, its chart, and a caller's own `claim never panics`. All work.
- A million scripts, steps, forks or kills of one name, each in under a second. Forks nested 10,000 deep,
  and the largest settings, times and ids.
- A player at 325 start times, beside 1 to 255 computations. Players, editors and shells beside each other,
  disk jobs, late loads and a fork bomb.

### Bugs
**1. `longest_wait` is too short for a task that takes a step and loses the processor without a tick.**
It changes no timeline or wakeup delay.
- **Input:** `scripted.run` until 2000, with 8 computations, then a task "job" with the steps
  `[:renice("job", 10), :run(1)]`, as the `nice` command would have, then 8 more computations.
- **Right answer:** the job's `longest_wait` is 1600. It can run from 0, and its first tick is at 1600, all
  in one round. NOTES.md says of what ends a wait, "A renice doesn't, and nor does being chosen without a
  tick", and README.md says that a reniced task's "wait goes on".
- **The program** reports 800. If a shell at nice -20 starts at 800 and does that renice instead, the
  timeline is identical, and it reports 1600.
- If the owner means a step to end a reported wait, then it's those two sentences that are wrong.

### For the owner to decide
Each of these follows the documented rules, but could hurt a user.
1. **Two players freeze for over a second, every six seconds.** Start them at 10,050 and 10,060 beside 16
   computations, until 60,000. Each freezes 8 times, for 874 to 1168 ticks, and gets about 18,600 ticks
   where one alone gets 22,710. Add an editor, and it waits up to 656 ticks beside 64 computations and
   16,920 beside 255, in a run until 300,000. This bears on NOTES.md's open question, about wakeups in a
   starving round.
2. **One player freezes beside jobs that pause for the disk.** Start it at 10,050 beside 16 of
   `[:run(250), :sleep(20, :disk), :repeat]`, until 60,000. It freezes 3 times, for 844 ticks each.
3. **A load that arrives in the middle of a round holds up typing,** as README.md warns. Start an editor
   and one computation at 0, and 100 more at 5010. The editor waits 4200 ticks, or 19,700 with 255 more.
4. **A task that starts with the load may wait out the first round.** An editor that's listed after 255
   computations waits 25,500 ticks for its first step, where the test lists it first. A player that's
   listed before 16 computations plays one frame, and then freezes for 1582 ticks.
5. **A player that runs more than it sleeps gets less than a computation does.** Start one that runs 20 and
   sleeps 13 at 10,050, beside 16 computations, until 60,000. It's soon down to a frame a round, and gets
   1640 ticks where each computation gets at least 3600. One that runs 16 and sleeps 17 gets 24,224.
6. **`advance(Int.max_value())` runs to the end of a slice, but panics if the processor is idle** and the
   clock is past 0. That's the documented overflow, but a kernel with no timer due could easily pass it.

## 2027-01-09, of 4bd5f64
A second review of the same code, which looked where the first didn't. One new bug: a project that adds
the package can't check its proofs. No new wrong answer was found. The bug above is still there.

The settings, computations and editor are as above. The editor is listed first, and a run lasts until
60,000 unless it says otherwise.

### What was tried
- 5000 random sets of up to 24 scripts, in a caller's plain, development, small, release and JavaScript
  builds. All five gave the same reports.
- Checks that need no model, on those sets. An earlier `until` gives the start of the same report. Moving
  every start to near the end of the clock only moves the times. Splitting a `run` in two, or adding steps
  that do nothing, changes nothing. In 3000 more sets, the delays and waits fit the gaps in the timeline.
- 200,000 forks of a child with 200,000 steps, and other runs of that size. Each took under a second
  natively, even in a development build, and about two at most in JavaScript.
- A caller's own tests, with a copied `Scheduler` of 100,000 tasks, and with empty and look-alike names.
  A caller's release with `must only panic explicitly`, a C library around the package, and `stet prove deps`.
- Typing beside forked builds, worker pools, a forking server, other nice values and other settings.

### Bugs
**1. `stet prove deps` fails in a project that adds the package.** The caller's own builds, proofs and
releases still work, and nothing suggests that the claim is false.
- **Input:** `stet new app tool`, and in it `stet add PATH hobby/runqueues` as README.md says, and then
  `stet prove deps`.
- **Right answer:** it passes. README.md says that the rules are proved, and this is how a user checks
  that. `stet add` names the command, and Stet's manual says to have CI run it.
- **What happened:** after about a minute, "hobby/runqueues's claims can't all be proved here", with
  "runqueues.stet:553: not proved", and `prove: FAILED`. It did that in two new projects, once with `--fresh`.
- A clone of the package proves, but not once proofs/ is deleted, even with `--thorough`. `stet add`
  doesn't copy that folder.

### For the owner to decide
Each of these follows the documented rules, but could hurt a user.
1. **A forking server that's 10% overloaded stops typing for minutes.** Run an editor beside just
   `[:sleep(10, :event), :fork("request", [:run(11)]), :repeat]`, until 300,000. The editor freezes in the
   middle of a keystroke from 12,063 to 64,671, and again from 69,876 to the end. The requests inherit
   the server's bonus, and their backlog raises each round's limit. With `:run(10)`, the editor's longest
   wait by 60,000 is 944, but 4 computations added beside them each wait over 19,000.
2. **Computations that have just slept hold up typing for a slice each.** Beside 16 workers that are each
   `[:sleep(5000, :event), :run(1000), :repeat]`, the editor waits up to 1554 ticks, or 6354 beside 64.
   Beside only 4 of `[:run(200), :sleep(300, :event), :repeat]`, 49 of its 281 keystrokes wait over 100
   ticks, and up to 344.
3. **So do computations that a shell forks as it wakes.** If a shell sleeps 5000 and forks 16 of them, the
   editor waits 900 ticks, or 5700 for 64. If the shell runs for one tick first, the editor never waits.
4. **The eighth command of a pipeline waits out the round.** Beside 16 computations until 100,000, a shell
   repeatedly sleeps 1000 and forks 8 commands of `[:run(2)]`. The eighth waits up to 1628 ticks, since the
   shell has one tick left to share. With 7 commands, none waits more than 12.
5. **A kernel with no C library can't link the package.** `stet build --lib c --freestanding` refuses a
   library that calls `Scheduler.new(64)`, because "it allocates". README.md says that `new` allocates, but
   not that this rules out Stet's build for firmware. An ordinary C library builds.
