# Notes

## Open questions about the spec
- Should a stream that the disk has refused twice ever get a good stream's room again? Only a try can show
  that the disk has recovered, and each try costs the good stream, so rules 5 and 16 clash. For now it
  doesn't, until its stage or inputs change or the store is deleted.

## Rules that must always hold
1. **Picking up never changes my result.** A saved stream is reused only if the commands and declared
   inputs of its stage, and of every stage before it, are unchanged. That holds even if a folder on the
   way to an input was swapped and put back. A probe's command and output count among those inputs.
   Nor does saving change my result, even if a probe fetches my input, within README.md's limits.
2. **A failure is never remembered as a result.** A stream is saved only if its stage and every stage
   before it finished successfully. It's only reused while the present `ok` lines still count each of
   their exit codes as a success, even if it was made from a saved copy.
3. **Part of a stream never passes for all of it,** whether its reader left, the run was interrupted
   or the copy was damaged.
4. **It never takes more disk than I allowed,** not even for a moment in the middle of a run.
5. **The space goes to the streams that save me the most time for their size.**
6. **I don't sit through a stage that I needn't.** A run starts from the latest stream in the store
   that's still valid, hasn't expired and comes before any `--redo` stage, and says why.
7. **Saving never breaks my pipeline.** Each stage gets the bytes that a shell's pipe would give it,
   even when there's no room for a copy.
8. **A default store that I can't use never stops or hangs my pipeline.** One that's held by a run that
   this one wasn't started from can still be used, so this run waits its turn.
9. **Two runs never write to one store at the same time.**
10. **No stream is picked up once it has expired,** however recently it was saved.
11. **What `--redo` threw away never comes back,** even if that run fails or is killed.
12. **A dry run starts no stage and leaves the store alone.**
13. **A stage that exits with a code that I've listed for it is never reported as failed.**
14. **Listing one more code never makes me sit through a stage that I could have skipped.**
15. **My own files in a store are left alone,** within the limit that README.md gives.
16. **A stream that's never kept doesn't keep a good one out, run after run.**

## Other rules
- /bin/sh runs a stage, and its exit code alone says whether the stage succeeded.
- An `ok` code is written in decimal digits, with no sign. Leading zeros don't matter.
- A stage that's cut short and exits with a listed code hasn't failed, but its output still isn't saved.
- A stream that a listed code lets be saved competes for room like any other, since rule 5 comes before
  rule 14. So where the allowance is tight, it may cost an earlier stream its place.
- Taking a code off a stage's list costs only the streams that were made after it exited with that code.
  A run removes those that it could otherwise start from, so listing the code again doesn't bring them
  back. Those of other versions of the pipeline are left until that version runs.
- Nothing is saved from a stage that was cut short, or from any after it. That goes for the stages
  before `head`, and before one that fails at once, unless `--finish` lets them end. It only does so
  while one of their streams is still being copied.
- The stages get repipe's environment, apart from the STET_ variables that its runtime withholds.
- The last stage always runs, and writes straight to repipe's standard output. Its inputs aren't read or
  refused. They only count in telling whether the probes fetch.
- Streams that were saved from another working folder aren't reused.
- A declared folder counts by its names and contents at any depth, following links. Modes and times don't
  count, and nor do the files that repipe keeps in the pipeline's own store. Two links to one folder
  differ from two copies of it. A pipe or a device among the inputs is refused.
- Probes run once the run has its turn at the store, and before the declared files are read, so a probe
  may fetch one. Reordering or repeating a stage's probes doesn't change the stage.
- As with a stage, a probe that exits with 0 isn't over until its output is closed.
- A stage's probes run again, one at a time, once it and every stage before it have succeeded and their
  output has been read, even if there's no room for a copy. The run waits for them. A skipped stage's
  probes only run once.
- The probes also count as fetching if a name comes or goes in a declared folder, if a link or a folder on
  the way to an input is replaced, or if something else writes to an input before the stages start.
- An `expires` line judges every stream that was made from its stage as it is now, even one whose later
  stages have been edited since. Other streams are left alone. On the last stage it does nothing.
- A stream that was made from a copy with no recorded ages has none for the stages behind that copy.
- `--redo` removes nothing if a probe fails or a declared input is refused. A stream that it couldn't
  remove isn't used by that run, but a later one may pick it up.
- An unset variable differs from an empty one. Only a hash of its value is saved.
- An input also counts as changed during its stage if a link's missing target comes and goes, or if a
  file comes and goes in a store that's among the inputs.
- A link in a declared folder counts even if it leads into a .repipe.
- Each folder among the inputs of a stage that runs takes one of the user's inotify watches.
- While a stage's files are being read again, the streams pause and a signal waits.
- A stream keeps its room while it's being read. If it would keep out a later one that's worth more for
  its size and saves over twice as long, the next run gives it up and starts from an earlier stage.
- Once a stream has lost its room in a run that didn't keep another one, new streams only get spare room
  until they've been measured, which takes a run in which they succeed and their inputs don't change. That
  lasts until a run keeps every other stream that it makes. If all of a run's streams were results, a stream
  only counts as lost if it would fit beside the better ones that were kept.
- A damaged stream is removed, and the run starts from an earlier one. If one changes or can't be read
  after the stages have started, they're stopped before they get a wrong byte, and the exit code is 2.
- A copy that the disk refuses is given up, and the pipeline goes on. So it does if an old copy can't be
  removed, and then nothing new is saved.
- A run that does without its store prints no plan and no report on its streams, only the one line that
  says why and any failures, such as that `--redo` removed nothing. A dry run prints that line too.
  Declared inputs that are missing or can't be read are still refused.
- The allowance counts the sizes of repipe's own files, and not disk blocks. A new store is private to
  its user.
- A dry run doesn't wait for the store or look at who holds it, so inside a run that does, it still shows
  what's saved. If its reader has left, it ends quietly by SIGPIPE.
- SIGINT and SIGQUIT stop a run even if it began with them ignored, as when a script starts it with `&`.
  Under nohup it does ignore SIGHUP.
- At SIGTERM, SIGHUP or SIGQUIT the stages get SIGTERM, and SIGKILL 2 s later, and then so do the processes
  that they started, even daemons. At SIGINT they first get 2 s to end by themselves. repipe then ends by
  that signal. A run that finishes leaves such processes alone. If SIGKILL ends repipe, the stages' shells
  are killed, but a command that one of them started may run on and see its input end.
- Probes are stopped in the same way, and so is what they started, unless the signal comes while repipe
  is reading inputs and streams, between the probes and the stages.
