# Notes

## Rules that must always hold
Each holds within the limits that README.md lists.

1. **Picking up never changes my result.** A saved stream is reused only if the commands and declared
   inputs of its stage, and of every stage before it, are unchanged. That holds even if a folder on the
   way to an input was swapped and put back. A probe's command and output count among those inputs.
2. **A failure is never remembered as a result.** A stream is saved only if its stage and every stage
   before it finished successfully. It's only reused while the present `ok` lines still count each of
   their exit codes as a success, even if it was made from a saved copy.
3. **Part of a stream never passes for all of it,** whether its reader left, the run was interrupted
   or the copy was damaged.
4. **It never takes more disk than I allowed,** not even for a moment in the middle of a run.
5. **A stream that's never kept doesn't keep a good one out, run after run.**
6. **The space goes to the streams that save me the most time for their size.** This yields to rule 5, so
   a stream that hasn't been measured yet, or that the disk has refused twice, may only get spare room.
7. **I don't sit through a stage that I needn't.** A run starts from the latest stream in the store
   that's still valid, hasn't expired and comes before any `--redo` stage, and says why. Listing one more
   `ok` code never makes me sit through a stage that I could have skipped. Both yield to rule 6, so under
   a tight allowance a stream may have to make way for a better one, even one that the new code lets be saved.
8. **Saving never breaks my pipeline or changes its result.** Each stage gets the bytes that a shell's pipe
   would give it, even when there's no room for a copy, or a probe fetches my input.
9. **Two runs never write to one store at the same time.**
10. **A default store that I can't use never stops or hangs my pipeline.** This yields to rule 9, so a run
    waits its turn if the store is held by a run that it wasn't started from.
11. **No stream is picked up once it has expired,** however recently it was saved.
12. **What `--redo` threw away never comes back,** even if that run fails or is killed.
13. **A dry run starts no stage and leaves the store alone.**
14. **A stage that exits with a code that I've listed for it is never reported as failed.**
15. **My own files in a store are left alone.**

## Other rules

### Stages
- The stages get repipe's environment, apart from the STET_ variables that its runtime withholds.
- The last stage writes straight to repipe's standard output. Its inputs aren't read or refused, and an
  `expires` line on it does nothing.
- Nothing is saved from a stage that was cut short, even if it exits with a listed code and so hasn't
  failed, or from any stage after it. `--finish` only lets such stages go on while one of their streams is
  still being copied.
- An `ok` code is written in decimal digits, with no sign. Leading zeros don't matter.

### Inputs
- Streams that were saved from another working folder aren't reused.
- A declared folder counts by its names and contents at any depth, following links, even one that leads
  into a .repipe. Two links to one folder differ from two copies of it. The files that repipe keeps in the
  pipeline's own store don't count.
- An unset variable differs from an empty one. Only a hash of its value is saved.
- An input also counts as changed during its stage if a link's missing target comes and goes, or if a
  file comes and goes in a store that's among the inputs.

### Probes
- Probes run once the run has its turn at the store, and before the declared files are read. Reordering or
  repeating a stage's probes doesn't change the stage.
- As with a stage, a probe that exits with 0 isn't over until its output is closed.
- A stage's probes run again, one at a time, once it and every stage before it have succeeded and their
  output has been read, even if there's no room for a copy. The run waits for them. A skipped stage's
  probes only run once.
- The probes also count as fetching if a name comes or goes in a declared folder, if a link or a folder on
  the way to an input is replaced, or if something else writes to an input before the stages start.

### Stale streams
- An `expires` line judges every stream that was made from its stage as it is now, even one whose later
  stages have been edited since. Other streams are left alone.
- A stream that was made from a copy with no recorded ages has none for the stages behind that copy.
- When a code is taken off a stage's list, a run only removes the streams that it could otherwise start
  from, and listing the code again doesn't bring them back. Those of other versions of the pipeline are
  left until that version runs.
- `--redo` removes nothing if a probe fails or a declared input is refused. A stream that it couldn't
  remove isn't used by that run.

### The store
- A new store is private to its user.
- A stream keeps its room while it's being read. If it would keep out a later one that's worth more for
  its size and saves over twice as long, the next run gives it up and starts from an earlier stage.
- Once a stream has lost its room in a run that didn't keep another one, new streams only get spare room
  until they've been measured, which takes a run in which they succeed and their inputs don't change. That
  lasts until a run keeps every other stream that it makes. If all of a run's streams were results, a stream
  only counts as lost if it would fit beside the better ones that were kept.
- A damaged stream is removed, and the run starts from an earlier one. If one changes or can't be read
  after the stages have started, they're stopped before they get a wrong byte, and the exit code is 2.
- A copy that the disk refuses is given up, and the pipeline goes on. So it does if an old copy can't be
  removed, and then nothing new is saved.
- A run that does without its store prints no plan and no report on its streams, only the one line that
  says why and any failures, such as that `--redo` removed nothing. A dry run prints that line too.
  Declared inputs that are missing or can't be read are still refused.
- A dry run doesn't wait for the store or look at who holds it, so inside a run that does, it still shows
  what's saved. If its reader has left, it ends quietly by SIGPIPE.

### Signals
- At SIGTERM, SIGHUP or SIGQUIT the stages and probes get SIGTERM, and SIGKILL 2 s later, and then so do
  the processes that they started, even daemons. At SIGINT they first get 2 s to end by themselves. repipe
  then ends by that signal. A run that finishes leaves such processes alone.
- While stages or probes are running, SIGINT and SIGQUIT stop a run even if it began with them ignored, as
  when a script starts it with `&`. Under nohup it does ignore SIGHUP.
