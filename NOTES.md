# Notes

## Open questions about the spec
- **Should a failure early in a `|` inside one stage count?** Today only the shell's exit code does, so
  `stage gzip -dc torn.gz | sort` is saved as a result. /bin/sh may have no pipefail. Running the stages
  in bash with it would catch this, but would need bash, and would fail a stage such as `yes | head`.
- **Should `slow | head | more work` save anything after `head`?** The spec asks that all earlier stages
  finished successfully, and one that was cut short hasn't. So nothing from there on is saved, unless
  the run has `--finish` and a stream before `head` is still being copied when it ends.
- **Should a stage that fails at once cost the streams before it?** It's a departing reader, so they're
  cut short as in a shell. `--finish` saves them, but isn't the default, since it keeps earlier stages
  and their side effects going after a failure.
- **How exact must the choice of streams be?** Size and time are only known at a stream's end, and the
  allowance holds throughout. So on a first run, copies compete by their worth so far, and one may
  displace a good stream and then outgrow the allowance. The next run goes by what that one measured.
  A copy may also displace a good stream and then fail or be cut short, which costs that stream once.
  Giving new copies only spare room would avoid both, but a better stream would always need a second run.
- **Should a run that a script started with `&` ignore Ctrl-C,** as a shell's pipeline would? Today it
  stops at SIGINT or SIGQUIT even if it began with them ignored. Under nohup it does ignore SIGHUP.

## Rules that must always hold
1. **Picking up never changes my result.** A saved stream is reused only if the commands and declared
   inputs of its stage, and of every stage before it, are unchanged. That holds even if a folder on the
   way to an input was swapped and put back.
2. **A failure is never remembered as a result.** A stream is saved only if its stage and every stage
   before it finished successfully.
3. **Part of a stream never passes for all of it,** whether its reader left, the run was interrupted
   or the copy was damaged.
4. **It never takes more disk than I allowed,** not even for a moment in the middle of a run.
5. **The space goes to the streams that save me the most time for their size.**
6. **I don't sit through a stage that I needn't.** A run starts from the latest stream in the store
   that's still valid, and says why.
7. **Saving never breaks my pipeline.** Each stage gets the bytes that a shell's pipe would give it,
   even when there's no room for a copy.
8. **A default store that I can't use never stops or hangs my pipeline.**
9. **Two runs never write to one store at the same time.**

## Other rules
- A stage has succeeded if its shell exits with 0.
- The stages get repipe's environment, apart from the STET_ variables that its runtime withholds.
- The last stage always runs, and writes straight to repipe's standard output. Its inputs aren't read.
- Streams that were saved from another working folder aren't reused.
- A declared folder counts by its names and contents at any depth, following links. Modes and times don't
  count, and nor do the files that repipe keeps in the pipeline's own store. Two links to one folder
  differ from two copies of it. A pipe or a device among the inputs is refused.
- An unset variable differs from an empty one. Only a hash of its value is saved.
- If a declared file changes while its stage runs, even back again, no stream from that stage on is saved.
  The same goes for a link or a folder on the way to it that's swapped, a link's missing target that
  comes and goes, and a file that comes and goes in a store that's among the inputs. Files that are only
  made beside an input, or in the folders above it, don't count.
- A stream keeps its room while it's being read. If it would keep out a later one that's worth more for
  its size and saves over twice as long, the next run gives it up and starts from an earlier stage.
- Once a stream has lost its room in a run that left a later one unfinished, new streams only get spare
  room until they've finished once and been measured. That lasts until a run finishes every stream.
- A damaged stream is removed, and the run starts from an earlier one. If one changes or can't be read
  after the stages have started, they're stopped before they get a wrong byte, and the exit code is 2.
- A copy that the disk refuses is given up, and the pipeline goes on. So it does if an old copy can't be
  removed, and then nothing new is saved.
- A run that does without its store prints no plan and no report on its streams, only the one line that
  says why and any failures. A dry run prints that line too. Declared inputs that are missing or can't
  be read are still refused, apart from any .repipe inside a declared folder.
- The allowance counts the sizes of repipe's own files, and not disk blocks. Other files in the store
  are left alone. A new store is private to its user.
- Runs that share a store take turns. A dry run doesn't wait.
- At SIGTERM, SIGHUP or SIGQUIT the stages get SIGTERM, and SIGKILL 2 s later, and then so do the processes
  that they started, even daemons. At SIGINT they first get 2 s to end by themselves. repipe then ends by
  that signal. A run that finishes leaves such processes alone. If SIGKILL ends repipe, the stages' shells
  are killed, but a command that one of them started may run on and see its input end.
