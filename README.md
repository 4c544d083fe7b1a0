# repipe

Fixing the last step of a long shell pipeline usually means sitting through all the steps before it again.
repipe spares you that. It runs a pipeline on Linux, and saves the streams between its stages as they flow.
After an edit or a failure, the next run starts from the latest saved stream that's still valid.

## Getting started
In this folder, build repipe and put it on your PATH:
```sh
stet release -o out/repipe
export PATH="$PWD/out:$PATH"
```
Then try this in an empty folder. It writes a pipeline to the file `digits`, runs it, edits its last stage
and runs it again.
```sh
seq 3000000 | gzip > numbers.gz
cat > digits <<'END'
allowance 50M
stage gzip -dc numbers.gz
  input numbers.gz
stage rev
stage sort
stage wc -l
END
repipe digits
sed -i 's/wc -l/tail -n 1/' digits
repipe digits
```
The second run only runs `tail`. It explains itself on standard error, with your machine's times:
```text
repipe: stage 1  skip  unchanged                     gzip -dc numbers.gz
repipe: stage 2  skip  saved (21.8 MiB, saves 0.2s)  rev
repipe: stage 3  skip  saved (21.8 MiB, saves 2.3s)  sort
repipe: stage 4  run   the last stage always runs    tail -n 1
9999992
repipe: the store holds 43.7 MiB of 50.0 MiB
```
The saved streams are kept in a folder that's called the *store*, which here is .repipe/digits. You can
delete it between runs.

## The pipeline file
| Line | Meaning |
|-|-|
| `stage COMMAND` | This adds a stage, which /bin/sh runs in the current folder. |
| `input NAME...` | The stage above depends on these files or folders, which are compared by their contents. Quote names as in a shell. Patterns such as `*.csv` aren't expanded, so name the folder. |
| `env NAME...` | The stage above depends on these environment variables. |
| `probe COMMAND` | The stage above depends on what this command prints. A stage may have any number of probes. |
| `expires DURATION` | The output of the stage above may only be reused for this long. Write a whole number and then `s`, `m`, `h` or `d`. A stage may have one such line. |
| `ok CODE...` | The stage above may succeed with these exit codes, from 0 to 125, as well as with 0. A stage may have several such lines, which add up. |
| `allowance SIZE` | The saved streams may take this much space at most. It's 1G unless you say, and K, M and G are powers of 1,024. |
| `# text` | This is a comment. |

**repipe only knows what you declare.** If a stage reads a script, a data file or a variable, list it.
A skipped stage doesn't run at all, so the files that it would write aren't written. The first stage
reads /dev/null, and not repipe's standard input.

Anything named `.repipe` inside a declared folder doesn't count, at any depth, and nor does what it holds.
A path that you declare by name always counts.

**A stage has succeeded if /bin/sh exits with 0 or one of its `ok` codes,** and a shell's exit code is
that of the last command in a `|`. So the output of `stage gzip -dc torn.gz | sort` is saved and reused,
although gzip failed. To avoid that, give each command its own stage:
```text
stage gzip -dc torn.gz
  input torn.gz
stage sort
```
Or, if you have bash, write `stage bash -o pipefail -c 'gzip -dc torn.gz | sort'`.

## Running it
Run `repipe FILE`, with any of these options.

| Option | Meaning |
|-|-|
| `-n`, `--dry-run` | It prints which stages would run and why. It runs the probes once, but starts no stage and leaves the store alone. |
| `--redo N` | It throws away what's saved from stage N on, and runs those stages again. |
| `--finish` | When a stage stops reading, as `head` or a stage with a typo does, the stages before it may finish, so that their streams can be saved. Without this they get SIGPIPE, as in a shell. |
| `--allowance SIZE` | This overrides the file's allowance. `--allowance 0` discards what's saved and runs every stage. |
| `--store FOLDER` | The streams are kept there, and not in .repipe/NAME, where NAME is the pipeline file's name. |
| `-q`, `--quiet` | It leaves out the plan and the report on the streams, and prints only failures and warnings. |

The exit code is that of the last stage that failed, or 0. A stage that SIGPIPE ends after the next
one has stopped reading doesn't count as failed. The code is 2 if repipe itself can't go on, as when a
declared input is missing, a probe fails or a dry run's output can't be written. Ctrl-C stops the stages,
and keeps the streams that were already saved.

## Exit codes that aren't failures
`diff` exits with 1 when its files differ, and `grep` does when nothing matches. To count that as an
answer, list the code:
```text
stage diff old.txt new.txt
  input old.txt new.txt
  ok 1
stage grep '^>'
  ok 1
```
- A stage that exits with a listed code isn't reported, and doesn't set repipe's exit code. Its output
  and the streams after it are saved, compete for room and are picked up as usual.
- Any other code, such as diff's 2, or death by a signal is still a failure. The line doesn't cover
  another stage, or any probe.
- The line isn't part of the command, so adding it, or a code to it, leaves every saved stream usable.
- Each stream carries the codes that its stages exited with, even through a saved copy. If you take one
  of those off its stage's list, the stream isn't picked up, and the run removes it. Taking off a code
  that the stage didn't exit with costs nothing.

## Sources that go stale
A query or a download has no file to declare. There are three ways to say that it must run again, and
they combine freely.
```text
stage psql -Atc 'select * from orders'
  probe psql -Atc 'select max(updated_at), count(*) from orders'
  expires 1d
stage sort
```

**`probe COMMAND`** counts the command and its standard output among the stage's inputs. Only a hash of
the output is saved.
- Probes run like stages, but first, one at a time in the file's order, reading /dev/null. If one fails,
  no stage runs, no stream is removed, and the exit code is 2. The last stage's probes never run.
- Once a stage has succeeded, its probes run again while the streams flow on. If one now fails or prints
  something else, nothing is saved from that stage on, and the exit code is unaffected.
- A probe may fetch a declared file, as `probe cp remote f` does for `input f`. If a file that any stage
  declares was written while the probes first ran, or repipe can't rule that out, their second run waits
  until every stage has ended.

**`expires DURATION`** limits the age of the stage's output, which counts from when the stage started.
Every stream that's made from that output carries its age, even one that a later run made from a saved copy.
- A stream has expired once that age has reached DURATION. That's judged once, when the plan is made, and
  the expired streams are removed before any stage starts.
- Adding, editing or removing the line doesn't change the stage. The present line judges what's saved.
- With `expires 0s`, nothing is copied from that stage on.

**`--redo N`** runs stage N and all after it, from the latest valid stream before N, and their new streams
compete for room as usual. N is from 1 to the number of stages. First it removes every stream in the store
from stage N or later, whichever version of the pipeline made it, so they stay gone even if the run fails
or is killed.

## Inputs that change during a run
If a declared file changes while its stage runs, or a folder or link on the way to it is swapped, nothing
is saved from that stage on, even if it's all put back. A stage may make files beside its input and in the
folders above it. repipe tells the two apart by having Linux report them, through inotify.

Once a stage has ended, its declared files are read again, and nothing is saved from that stage on if their
contents differ, however they were changed. A skipped stage's files are only read once.

## Which streams are kept
Streams are normally all kept while there's room. After that, those from earlier versions of the pipeline
go first, and then those that save the least time for each byte. The time that a stream saves is how long,
by the clock, its reader had to wait for it. The allowance covers unfinished copies too, and the note at the
end of each stream that says how it was made.

A stream's size and time are only known at its end, so a new copy competes by what it's worth so far. It
may displace a good stream and then outgrow its room, fail, be cut short or have an input change. That costs
the good stream once, however often the later stage is edited, until a run keeps every stream that it makes.
Later runs go by what was measured, so a better stream may need a run or two more to get its room.

## The store
Runs that share a store take turns. repipe puts `.repipe.` in the name of every file that it makes, and
leaves your own files in a store alone.

A store is unavailable if repipe can't make, lock or list its folder, refuses a link to it, or finds it
held by a run that this one was started from, at any depth.
- If that's the default store, every stage runs, no probe does, and no stream is read, saved or removed.
  Even with `--quiet`, standard error gets the line `repipe: running without saving: REASON`. A dry run that
  can't list the store shows every stage as run.
- If `--store` named it, no stage runs, and the exit code is 2.

## Limits
These seldom matter in everyday use.

### Changes that go unseen
- A file's mode and times don't count, so a stage is still skipped after `chmod -x` on its declared script.
- A change to a probe's output goes unseen if it's undone between the probe's two runs, so probe something
  that never goes back, if you can.
- Three kinds of change to an input go unseen if they're undone before its second reading. One leaves the
  file's times alone, as a write through a memory map may. Another is a mount that comes and goes. The third
  is an unreported change to a declared file, folder or link, in the same tick of the disk's clock as the
  change before it.

### Inputs
- A pipe, a socket, a device or a link that leads to itself is refused as an input, even inside a declared
  folder.
- Each folder among the inputs of a stage that runs takes one of your inotify watches.
- Linux can't report changes on a network or FUSE disk, for a folder that you may not list, or once inotify
  has run out of watches or lost reports. There, whatever the folders' times can't rule out counts as a swap.
  So a stream is only saved if each folder on the way, or else its parent, has been left alone since 2 s
  before the run. So must the folder where a link's missing target would be. A store that's among the inputs
  then stops the saving, and so does a `.repipe` that comes or goes in a declared folder during the run.

### Probes that fetch
- A run without its store doesn't fetch. It uses the file that's there, and is refused if there's none.
  A probe on the last stage never fetches either, but a dry run does.
- When probes fetch, nothing is saved from the first probed stage on until every stage has ended, so Ctrl-C
  loses those streams.
- A probe still runs beside the later stages, and may change a file under them, if no stage declares that
  file, if writing it left its times alone, or if it wrote nothing the first time. That can happen to
  `rsync` or `cp -u` when the source changes in the middle of a run.
- Nothing stops a dry run, or a run with another store, from fetching a file that this run is reading.

### Streams that are lost or left
- A stream that was too large and has shrunk may need one more run to be saved.
- Under a tight allowance, a stream that has always expired by the next run may still take a good one's room.
- A copy that takes a good stream's room, and that the disk then refuses, gets a second try. After that it
  only gets spare room, until its stage or one of its inputs changes, or you delete the store.
- Time spent paused, as after Ctrl-Z, counts as time saved, so a stream may displace a better one.
- Under an `expires` line, a stream also counts as expired if the clock has gone back to before its stage
  started, or if its age is unknown because repipe saved it before it had `expires`.
- If `--redo` can't remove the old streams, it says so even with `--quiet`, and the run goes on. A later run
  may then pick up what was left.

### The store's folder
- The allowance counts the sizes of repipe's own files, and not disk blocks, so many tiny streams take more.
- A copy that the disk refuses may hold its space until the run ends.
- A link at .repipe/NAME to a folder elsewhere is refused. Name that folder with `--store` instead.
- A store that's open to other users draws a warning, even with `--quiet`.
- repipe takes any file in a store for its own, and may delete it, if its name is 64 hex digits and then
  `.repipe.part`, `.repipe.stream`, `.repipe.missed`, `.repipe.refused` or `.repipe.NUMBER.NUMBER.measured`.
- Older versions named their streams HEX.stream. Such a file is only repipe's if it ends with a note that
  can be read and whose hash is HEX, and it then serves like any other stream. The rest of what they left,
  such as an unfinished copy or a stream whose note is damaged, counts as yours. It stays, outside the
  allowance, until you delete it.

### Runs that share a store
- Pipeline files with the same name share a default store, so `repipe b/p --redo 1` removes a/p's streams.
- Runs that wait for each other, where neither started the other, can wait forever. That happens to
  `repipe a/p | repipe b/p` with more output than the pipe holds, and to two runs at once whose stages each
  run the other's pipeline. The cure is to give each run a `--store` of its own.
- repipe finds the runs that it was started from in /proc. It waits for one that it can't see there, such
  as another user's or one outside its container.

### Signals
- A run that began with SIGINT ignored, as when a script starts it with `&`, loses that signal while it waits
  for its store or reads its inputs. SIGQUIT doesn't stop such a run while it waits, either.
- Ctrl-C ends the whole run, and so it also ends a pager in the last stage.
- If a signal comes between the probes and the stages, while repipe is reading inputs and streams, the
  processes that the probes started aren't stopped.
- If SIGKILL ends repipe, the stages' shells are killed, but a command that one of them started may run on
  and see its input end.

### Speed
- Tens of thousands of saved streams make a run slow. So do thousands of `input` names with many old
  versions in the store, unless the run is `--quiet`.
- A run with probes looks at every declared file beforehand, even the last stage's, which takes time in a
  large folder.
- While a stage's files are being read again, the streams pause and a signal waits.

## What's proved
The proofs are about repipe's own records of the pipeline, the stages and the streams. That the records
match the real world is only tested. That covers reading the pipeline file, the options and the clock,
hashing the inputs and noticing that one has changed, following the processes, passing the right bytes to
each stage and each copy, and writing and reading each stream's note. No proof says that a run succeeds, or
that a stream gets saved.

- **What's picked up belongs to this pipeline.** A run only starts from a stream whose note has this
  working folder and, for its stage and every earlier one, the same command, declared files, variables and
  probes, with the same hashes. A new copy's note is made from those too.
- **It hasn't expired, and it comes before any `--redo` stage.** That's by the present `expires` lines and
  the start times in its note. Carrying those times through a saved copy, and removing stale streams from
  the disk, are only tested.
- **Each exit code in its note is 0, or is listed for its stage now.** A new copy's note gets the codes
  that its stages are recorded with, and listing more codes never makes a stream stale. That the codes
  carry through a saved copy, and that an `ok` line doesn't count as a change to its stage, are only tested.
- **The run starts at the stage just after that stream,** and then starts each of the rest once, in order.
- **It's the latest stream that will do,** out of those that repipe has listed as usable. A later one is
  only passed over if it's reported as unreadable or damaged, or to make room for a stream after it that, when
  last measured, saved more time for its size and over twice as long. That the list has every valid stream
  that fits, that only damaged streams are reported so, and that the room was really needed, are only tested.
- **Only results are kept.** A copy is only kept once its stage and every earlier one have exited with 0
  or a listed code, and their output has been read to its end. It isn't kept if one of their files or probes
  was found to have changed, or while such a probe has yet to answer again. repipe looks for a signal such
  as Ctrl-C before it keeps one. That each probe is asked again is only tested.
- **Once the probes are known to fetch, none runs again beside a stage.** It waits until every stage has
  ended and closed its output. Finding out that they fetch is only tested.
- **Room is made before it's used.** The sizes in repipe's accounts never add up to more than the
  allowance. Before each write to a copy, the accounts have room for its bytes and its note, and no file is
  still waiting to be removed. That the disk matches the accounts is only tested, including the size of a
  note, and that a removed file is really gone.
- **The accounts only turn a stream out if it doesn't fit** beside others that rank at least as high. A
  stream is never valued above one that saves more time for each byte, though the proof allows a tie. The
  sizes and times that it's ranked by are only tested. They may be from an earlier run, and the others
  may be copies that are never kept, so it isn't proved that the best streams end up in the store.
- **No stage starts with a store in use until a lock has been taken,** and a run never does without a store
  that `--store` named. That the lock keeps other runs out of that store, from before it's first read to
  the end, is only tested. So is that a run without a store touches no stream.
- **A stage that exits with a listed code never counts as failed.** When a run finishes, each stage is
  judged by its own list, and there are just as many failure messages as stages that failed. The exit code
  is that of the last stage that failed, and is 0 only if there's none. What the messages say, and that repipe
  prints them and exits with that code, are only tested.
- **A dry run starts no stage,** and no program but probes. It changes no file itself, though a probe may.
  That it foretells the run is only tested.

Two things are checked on every run: a saved stream's checksum, before any stage starts and again before
each block is passed on, and that a copy is as long as its stream, before it's kept.

## What's tested
`stet prove` checks the proofs, and `stet test --scripts` runs all that's below. The tests in src/ use a
simulated disk.
- src/store_model.tests checks the store's files after each of many drawn actions. A stream may only be
  missing if it didn't fit beside better ones, and the latest has to be picked up. Its runs draw `expires`,
  `ok` and `--redo` too, under a clock that may go back.
- src/store.tests adds crashes, disk errors, power cuts, even just after `--redo`, and later streams that
  keep coming to nothing. It also draws files of the user's that are named by hashes.
- That older stores still serve is tested for streams with older names, in src/store.tests, and for those
  from before streams had ages or codes, in src/stream_file.tests.
- src/inputs.tests swaps each name on the way to an input and puts it back, among new files, with and
  without the system's reports and with the disk's clock stopped. Network disks are only simulated. It
  also draws folders that link to each other and stores that come and go in them, and changes files
  without a trace but their contents. src/fetching.tests checks which writes count as a fetch.
- src/relay.tests draws delays of a writer and a reader, and checks the time saved.
- src/main.tests puts obstacles in the store's way.

The scripts in test/ run the built program on real commands, with a real disk and clock.

| Script | What it tries |
|-|-|
| model.sh | It makes 200 random edits to a pipeline, with probes, `expires`, `ok` and `--redo`. After each, it checks which stages ran, the exit code and the dry run against a model, and the output and each new saved stream against the shell. |
| reuse.sh | It checks which stages a rerun skips after an edit, a failure or a reader that left. |
| inputs.sh | It checks what counts as an input, among variables, folders and links. |
| changes.sh | It changes inputs during a run, even through a memory map. |
| probes.sh, expiry.sh, ok.sh, redo.sh, finish.sh | Each tries the line or the option that it's named for. |
| fetching.sh | It fetches a file in several ways, for each stage that might declare it. |
| allowance.sh | It checks which streams get the space, and passes a stream of 5 GiB. |
| damage.sh | It damages saved streams, before a run and during one. |
| store.sh | It puts obstacles and the user's files in the store, and starts one run from another in many ways. |
| turns.sh | It starts several runs on one store at once. |
| pipes.sh, signals.sh | They check that stages behave as in a shell, and interrupt and kill runs. |
| messages.sh | It checks the plan and the report. |
