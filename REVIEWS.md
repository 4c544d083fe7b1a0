# Reviews

## 2027-01-07, at d1f0efd

### What I tried
All on the built program, as root, on a local ext disk. These behaved as README.md and NOTES.md say:
- Odd `ok` codes and sizes, CRLF, a byte-order mark, `#` in a name, and names, variables and working
  folders that aren't UTF-8.
- Folders with dangling links, links to a parent and 200,000 files, and a probe that fetches an input.
- A store that's removed, or a copy that's overwritten, during a run. A limit on file sizes. A link as
  .repipe or as `--store`. A pipeline file that's a pipe.
- Closed or full standard streams, SIGCHLD ignored or blocked, and what the stages inherit.

I didn't try a terminal, another user or a network disk.

### Bugs, worst first
**1. A change through a memory map goes unseen, and later runs print the wrong result.**
```sh
printf 'stage sleep 1; cat f\n  input f\nstage cat\n' > p; echo old > f
python3 - <<'END'
import mmap, subprocess, time
file = open('f', 'r+b'); m = mmap.mmap(file.fileno(), 0)
m[:] = b'old\n'; time.sleep(3)
run = subprocess.Popen(['repipe', '-q', 'p']); time.sleep(0.5)
m[:] = b'new\n'; run.wait()
END
sleep 3; echo old > f; repipe p
```
- Right: the last run prints `old`. By README.md, nothing is saved if a declared file changes while its
  stage runs. This is neither of its "two things" that go unseen, since the change lasts for seconds.
- Seen: it skips stage 1 and prints `new`, with no warning, although f holds `old` (rule 1). It takes a
  writer that keeps the file mapped, as `numpy.memmap` does, and a file that later gets its old contents back.

**2. A stream that's never saved takes a good one's room on every run, and the store stays empty.**
```text
allowance 1M
stage sleep 1; head -c 600000 /dev/zero
stage cat > work/t; sleep 2; cat work/t; rm work/t
  input work
stage wc -c
```
Run `mkdir work`, and then this four times.
- Right: stage 1's stream is valid and fits, and stage 2's is never kept, so stage 1 should soon be skipped
  (rules 5 and 6). README.md says that a copy that comes to nothing "costs that stream once". If stage 2
  exits with 1 instead, stage 1 is skipped from the third run on.
- Seen: stage 1 runs all four times. Each run ends with "stage 1's output isn't kept: the allowance has no
  room for it", "work changed during the run" and "the store holds 0 B of 1.0 MiB". The same happens if
  stage 2 is `sleep 3; cat` with `probe date +%s`, which stands for a source that's always busy.

**3. A full store of many small streams slows a run from under a second to minutes.**
Fill the default 1G with old streams, as a frequent job with a changing input does. I ran
`stage head -c 20000 /dev/zero`, `env N` and 100 lines of `stage cat` with 520 values of N, which left
51,000 streams. Then change the file to `stage head -c 900000000 /dev/zero` and `stage wc -c`.
- Right: a few seconds. It takes 0.8 s with an empty store.
- Seen: 33 s. With old streams that a script wrote in the same format, it took 1.6 s for 5,000, 9 s for
  20,000, 24 s for 50,000 and 189 s for 200,000. A run with a tiny stream takes 3 s on that last store.

**4. SIGINT is lost before the stages start, if the run began with it ignored.** In a script, with
`stage sleep 2; echo hi` and `stage cat`:
```sh
repipe p & sleep 0.5; repipe p & sleep 0.5; kill -INT $!; wait $!; echo $?
```
- Right: 130. NOTES.md says that SIGINT and SIGQUIT stop a run "even if it began with them ignored, as when
  a script starts it with `&`", and SIGINT does once the stages have started.
- Seen: the second run goes on waiting, runs its last stage and exits with 0. SIGINT is also lost while an
  input of 8 GiB is being read, and every stage then runs. SIGQUIT during the wait prints a stack trace, and
  the run goes on.

**5. A stream of 103 bytes is refused for lack of room in an empty store.** With `allowance 1M`,
`stage cat db`, `expires 1h` and `stage wc -l`:
```sh
seq 500000 > db; repipe p; seq 3 > db; repipe p --redo 1; repipe p
```
- Right: the second run saves the stream, and the third skips stage 1. README.md says that "everything is
  kept while there's room", and that `--redo` saves as usual. No other stream competes here.
- Seen: the second run says "the allowance has no room for it" and "the store holds 0 B of 1.0 MiB". The
  third runs stage 1 again, and only then saves it.

**6. A default store that's a link to another disk is refused.** Make a folder outside the project, and run
`mkdir .repipe; ln -s THAT_FOLDER .repipe/p; repipe p`.
- Right: it's used, as it is when .repipe itself is a link. README.md only calls a store unavailable if it
  can't be made, locked or listed, and the user may do all three.
- Seen: "running without saving: ".repipe/p": access is denied", after advice to edit package.stet. With
  `--store .repipe/p`, the exit code is 2.

### Known gaps that could hurt, for the owner to decide
README.md or NOTES.md gives each of these, and I saw each happen.
- **Adding `ok` can make you sit through a stage,** although the ticket says never. Take bug 2's pipeline,
  with `stage sleep 3; cat; exit 1`, `expires 2s` and no input as stage 2. From the third run on, stage 1 is
  skipped. Add `ok 1`, and from the second run after that, stage 1 runs every time: its room goes to a stream
  that has expired by the next run. Should a listed code ever cost a saved stream its place?
- **A failure inside a stage's own `|` is saved as a result.** `stage gzip -dc torn.gz | sort` gives its
  partial output again on the next run, and gzip's complaint is no longer shown.
- **A source that changes and goes back between a probe's two runs gives a wrong result.** With
  `probe cat db`, later runs print `new` while db holds `old`.
- **Modes don't count.** After `chmod -x` on a declared script, its stage is skipped, where it would fail.
- **Without `--finish`, a typo in the last stage costs the stream before it,** which is SPEC.md's own
  example of use. Nothing is saved after a `head` that cuts its input short either, however slow the rest is.
- **Two pipelines that both declare `input .` never pick up if they're run in turn,** since each counts the
  other's store as an input. The plan only says ". has changed".
- **Pipeline files with the same name share a store.** `repipe b/p --redo 1` removes the streams of a/p, and
  `repipe a/p | repipe b/p` hangs once the output fills the pipe.
- **A `--redo` that can't have the store exits with 0,** after a warning, and the next run gives the old result.
- **The allowance doesn't count disk blocks.** Tiny streams under `--allowance 100K` took 2.5 MiB of disk.
- **After SIGKILL, a later stage may take part of its input for all of it.** `sort -o result` wrote a
  partial file.

## 2027-01-07, a second review, at 929e653

### What I tried
I looked where the review above didn't, on the built program, as root. These behaved as README.md and
NOTES.md say:
- A terminal: `less` as the last stage, prompts on /dev/tty from a stage and a probe, Ctrl-Z and `fg`,
  `stty tostop`, Ctrl-C in a shell's loop and while waiting for the store, and a hangup.
- 1,000 Ctrl-Cs at a stage that answers by exiting with a listed code. None left a stream.
- 100 rounds of three runs at once under SIGKILL at random times, each followed by a check of the result
  and the allowance. A store that's removed while a run waits for it, and a daemon that outlives its run.
- Odd names for the pipeline file and the store, inputs such as `link/../f` and `-`, an input that's changed
  through a hard link, stages that reopen /dev/stdin and /dev/stdout, and millions of small writes.

I didn't try another user, a network disk or a disk that's really full.

### Bugs, worst first
They're numbered on from those above.

**7. A probe that fetches a file does so again while a later stage reads it, and the result is wrong.**
Run `seq 1000000 > remote`, and then this with an empty store:
```text
stage head -n 1 f
  input f
  probe cp remote f
stage cat - f
  input f
stage wc -l
```
- Right: 1000001, as a run that skips stage 1 prints (rules 1 and 7). NOTES.md says that a probe may fetch
  a declared file, `remote` never changes, and both stages declare f. README.md does say that probes run
  again while the streams flow, but not that this makes fetching unsafe.
- Seen: ten runs out of ten with `-q` printed a number from 23697 to 278017, and exited with 0 and no
  warning. It's a race, but this slower fetch makes it certain: use `probe (sleep 1; cat remote) > f`, and
  end with `stage sleep 0.5; cat; wc -l < f` as stage 2. The first run counts 0 lines and the second 1000000.
  Even without `-q`, the first says nothing is amiss.

**8. A file of the user's in a `--store` folder is deleted if its name looks like one of repipe's.**
With `stage echo hi` and `stage cat`:
```sh
mkdir -m 700 cache; echo mine > cache/$(echo x | sha256sum | cut -c1-64).part
repipe p --store cache
```
- Right: the file stays. NOTES.md says that "other files in the store are left alone". It takes a folder
  that's shared with something that names its files by SHA-256, such as a cache of unfinished downloads.
- Seen: it's removed without a word. So is one that ends in `.stream`.

**9. While a later stage is being edited, its oversized output keeps a good stream out on every run.**
```text
allowance 1M
stage sleep 1; head -c 600000 /dev/zero
stage cat > /dev/null; seq 300001
stage wc -l
```
Run it four times, and change the number before each, as someone who's mending stage 2 would.
- Right: stage 1 is soon skipped (rules 5 and 6). Its stream is valid and fits, and stage 2's never does.
  README.md says that a copy that outgrows the allowance "costs that stream once".
- Seen: stage 1 runs every time, and each run ends with "the store holds 0 B of 1.0 MiB". So it does with
  `seq $N`, `env N` and a new N each time. It's only saved once stage 2 is run twice unchanged. Unlike in
  bug 2, stage 2 succeeds and nothing changes during a run.

**10. With many `input` names, each old version in the store makes the plan slower, until it takes minutes.**
```sh
mkdir d; (cd d; seq -f 'f%06g.csv' 20000 | xargs touch)
{ echo 'stage cat d/*'; for f in d/*; do echo "input $f"; done; echo 'stage wc -l'; } > p
for i in $(seq 200); do echo $i >> d/f020000.csv; repipe p -q; done
time repipe p
```
- Right: about a second. The first run takes 0.6 s, and one with `-q` on the final store takes 1.1 s. A list
  like this is the only way to declare some of a folder's files, since patterns aren't expanded.
- Seen: 80 s, for a run that skips stage 1. Each old version adds 0.4 s. Unlike in bug 3, there are just
  201 streams, and the store is a third full.

**11. A copy that the disk refuses keeps its space until the run ends.** With
`stage head -c 5000000 /dev/zero` and `stage cat > /dev/null; sleep 5; ls -l .repipe/p`, run
`(ulimit -f 1000; repipe p -q)`.
- Right: the store is empty by then. NOTES.md says that such a copy "is given up, and the pipeline goes on",
  and a disk that the copy has filled needs that space back for the stages' own files (rule 7).
- Seen: the .part file is still there, at 1,024,000 bytes. I saw this under a limit on file sizes, so I
  haven't seen a stage fail for lack of the space.

**12. `--quiet` isn't quiet if the store is an ordinary folder.** With umask 022, run
`mkdir s; repipe p -q --store s`.
- Right: nothing on standard error, since `-q` "reports only failures" and the run works.
- Seen: every run prints `The folder "s" should be private, but it's open to other users. Run chmod 700 on
  it. (said once an hour)`. It gives the same advice for a shared folder with mode 1777, as /tmp has.

### Known gaps that could hurt, for the owner to decide
README.md or NOTES.md gives or implies each of these, and I saw each happen.
- **A run without its store doesn't fetch.** With `stage cat f`, `input f` and `probe cp remote f`, and a
  file in .repipe's place, the run prints the old f and exits with 0, after only "running without saving".
  If there's no f yet, it exits with 2, although rule 8 says that such a store never stops a pipeline.
- **One odd entry in a declared folder stops the whole pipeline,** and there's no way to leave it out. I saw
  that for a socket, a link to /dev/null and a link to itself, which `ln -s foo d/` makes. The last is
  refused even with `--allowance 0`, as "the path or the operation is invalid".
- **Time under Ctrl-Z counts as time saved.** After a pause of 15 s, a stream that saves 2.5 s was noted as
  saving 17.5 s, and took the room of one that's over twice as good for its size.
- **Ctrl-C in a pager ends the run.** `seq 1000 | less` carries on in a shell, where that key only cancels a
  search. As a last stage, `less` is ended, and the exit code is 130.
