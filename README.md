# repipe

Runs a shell pipeline on Linux, and saves the streams between its stages as they flow. After an edit
or a failure, the next run starts from the latest saved stream that's still valid.

Build it with `stet release -o out/repipe`, and put out/ on your PATH.

## An example
```sh
seq 3000000 | gzip > numbers.gz
cat > digits <<'END'
allowance 50M
stage gzip -dc numbers.gz
  input numbers.gz
stage rev
stage sort
stage wc -l
END
repipe digits
sed -i 's/wc -l/tail -n 1/' digits
repipe digits
```
The second run only runs `tail`. It explains itself on standard error, with your machine's times:
```text
repipe: stage 1  skip  unchanged                     gzip -dc numbers.gz
repipe: stage 2  skip  saved (21.8 MiB, saves 0.2s)  rev
repipe: stage 3  skip  saved (21.8 MiB, saves 2.3s)  sort
repipe: stage 4  run   the last stage always runs    tail -n 1
9999992
repipe: the store holds 43.7 MiB of 50.0 MiB
```

## The pipeline file
| Line | Meaning |
|-|-|
| `stage COMMAND` | The next stage. /bin/sh runs it in the current folder. |
| `input NAME...` | Files or folders that the stage above depends on, compared by their contents. Quote names as in a shell. Patterns such as `*.csv` aren't expanded, so name the folder. |
| `env NAME...` | Environment variables that the stage above depends on. |
| `allowance SIZE` | The most that the saved streams may take. It's 1G unless you say, and K, M and G are powers of 1,024. |
| `# text` | A comment. |

**repipe only knows what you declare.** If a stage reads a script, a data file or a variable, list it.
A skipped stage doesn't run at all, so the files that it would write aren't written. The first stage
reads /dev/null, and not repipe's standard input.

## Options
| Option | Meaning |
|-|-|
| `-n`, `--dry-run` | Prints which stages would run and why, and changes nothing. |
| `--finish` | When a stage stops reading, as one with a typo does, lets the stages before it finish so that their streams can be saved. Without it they get SIGPIPE, as in a shell. |
| `--allowance SIZE` | Overrides the file's allowance. `--allowance 0` discards what's saved and runs every stage. |
| `--store FOLDER` | Where to keep the streams, in place of .repipe/NAME, where NAME is the pipeline file's. You can delete that folder between runs. |
| `-q`, `--quiet` | Reports only failures. |

The exit code is that of the last stage that failed, or 0. A stage that SIGPIPE ends after the next
one has stopped reading doesn't count as failed. It's 2 if repipe itself can't go on, as when a
declared input is missing. Ctrl-C stops the stages, and keeps the streams that were already finished.

## Which streams are kept
Everything is kept while there's room. After that, streams from earlier versions of the pipeline go
first, and then those that save the least time for each byte. The time that a stream saves is how long
its reader had to wait for it. The allowance covers unfinished copies and the notes on each stream too.

## What's proved
- The stream that's picked to start from was noted with the same folder, commands and input hashes as
  the pipeline has now, for its stage and every earlier one. The search finds the latest such stream.
  Hashing the inputs, and noticing that one changed during a run, are only tested.
- A stream is only handed to the store to keep once its stage and every earlier one are recorded as
  having exited with 0, with their output read to its end. Recording that from real processes and
  pipes is only tested.
- The sizes in the store's accounts never add up to more than the allowance. The accounts only turn a
  stream out if it doesn't fit beside the kept ones that rank at least as high, and a stream is never
  worth more than one that saves more time for each byte. That the files on disk match the accounts,
  and measuring the times, are only tested.
- Working out a dry run starts no program and changes no file.

A saved stream's checksum is checked on every run that uses it. Everything else is only tested: the
store on a simulated disk with crashes, errors and power cuts, and signals, departing readers,
simultaneous runs and random edits with real processes.
