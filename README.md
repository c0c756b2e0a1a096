# inorder

During an outage, you want to read a dozen services' logs as one story. inorder follows many logs on Linux, and prints them as one labeled stream in the order of their timestamps. It picks up files as they appear, keeps stack traces whole, and carries on when logs are rotated.

## Following logs
In this folder, these commands build the program and follow three small logs. The database's clock is two seconds fast, and the web server's log turns up late.

    stet build
    cp tmp/main tmp/inorder && PATH="$PWD/tmp:$PATH"
    cd "$(mktemp -d)" && mkdir logs
    printf '2025-03-04 10:00:01,500 ERROR query failed\n\tat Db.query(Db.java:7)\n' > logs/api.log
    printf '{"time":"2025-03-04T10:00:03Z","msg":"out of memory"}\n' > logs/db.log
    (sleep 4; echo '[04/Mar/2025:10:00:00 +0000] "GET /pay" 502' > logs/web.log) &
    TZ=UTC inorder --offset db.log=-2s 'logs/*.log'

It prints this, and goes on until you press Ctrl-C:

    2025-03-04 10:00:01.000      db.log  | {"time":"2025-03-04T10:00:03Z","msg":"out of memory"}
    2025-03-04 10:00:01.500      api.log | 2025-03-04 10:00:01,500 ERROR query failed
                                 api.log + 	at Db.query(Db.java:7)
    2025-03-04 10:00:00.000 LATE web.log | [04/Mar/2025:10:00:00 +0000] "GET /pay" 502

The first column is the corrected time, in your zone. `|` begins an entry, and `+` continues one. `LATE` means that an entry with a later time had already been printed.

Quote each pattern, or your shell expands it and new files are missed. Patterns may have `*`, `?`, `[a-z]`, `{a,b}` and `**`.

The program reads timestamps in ISO 8601 and its relatives from Java, Python, Go and nginx, in the styles of syslog, access logs, Apache's error log, Redis, Tomcat and glog, and in Unix time from seconds to nanoseconds. It finds them near the start of a line, or in a JSON or logfmt field such as `time`, `ts` or `@timestamp`.

| Option | What it does |
|-|-|
| `--hold 5s` | Sets the longest that an entry waits for a silent file. The default is 2s. |
| `--offset db.log=-2s` | Adds this to a log's times. |
| `--zone db.log=Europe/Berlin` | Sets the zone of timestamps that have no offset. The default is yours. |
| `--format 'db.log=%d.%m.%Y %T%.f'` | Gives a strptime pattern, for a style that isn't built in. |
| `--since 10:00` | Leaves out the entries before this time, and reads rotated files too. |
| `--until 10:10` | Leaves out those from this time on, reads rotated files too, and exits. |
| `--grep SQLTimeout` | Prints only the entries that have this text in some line. |
| `--from-end` | Skips what the files already hold. |
| `--once` | Prints what the files hold now, and exits. |

The name before `=` is a label, a file name or a path, and may have `*` and `?`. `--offset`, `--zone` and `--format` can be repeated, and the last that fits a log wins.

The exit code is 1 if `--once` found no file, couldn't read one or had a pattern that matched nothing. It's 2 for a wrong option, and 3 if output was lost.

## Reading just the outage

    TZ=UTC inorder --since '2025-03-04 10:00' --until '2025-03-04 10:10' 'logs/*.log'

That prints each entry whose corrected time is in this *window*, with its trace, and exits. `--since` alone goes on following. A time may also be a date alone, today's `10:00`, or `15m` for that long before the start.

With a window, each log's rotated files are read too, under its label, even if the log itself is gone. They have names such as api.log.1, api.log.10.gz, api.log-20250304 and api.log.2025-03-04.gz. Nothing is written to disk.

## Finding one request or exception

    TZ=UTC inorder --once --grep req=7f3 --grep Db.query 'logs/*.log'

That prints each entry that has either text in any of its lines, with all of its lines. A text has no special characters, and case matters. With a window, the entry has to be in that too.

## What's proved
The program works in rounds. Each looks at the files, reads their new lines, leaves out what the window or `--grep` rules out, and queues the rest for merging. A log has one queue, and a further one for each file that's merged beside its rotated predecessor. "The limit" is `--hold`.

Each proof covers one of those steps, for what that step is given. That the steps add up to the right output is only tested, and no proof rules out a panic or a loop that never ends.

**Merging** (src/merge.stet and src/follower.stet):
- A queue's lines come out in order, with none dropped or repeated. Without a window or `--grep`, all the lines that are handed to a queue go in.
- An entry keeps its time and its continuation lines. Once it has come out, or has grown for 1 MiB or 10 seconds, further lines come out separately with the same time.
- An entry comes out only once it seems complete. It never overtakes an earlier one that's complete and next in another queue, unless that queue is set aside. A queue stays aside only while an older file of its log has an entry waiting, or another round is due at once.
- An entry is flagged late exactly when one with a later time came out before it.
- While a live log has nothing queued, nothing comes out until some entry reaches the limit. A round never leaves an entry that's next waiting past the limit, unless its queue is set aside or the round asks for another at once. The wait that's worked out between rounds ends by then too.
- `--once` ends with nothing queued, and no bytes counted as unread.

**Reading one file** (src/bookmark.stet, src/tail.stet and src/lines.stet). These proofs assume that the file doesn't change during one look at it. They don't cover gzip files or, with a window, what a log held at the start.
- Each read passes on the next bytes, once and in order, as whole lines. It holds back only an unfinished line, and drops only NULs at a line's start. A read that fails skips nothing.
- The check for truncation passes a file that has only grown. It catches one that has shrunk, or has changed in its first 16 KiB or in the last 1 KiB that was read.
- The check for a copy passes a true copy that has some text, and rejects a file that differs in those samples, as far as it goes. When reading moves to a copy, it goes on from the same byte.

**Entries** (src/dating.stet):
- A line that begins with a tab never begins an entry. Once a log has a timestamp, nor does one that begins with two spaces, unless the log was found to have right-aligned levels.
- Right after such a line, a timestamp that's found to be deeper in its line than the log's own never begins an entry.
- A continuation never changes the log's time or layout, and no time over 26 hours ahead is believed.

**The window and `--grep`** (src/window.stet, src/sieve.stet, src/rotated.stet, src/grep.stet and src/follower.stet):
- An entry with a time is kept exactly when that's in the window, and a continuation exactly when its entry was. An entry with no time is left out exactly when it's said to have been there at the start.
- A window that's accepted isn't empty. A rotated file counts as too old exactly when it's known to have been modified over 48 hours before `--since`.
- An entry matches `--grep` exactly when one of its lines so far has one of the texts. Nothing of it is queued until then. After that, its lines are queued once and in order.

## What's only tested
- **Rotation as a whole is only tested.** That covers when the checks above are run, which file takes over, when a queue is split or set aside, keeping a frame with its own file's entry, and joining a line that truncation cuts. So it isn't proved that no entry is lost, repeated or put out of order across a rotation.
- **A window's history is only tested.** That covers reading the two times, and finding, unpacking, joining, searching and merging rotated files. So it isn't proved that every entry in the window is printed once, or that `--grep` misses none of them.
- **The filters as a whole are only tested.** That covers handing every kept line to its queue, queuing a find as an entry of its own, half lines, and that an entry that's left out neither delays another nor makes it late.
- **Timestamps are only tested.** That covers finding and reading them, how deep they are, and whether a log's levels are right-aligned.
- **Everything between the proved steps is only tested.** That covers finding files, giving each its options, counting unread bytes, telling whether a log is live, waking on time, knowing its own output, `--from-end`, signals, warnings and printing, including the labels and the `LATE` mark.

The tests in src/scenes/ have a file for each subject. They run the program on a simulated machine, with generated writes, rotations and failing calls, and compare generated backlogs with a plain merge. The scripts in test/ try the built program on a real disk, with a dozen concurrent writers and very large inputs. `stet prove --thorough` and `stet test --thorough --scripts` run all of this.

## Limits
These are the limits that you're likeliest to meet. NOTES.md has the rarer ones, and the finer rules.

**Timestamps.** The program has to guess whether a timestamp is a line's own or is only quoted. It goes by how many words of prose come before it, which is its *depth*. It gets these cases wrong:
- If two adjacent lines of a trace each quote a later date as deep, as in `slot 2025-03-05 09:00:00 is taken`, the second becomes an entry.
- A quote that's no deeper than the log's own timestamps becomes an entry. `DETAIL: 2025-03-05 09:00:00 is taken` seems to have a level, and `Conflict: 2025-03-05 09:00:00 is taken` is only as deep as `web 2025-03-04 10:00:00`.
- The first entry in a deeper layout is a `+` line. So are those after it until two are adjacent, which never happens if every one has a trace. A level that's neither in capitals nor a usual one, such as `fail:` among `info:`, makes an entry deeper.
- If a log's levels are right-aligned and its first fills the width, as `CRITICAL` may, the others count as indented until one is padded by a single space. A quoted log line whose level ends in the same column as the log's own becomes an entry.
- `app.proxy - 2025-03-04 10:00:00 got [04/Mar/2025:09:00:00 +0000] "GET /"` is taken for an access log's line, and gets the second time. In some access logs, a user name can mislead the guess.
- A 24-hour log whose message begins with `AM` or `PM`, as in `10:00:00 PM: suspend entry`, can be misread. A format such as `--format 'host.log=%F %T'` avoids that.

**Copies and truncation.** Files are compared only by samples, which are their first 16 KiB and the last 1 KiB that was read.
- A log that's changed elsewhere may not be seen to have changed.
- A file that's named after a log, as worker-2.log is after worker.log, is left out as a copy if its samples agree. At the start, or if it's shorter than what has been read, only the first sample counts. `--once` names both files, unless the copy is one of a window's rotated files.

**Trimmed logs.** Nothing is normally repeated after `tail -n 100 a.log > t`, and then `mv t a.log` or `cat t > a.log`. What was kept is printed again in these cases:
- It's less than 1 KiB, has no timestamps, or all has the last entry's time.
- It has the last 1 KiB that was read more than once, or lacks some of it. That happens if lines were written and read after `tail` ran, or if the program had fallen behind all that was kept.
- The program sees it before it's all there, which can happen when many megabytes are written in place. `mv` avoids that.
- A pattern matches `t`, which is then a log of its own.
- The log had been missing or empty for five minutes.

**Its own output.** The program doesn't follow a matching file that its output goes to, by `>` or through `| tee all.log`. It knows the second kind by its first line, so it repeats itself without end if the file begins any other way. That happens after `tee -a` to a file that isn't empty, after `2>&1 | tee` if a warning comes first, through a filter that drops or changes the first line, or once the file has been emptied under `tee`.

**The window:**
- A rotated file that was last modified over two days before `--since` is skipped unread. So its entries are missed if their corrected times are over two days later than that, as with a large `--offset`.
- The other files are read through before anything is printed, so `--until` alone reads every archive. Each stays open until then, and counts against the hard limit on open files.
- Only gzip is unpacked. A rotated file that has another compression, is damaged or can't be read is named on standard error, and the rest is printed.
- An entry with no time that's there at the start is left out, and its log is named once.

**Time and memory:**
- A backlog holds the other logs up while it's read or searched, however long that takes, even if all of its entries are left out.
- Thousands of files merge slowly, since the cost is entries times files.
- An unfinished line is held in memory however long it grows.
- `--grep` holds a log's latest entry until it has a text or the next begins. That takes as much memory as the entry has bytes, or a few times that if it's printed or there's a window. A log that shows one timestamp and then no more is all one entry.

These figures were measured by hand:

| Job | Time | Memory |
|-|-|-|
| Merging a dozen files, with 1 GB and 8 million entries | 5 s | 35 MB |
| Searching those for a rare text | 2.5 s | 13 MB |
| Searching a single entry of 300 MB | | 300 MB to 1.2 GB |
| Finding ten minutes among 2.8 million lines | under 1 s | 13 MB |
| Printing a year of a dozen logs, in 4,400 gzip files with 7 million lines | 10 s | 46 MB |
