# inorder

Follows many logs on Linux, and prints them as one labeled stream in the order of their timestamps. It picks up files as they appear, keeps stack traces whole, and carries on when logs are rotated.

## Running it
`stet build` writes the program to tmp/main. Put that on your PATH as `inorder`, and try this, where the database's clock is two seconds fast:

    mkdir logs
    printf '2025-03-04 10:00:01,500 ERROR query failed\n\tat Db.query(Db.java:7)\n' > logs/api.log
    printf '{"time":"2025-03-04T10:00:03Z","msg":"out of memory"}\n' > logs/db.log
    (sleep 4; echo '[04/Mar/2025:10:00:00 +0000] "GET /pay" 502' > logs/web.log) &
    TZ=UTC inorder --offset db.log=-2s 'logs/*.log'

It prints this, and goes on until Ctrl-C:

    2025-03-04 10:00:01.000      db.log  | {"time":"2025-03-04T10:00:03Z","msg":"out of memory"}
    2025-03-04 10:00:01.500      api.log | 2025-03-04 10:00:01,500 ERROR query failed
                                 api.log + 	at Db.query(Db.java:7)
    2025-03-04 10:00:00.000 LATE web.log | [04/Mar/2025:10:00:00 +0000] "GET /pay" 502

The first column is the corrected time, in your zone. `|` begins an entry, and `+` continues one. `LATE` means that an entry with a later time had already been printed.

Quote a pattern, or your shell expands it and new files are missed. Patterns have `*`, `?`, `[a-z]`, `{a,b}` and `**`.

Its own output isn't followed, whether that's redirected to a matching file or goes there through `| tee all.log`. It knows the second kind as a file that comes, after the start, to begin with the first line that this run printed (or that line's first 16 KiB), and says so once. Any other saved stream is merged like a log. So it still repeats itself without end if the file begins any other way: after `tee -a` to a file that isn't empty, through a filter that drops or changes the first line, or once the file has been emptied under `tee`.

| Option | What it does |
|-|-|
| `--hold 5s` | Sets the longest that an entry waits for a silent file. The default is 2s. |
| `--offset db.log=-2s` | Adds this to a log's times. |
| `--zone db.log=Europe/Berlin` | Sets the zone of timestamps that have no offset. The default is yours. |
| `--format 'db.log=%d.%m.%Y %T%.f'` | Gives a strptime pattern, for a style that isn't built in. |
| `--since 10:00` | Leaves out the entries before this time, and reads rotated files too. |
| `--until 10:10` | Leaves out those from this time on, reads rotated files too, and exits. |
| `--grep SQLTimeout` | Prints only the entries that have this text in some line. |
| `--from-end` | Skips what the files already hold. |
| `--once` | Prints what the files hold now, and exits. |

The name before `=` is a label, a file name or a path, and may have `*` and `?`. `--offset`, `--zone` and `--format` can be repeated, and the last that fits wins. If the patterns match both a log and a link to it, an option may name either.

These styles are built in: ISO 8601 and its relatives from Java, Python, Go and nginx; syslog; access logs; Apache's error log; Redis and Tomcat; glog; and Unix time in seconds down to nanoseconds. They're found near the start of a line, or in a JSON or logfmt field such as `time`, `ts` or `@timestamp`. An hour before ten may be padded with a zero, a space or nothing, and `AM` or `PM` may follow the time. So a 24-hour log whose message begins with `AM` or `PM`, as in `10:00:00 PM: suspend entry`, can be misread. A format such as `--format 'host.log=%F %T'` avoids that.

A pattern that matches nothing at the start is named on standard error, and its file is still picked up if it appears.

A file that's named after a log and only repeats its start, as worker-2.log might beside worker.log, is taken for a copy and left out. The bytes can't settle that, so `--once` names both on standard error, unless the copy is one of a window's rotated files. That doesn't change the exit code.

It exits with 1 if `--once` had such a pattern, found no file or couldn't read one, with 2 for a wrong option, and with 3 if output was lost. NOTES.md has the finer rules.

## Reading just the outage

    inorder --since '2025-03-04 03:00' --until '2025-03-04 03:10' 'logs/*.log'

That prints each entry whose corrected time is at or after `--since` and before `--until`, with its trace, as if no other had been written. `--until` implies `--once`. `--since` alone goes on following. Neither goes with `--from-end`.

A time is `2025-03-04 10:00`, with optional seconds and fraction, `T` for the space, and `Z` or an offset. Otherwise it's in your zone, and in a repeated hour it means the wider window. A date alone is its midnight, `10:00` is today's, and `15m` is that long before the start.

An entry with no time that's there at the start is left out, and its log is named once on standard error. One that's written later is printed.

With either option, each log's rotated files in its folder are read too, under its label and with its options, whether or not a pattern matches them. Their names are the log's, then `.` or `-`, a number or a date, and perhaps `.gz`: api.log.1, api.log.10.gz, api.log-20250304, api.log.2025-03-04.gz. Any other .gz file that a pattern matches is a log of its own. Nothing is written to disk.

They're read even if the log itself is gone, so long as a pattern would match it: `'*.log'` finds c.log.1 as c.log, and then counts as matched. But while a log is missing, a file that a pattern matches is a log of its own, as worker-1 is under `'worker*'`.

**A rotated file that was last modified over two days before `--since` is skipped unread.** So its entries are missed if their corrected times are over two days later than that, as with a large `--offset`. The other files are read through before anything is printed, since any entry may be out of order. So `--until` alone reads every archive. Each file stays open until then, and counts against the hard limit on open files.

A rotated file that can't be read, is damaged or has another compression is named once on standard error. The rest is printed, and `--once` exits with 1.

## Finding one request or exception

    inorder --grep req=7f3 --grep SQLTimeout 'logs/*.log'

That prints each entry that has either text in any of its lines, once and with all of its lines, as if no other had been written. With `--since` or `--until`, it has to be in the window too. Finding nothing isn't an error.

A text has no special characters, and case matters. It's looked for within one line, as the log has it, so the time and label that are printed before the line aren't searched. One that's empty or has a line break is refused.

An entry's lines are kept until one has a text or the next entry begins, so a trace is printed from its start even if its writer stalls before the text. **That takes as much memory as the entry has bytes, or a few times that if it's printed or there's a window,** and a log that shows one timestamp and then no more is all one entry.

## Entries and quoted dates
**A timestamp that's deeper in its line than the last entry's is only quoted, unless the line directly above has one just as deep.** Two such lines mean that the log has changed its layout, and the second begins an entry if its time is later than the last entry's.

Depth is the number of words of prose before the timestamp. A level in capitals and a client's address don't count, and an exception's name, such as `ValueError:` or `IOException:`, outweighs any other words.

An access log's line is an entry at the bracketed time before its quoted request, whatever its user name, provided that the server escapes quotation marks in that. The line is known by its client's address or name, and the dash after it.

An indented line is a continuation, unless the spaces only right-align its level, as in `    INFO`, and it's the log's first entry or is aligned like earlier ones.

That's a guess, and it gets these wrong:
- Two adjacent lines of a trace that each quote a later date as deep, as in `slot 2025-03-05 09:00:00 is taken`. The second becomes an entry.
- A quote that's no deeper than the log's own timestamps, which also becomes an entry. `DETAIL: 2025-03-05 09:00:00 is taken` seems to have a level, and `Conflict: 2025-03-05 09:00:00 is taken` is only as deep as `web 2025-03-04 10:00:00`.
- The first entry in a deeper layout, which is a `+` line. So are those after it, until two are adjacent, which never happens if every one has a trace.
- An entry whose level is neither in capitals nor a usual one, such as `fail:` among `info:`. It's deeper, as above.
- Right-aligned levels in a log whose first level fills the width, as `CRITICAL` may. They count as indented until one is padded by a single space.
- `app.proxy - 2025-03-04 10:00:00 got [04/Mar/2025:09:00:00 +0000] "GET /"`, which is taken for an access log's line. With a lone dash after its first time it isn't, so an access log that has host names, or a name in place of the first dash, can be misled by a user name like that.
- A quoted log line whose level ends in the same column as the log's own right-aligned ones, which becomes an entry.

## Trimmed logs
**If a dated log's new contents begin earlier than its last entry, and hold the last 1 KiB that was read, unchanged and in just one place, it carries on from there.** So nothing is repeated after `tail -n 100 a.log > t`, and then `mv t a.log` or `cat t > a.log`. That 1 KiB has to end in an entry with the last one's time, since another entry may have the same trace.

Other contents are read from their start. So what was kept is printed again if:
- It's less than 1 KiB, all has the last entry's time or has no timestamps.
- It has that 1 KiB more than once, or lacks some of it. That happens if lines were written and read after `tail` ran, or if the follower had fallen behind all that was kept.
- The follower sees it before it's all there, which can happen when many megabytes are written in place. `mv` avoids that.
- A pattern matches `t`, which is then a log of its own.
- The log had been missing or empty for five minutes.

## What's proved
The program works in rounds. Each looks at the files, reads their new lines, leaves out what the window or `--grep` rules out, and queues the rest for merging, in one queue for each log. "The limit" is `--hold`.

**Each proof covers one of those steps, for what that step is given.** That the steps add up to the right output is only tested. No proof rules out a panic or a loop that never ends.

**Merging** (src/merge.stet). Here a rotated file and its successor count as two logs, once the successor has an entry:
- A log's lines come out in the order they were queued, with none dropped or repeated.
- An entry keeps its time. A continuation stays in its entry, unless that has already come out, or has grown for 1 MiB or 10 seconds. It then comes out separately, with the same time.
- An entry comes out only once it seems complete: another follows it, its log has ended, or it hasn't grown for a tenth of the limit. If half a line follows it, that's the whole limit.
- An entry never overtakes an earlier one that's complete and is next in another log. Ties go by arrival, and then by log. Nothing comes out while unread bytes could change what's next.
- An entry is flagged late exactly when one with a later time came out before it.
- While a live log has nothing queued, nothing comes out until some entry reaches the limit. Once every log has ended or has two entries queued, nothing waits.

After a rotation, the successor may be set aside, so that the old file's entries go first. Meanwhile it may be overtaken, isn't waited for and has no limit. It's proved to stay aside only while an older file of its log has an entry queued, or another round is due at once (src/follower.stet). That it's set aside when it should be, which keeps a log in order across a rotation, is only tested.

**The limit** (src/follower.stet, src/run.stet and src/alarm.stet):
- A round never leaves a log's next entry waiting past the limit, unless it asks for another round at once. It may keep asking, so this puts no bound on the delay while a backlog is read or searched.
- The wait that's worked out between rounds ends by the time the next entry reaches the limit. The sleeping itself, which begins with a pause of 5 ms, is only tested.

**Reading one file** (src/bookmark.stet, src/tail.stet and src/lines.stet). These assume that the file doesn't change during one look at it. They don't cover gzip files or, with a window, anything that a log held at the start:
- Each look notes all of the file's growth, and passes over only the NULs that it begins with. Each read passes on the next bytes, once and in order, as whole lines. It holds back only an unfinished line, and drops only NULs at a line's start. A read that fails skips nothing.
- The check for truncation passes a file that has only grown. It catches one that has shrunk, or has changed in its first 16 KiB, in the first 16 KiB after any NULs that it begins with, or in the last 1 KiB that was read, and may miss a change elsewhere. That it's run whenever the file's size or time changes is only tested, and so is noticing that a restart wrote the same undated lines again.
- The check for a copy passes a true copy, unless either file is empty or has only NULs. It rejects a file that begins with another number of NULs, that differs in the 16 KiB after those, or that reaches as far as the log has been read and differs in the last 1 KiB of that. **A different file can pass, and is then left out:** at the start, or if it's shorter than what has been read, only the NULs and those 16 KiB count.
- When reading moves to a copy or a replacement, it goes on from the same byte, with the same half line.

**Entries** (src/dating.stet):
- A line that begins with a tab never begins an entry. Once a log has a timestamp, nor does one that begins with two spaces, unless the log was found to have right-aligned levels.
- Right after such a line, a timestamp that's found to be deeper than the log's own never begins an entry.
- A continuation never changes the log's time or layout, and no time over 26 hours ahead is believed.

**Queuing** (src/follower.stet):
- Each log has its own queue, which is removed only when it's empty.
- Without `--grep`, the lines that are handed to a queue all go in, in order. Choosing between a rotated file's queue and its successor's is only tested, and so is that a frame stays with its own file's entry.
- `--once` ends with nothing queued and no bytes counted as unread. That count, which leaves out copies and files that have failed, is only tested.

**The window** (src/window.stet, src/sieve.stet and src/rotated.stet):
- An entry with a time is kept exactly when that's at or after `--since` and before `--until`. A continuation is kept exactly when its entry was. That all the kept lines are then handed to the queue is only tested.
- An entry with no time is left out exactly when it's said to have been there at the start, and that's remembered for the warning.
- If no line is kept, nothing is queued. Beyond that, it's only tested that a left-out entry makes no other late and delays none.
- A window that's accepted isn't empty. A rotated file counts as too old exactly when it's known to have been modified over 48 hours before `--since`.

**Searching** (src/grep.stet and src/follower.stet):
- An entry matches exactly when one of its lines so far has one of the texts. Until then its lines are held, and nothing of it is queued.
- Once it matches, its lines are queued once and in order, with no line of an earlier entry, and so is each later line. That it's queued as an entry of its own, with its time, is only tested.

With a window, all that the logs held at the start, rotated or not, goes through an earlier search that's only tested. So it isn't proved that `--grep` with `--since` or `--until` misses none of that.

## What's only tested
- **Rotation as a whole:** which files are compared, which takes over, when a successor is merged apart or set aside, when one is closed, and joining a line that truncation cuts. So it's tested, and not proved, that no entry is lost or repeated across rotations. Generated writes and rotations run on a simulated machine, with and without timestamps, in append mode and not, and with each of the first opens and reads failing in turn. So do writes to three generations of a log at once, copies through links and in other folders, trims, crash loops, and a cut at every byte of a line. NOTES.md's limits and "Trimmed logs" above give the known cases where a line is still lost or repeated.
- **The history:** reading `--since` and `--until`, finding rotated files and logs that are gone, unpacking them, knowing a copy, joining an entry or a line across files, merging them, and naming those that can't be read. So it's tested, and not proved, that every entry in the window is printed once. Generated logs are cut at any byte, gzipped in one member or two, and compared with a plain merge. Generated rotations, with and without compression, run while the follower is suspended.
- **`--grep` as a whole:** reading the option, searching a window's history, half lines, and ending a round during a long search. So it's tested, and not proved, that just the entries with a text are printed, and that the others make none late. Generated logs are compared with ones that hold only the wanted entries, and are followed through stalls and rotations.
- **Timestamps:** finding and reading them, how deep they are, and whether a log's levels are right-aligned. Generated dates, fractions and offsets are read back in every built-in style, and so are access logs' times among generated user names and agents.
- **Waking on time:** on the simulated machine, generated entries come out within 20 ms of the limit.
- **The loops that join the proved steps,** and telling the merger whether a log is live, in the middle of a line or ended.
- **Finding files, giving each its options, naming the patterns that match none and the copies that `--once` leaves out, knowing its own output, `--from-end`, signals and printing,** including the labels and the `LATE` mark. A generated backlog's whole output is compared with a plain merge.

The scripts in test/ run the built program against a dozen concurrent writers, a large backlog with traces, a backlog in both a rotated file and its successor, a history of 200 files that's rotated while the output is stuck, searches of huge entries and of a backlog, logs that begin with up to 1 GiB of NULs, and progress meters that never end their line.

Measured by hand, a dozen files with 1 GB and 8 million entries merge in 5 seconds and 35 MB of memory, and are searched for a rare text in half that time and 13 MB. Searching a single entry of 300 MB takes from 300 MB to 1.2 GB. Ten minutes are found among 2.8 million lines in under a second and 13 MB, and a year of a dozen logs, in 4,400 gzip files with 7 million lines, is printed in 10 seconds and 46 MB. Thousands of files merge slowly, since the cost is entries times files, and an unfinished line is held in memory however long it grows.
