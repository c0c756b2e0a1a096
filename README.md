# inorder

Follows many logs on Linux, and prints them as one labeled stream in the order of their timestamps. It picks up files as they appear, keeps stack traces whole, and carries on when logs are rotated.

## Running it
`stet build` writes the program to tmp/main. Put that on your PATH as `inorder`, and try this, where the database's clock is two seconds fast:

    mkdir logs
    printf '2025-03-04 10:00:01,500 ERROR query failed\n\tat Db.query(Db.java:7)\n' > logs/api.log
    printf '{"time":"2025-03-04T10:00:03Z","msg":"out of memory"}\n' > logs/db.log
    (sleep 4; echo '[04/Mar/2025:10:00:00 +0000] "GET /pay" 502' > logs/web.log) &
    TZ=UTC inorder --offset db.log=-2s 'logs/*.log'

It prints this, and goes on until Ctrl-C:

    2025-03-04 10:00:01.000      db.log  | {"time":"2025-03-04T10:00:03Z","msg":"out of memory"}
    2025-03-04 10:00:01.500      api.log | 2025-03-04 10:00:01,500 ERROR query failed
                                 api.log + 	at Db.query(Db.java:7)
    2025-03-04 10:00:00.000 LATE web.log | [04/Mar/2025:10:00:00 +0000] "GET /pay" 502

The first column is the corrected time, in your zone. `|` begins an entry, and `+` continues one. `LATE` means that an entry with a later time had already been printed.

Quote a pattern, or your shell expands it and new files are missed. Patterns have `*`, `?`, `[a-z]`, `{a,b}` and `**`. Output that's redirected to a matching file isn't followed, but don't `tee` it to one.

| Option | What it does |
|-|-|
| `--hold 5s` | Sets the longest that an entry waits for a silent file. The default is 2s. |
| `--offset db.log=-2s` | Adds this to a log's times. |
| `--zone db.log=Europe/Berlin` | Sets the zone of timestamps that have no offset. The default is yours. |
| `--format 'db.log=%d.%m.%Y %T%.f'` | Gives a strptime pattern, for a style that isn't built in. |
| `--from-end` | Skips what the files already hold. |
| `--once` | Prints what the files hold now, and exits. |

The name before `=` is a label, a file name or a path, and may have `*` and `?`. Those three options can be repeated, and the last that fits wins.

These styles are built in: ISO 8601 and its relatives from Java, Python, Go and nginx; syslog; access logs; Apache's error log; Redis and Tomcat; glog; and Unix time in seconds down to nanoseconds. They're found near the start of a line, or in a JSON or logfmt field such as `time`, `ts` or `@timestamp`. An hour before ten may be padded with a zero, a space or nothing.

It exits with 1 if `--once` found no file or couldn't read one, with 2 for a wrong option, and with 3 if output was lost. NOTES.md has the finer rules.

## Entries and quoted dates
**A timestamp that's deeper in its line than the last entry's is only quoted, unless the line directly above has one just as deep.** Two such lines mean that the log has changed its layout, and the second begins an entry if its time is later than the last entry's.

Depth is the number of words of prose before the timestamp. A level in capitals and a client's address don't count, and an exception's name, such as `ValueError:` or `IOException:`, outweighs any other words.

That's a guess, and it gets these wrong:
- Two adjacent lines of a trace that each quote a later date as deep, as in `slot 2025-03-05 09:00:00 is taken`. The second becomes an entry.
- A quote that's no deeper than the log's own timestamps, which also becomes an entry. `DETAIL: 2025-03-05 09:00:00 is taken` seems to have a level, and `Conflict: 2025-03-05 09:00:00 is taken` is only as deep as `web 2025-03-04 10:00:00`.
- The first entry in a deeper layout, which is a `+` line. So are those after it, until two are adjacent, which never happens if every one has a trace.

## What's proved
These hold of the merger (src/merge.stet) and the line buffer (src/lines.stet), for every input:
- The lines that the merger is given for a log leave it in that order, with none dropped or repeated. That a closed log has no lines waiting is checked each time one is removed.
- An entry is flagged late exactly when one with a later time was released before it.
- Once the files have been read, the merger never waits while a log's next entry has been held for the limit.
- While a live log has nothing to offer, nothing is released until some entry reaches the limit.
- An entry never overtakes an earlier one that's next in another log and has an entry after it.
- The line buffer passes on only whole lines, holds back only the unfinished one, and loses no byte.

## What's only tested
Everything around those two: reading timestamps, telling them from quoted dates, keeping traces whole, finding files, reading each byte once through rotation, waking on time, and printing. Generated writes and rotations run on a simulated machine. The scripts in test/ run the built program against a dozen concurrent writers and a large backlog.

Measured by hand, a dozen files with 1 GB and 8 million entries merge in 5 seconds and 35 MB of memory.
