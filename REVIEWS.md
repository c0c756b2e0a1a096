# Reviews

## 2027-01-07, at 809e76c

Tried on the built program: odd `--grep` texts and option values, odd dates and file names, empty and padded gzip files, `| tee`, links, trims, replaced files, and searches of 2.4 million entries. About 2,300 random live runs mixed renames, copytruncate, gzip, half lines, `--since` and `--grep`, with the follower suspended at times, and their lines were compared with what was written. The differences that were traced are bug 4 and item 6 below. No bug was found in `--grep` itself. Failing disks and the five-minute timers weren't tried.

### Bugs
The first three need only a service that's started as `prog > app.log`, and rotated by copytruncate. It isn't in append mode, so its log then begins with NULs, as many as it had bytes. The inputs use bash, `TZ=UTC`, an empty folder and these:

    e() { for i in $(seq $2); do echo "2025-03-04 $1:00:00 INFO $3 $i"; done; }
    rotate() { cp app.log app.log.1; : > app.log; }

**1. A whole log is left out, with no warning, if it and one that it's named after both begin with 16 KiB of NULs.**

    { e 08 2000 one; : > app.log; e 09 3 one; } > app.log
    { e 08 1000 two; : > app-2.log; e 09 3 two; } > app-2.log
    inorder --once '*.log'

It should print six entries, since the two services have no line in common (rule 1). It prints app.log's three, says nothing and exits with 0. So it does with `--until`. While following, app-2.log's new entries are left out too. A rotated file is lost the same way:

    { e 08 1000 a; rotate; e 09 3 b; rotate; e 10 3 c; } > app.log
    inorder --once 'app.log*'

That should print the `b` entries in app.log.1, and then the `c` entries. It prints only the `c` entries, and exits with 0. NOTES.md says that only 16 KiB and one sample are compared, but here that loses ordinary logs that share no text.

**2. Lines written just before such a log's next copytruncate are lost, with no warning, though the copy has them.**

    exec 3> app.log; e 08 1000 a >&3; : > app.log; e 09 1 b >&3
    inorder --since 2025-03-04 app.log & sleep 1
    kill -STOP $!; e 10 1 c >&3; rotate; e 11 1 d >&3; kill -CONT $!

It should print `b`, `c` and `d`, since unread lines are recovered from a copy (NOTES.md, and rules 1 and 12). It prints `b` and `d`. So does `inorder 'app.log*'`, while `inorder app.log` prints all three. The suspension stands for any moment when the follower is behind, as when its output is blocked.

**3. Such a truncation takes as much memory as the service has ever written.** Here that's 3 GiB:

    exec 3> app.log; python3 -c 'import os; os.lseek(3, 3 << 30, 0)'; e 10 1 a >&3
    inorder app.log & sleep 8
    : > app.log; e 11 1 b >&3

The log holds one line, so memory should stay near the 2.6 MB that reading it took at the start, NULs and all. It peaks at 3.1 GB, and at 1.05 GB for 1 GiB. The NULs add up over every rotation since the service started, so they can outgrow the machine's memory during an outage.

**4. A line that two truncations cut is torn.** This is minor, since it's rare and there's a warning. Follow an app.log that has one entry, and do these 0.3 s apart:

    printf '\tat one' >> app.log; rotate; printf two >> app.log; rotate; echo three >> app.log

It should print `+ 	at onetwothree`, since a cut line is joined to the next (NOTES.md, and rule 5). It prints `+ twothree`, and reports `	at one` as unfinished.

### For the owner to decide
Each of these follows a rule or a limit that's been written down. Each was seen, and gives no warning unless that's said.
1. **A long banner hides a rotated file.** app.log and a shorter app.log.1 begin with the same 19 KB of settings, and then have different entries. `--once 'app.log*'` prints none of app.log.1's, and exits with 0.
2. **A window misses some rotated files,** and exits with 0:
   - api.log.1.gz, if api.log.1 is there too, even if it's complete and has other entries, as after a change to logrotate's `compress`. The ticket asked for that, but neither README.md nor NOTES.md says so.
   - Hourly names such as a.log.2027-01-06_10 (Python) and a.log.2027-01-06-10 (log4j).
   - c.log.1 under `'*.log'`, if c.log hasn't been made again since its rotation.
   - A file whose modification time is over two days before `--since` (accepted).
3. **`--since` hides a crash that happens while you watch.** If a log's last entry is before the window, a new `panic: no db` with no timestamp continues that entry, and isn't printed.
4. **With a window, a wrong guess about a quoted date loses entries.** In a log of `web 2027-01-06 10:00:00 …` entries with traces, one has the body `{"time":"2027-01-06T09:00:00Z"}`. The later entries become its `+` lines (accepted), so `--since '2027-01-06 10:00'` leaves them all out.
5. **A file that's named outright can be passed over.** `--once a.log b.log.gz` prints only a.log, and exits with 0. So it does if the second name is a pipe.
6. **Without a window, a copy isn't looked for if the log was empty at the last look.** What's written and then copytruncated while the follower is suspended is lost, though a.log.1 has it.
7. **A syslog archive over a year old is given a later year.** `--since 2025-03-04 --until 2025-03-05` doesn't find `Mar  4 10:00:00`.
8. **`--from-end --grep req=7` leaves out new frames** of an entry that had `req=7` before the start, though they're printed without `--grep`.
9. **`| tee -a all.log` repeats itself without end,** if all.log matches and isn't empty (accepted).
10. **One time that's hours ahead makes other logs' entries late.** This one has a warning.
11. **`--grep` holds all of an entry that never ends.** That's the open question in NOTES.md.
