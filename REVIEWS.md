# Reviews

Each review describes the program as it was then. NOTES.md's limits have the findings that still stand.

## 2027-01-07, at 809e76c

Tried on the built program: odd `--grep` texts and option values, odd dates and file names, empty and padded gzip files, `| tee`, links, trims, replaced files, and searches of 2.4 million entries. About 2,300 random live runs mixed renames, copytruncate, gzip, half lines, `--since` and `--grep`, with the follower suspended at times, and their lines were compared with what was written. The differences that were traced are bug 4 and item 6 below. No bug was found in `--grep` itself. Failing disks and the five-minute timers weren't tried.

### Bugs
The first three need only a service that's started as `prog > app.log`, and rotated by copytruncate. It isn't in append mode, so its log then begins with NULs, as many as it had bytes. The inputs use bash, `TZ=UTC`, an empty folder and these:

    e() { for i in $(seq $2); do echo "2025-03-04 $1:00:00 INFO $3 $i"; done; }
    rotate() { cp app.log app.log.1; : > app.log; }

**1. A whole log is left out, with no warning, if it and one that it's named after both begin with 16 KiB of NULs.**

    { e 08 2000 one; : > app.log; e 09 3 one; } > app.log
    { e 08 1000 two; : > app-2.log; e 09 3 two; } > app-2.log
    inorder --once '*.log'

It should print six entries, since the two services have no line in common (rule 1). It prints app.log's three, says nothing and exits with 0. So it does with `--until`. While following, app-2.log's new entries are left out too. A rotated file is lost the same way:

    { e 08 1000 a; rotate; e 09 3 b; rotate; e 10 3 c; } > app.log
    inorder --once 'app.log*'

That should print the `b` entries in app.log.1, and then the `c` entries. It prints only the `c` entries, and exits with 0. NOTES.md says that only 16 KiB and one sample are compared, but here that loses ordinary logs that share no text.

**2. Lines written just before such a log's next copytruncate are lost, with no warning, though the copy has them.**

    exec 3> app.log; e 08 1000 a >&3; : > app.log; e 09 1 b >&3
    inorder --since 2025-03-04 app.log & sleep 1
    kill -STOP $!; e 10 1 c >&3; rotate; e 11 1 d >&3; kill -CONT $!

It should print `b`, `c` and `d`, since unread lines are recovered from a copy (NOTES.md, and rules 1 and 12). It prints `b` and `d`. So does `inorder 'app.log*'`, while `inorder app.log` prints all three. The suspension stands for any moment when the follower is behind, as when its output is blocked.

**3. Such a truncation takes as much memory as the service has ever written.** Here that's 3 GiB:

    exec 3> app.log; python3 -c 'import os; os.lseek(3, 3 << 30, 0)'; e 10 1 a >&3
    inorder app.log & sleep 8
    : > app.log; e 11 1 b >&3

The log holds one line, so memory should stay near the 2.6 MB that reading it took at the start, NULs and all. It peaks at 3.1 GB, and at 1.05 GB for 1 GiB. The NULs add up over every rotation since the service started, so they can outgrow the machine's memory during an outage.

**4. A line that two truncations cut is torn.** This is minor, since it's rare and there's a warning. Follow an app.log that has one entry, and do these 0.3 s apart:

    printf '\tat one' >> app.log; rotate; printf two >> app.log; rotate; echo three >> app.log

It should print `+ 	at onetwothree`, since a cut line is joined to the next (NOTES.md, and rule 5). It prints `+ twothree`, and reports `	at one` as unfinished.

### For the owner to decide
Each of these follows a rule or a limit that's been written down. Each was seen, and gives no warning unless that's said.
1. **A long banner hides a rotated file.** app.log and a shorter app.log.1 begin with the same 19 KB of settings, and then have different entries. `--once 'app.log*'` prints none of app.log.1's, and exits with 0.
2. **A window misses some rotated files,** and exits with 0:
   - api.log.1.gz, if api.log.1 is there too, even if it's complete and has other entries, as after a change to logrotate's `compress`. The ticket asked for that, but neither README.md nor NOTES.md says so.
   - Hourly names such as a.log.2027-01-06_10 (Python) and a.log.2027-01-06-10 (log4j).
   - c.log.1 under `'*.log'`, if c.log hasn't been made again since its rotation.
   - A file whose modification time is over two days before `--since` (accepted).
3. **`--since` hides a crash that happens while you watch.** If a log's last entry is before the window, a new `panic: no db` with no timestamp continues that entry, and isn't printed.
4. **With a window, a wrong guess about a quoted date loses entries.** In a log of `web 2027-01-06 10:00:00 …` entries with traces, one has the body `{"time":"2027-01-06T09:00:00Z"}`. The later entries become its `+` lines (accepted), so `--since '2027-01-06 10:00'` leaves them all out.
5. **A file that's named outright can be passed over.** `--once a.log b.log.gz` prints only a.log, and exits with 0. So it does if the second name is a pipe.
6. **Without a window, a copy isn't looked for if the log was empty at the last look.** What's written and then copytruncated while the follower is suspended is lost, though a.log.1 has it.
7. **A syslog archive over a year old is given a later year.** `--since 2025-03-04 --until 2025-03-05` doesn't find `Mar  4 10:00:00`.
8. **`--from-end --grep req=7` leaves out new frames** of an entry that had `req=7` before the start, though they're printed without `--grep`.
9. **`| tee -a all.log` repeats itself without end,** if all.log matches and isn't empty (accepted).
10. **One time that's hours ahead makes other logs' entries late.** This one has a warning.
11. **`--grep` holds all of an entry that never ends.** That's the open question in NOTES.md.

## 2027-01-07, at 1c394cd

This looked where the review above didn't, and its bugs still stand, since no code has changed. Tried on the built program: 15 cases that wait out the five-minute timers, two dozen `--format` patterns, odd timestamps and values of `TZ`, a repeated hour across a rotation, links, renames, unpacking an archive, long half lines, a terminal, `nohup`, and a full or closed output. 1,500 random odd logs gave the same output with a window as without.

Disk errors were injected into each open, read, stat and listing of three `--once` runs, and none gave a wrong output with exit 0. In 100 live runs with rotations and such errors, nothing was repeated, and the four that lost lines each reported the error. Permissions and network disks weren't tried.

### Bugs
The inputs use bash, `TZ=UTC`, an empty folder and `e` from above. There's no warning unless that's said.

**1. `--offset` and `--zone` are ignored if the pattern also matches a link to the log.**

    e 12 1 db > db.log; ln -s db.log current.log; e 11 1 api > api.log
    inorder --once --offset db.log=-2h '*.log'

It should print the `db` entry first, at 10:00, as it does for `api.log db.log`. It prints it second, at 12:00, as current.log, and exits with 0. The usual warning that no log has that name isn't given. With `--since '2025-03-04 10:00' --until '2025-03-04 10:10'` it prints nothing (rule 12). An option that names the link is ignored too, if the target's name sorts first, as with db.log pointing to db-20250304.log.

**2. A progress meter at the end of one log stalls every log for minutes, with `--since` or `--grep`.** This is curl's meter after three hours, which is an unfinished line of 780 KB:

    e 08 20000 step > job.log; e 09 1 step > api.log
    for i in $(seq 10000); do printf '\r 12  100G   12 12.3G    0     0  1234k      0  5:01:22  0:00:10  0:01:12 1234k'; done >> job.log
    inorder --since 2025-03-04 '*.log'

The logs have 1.5 MB in all, so this should take the 2 seconds that it takes without the option (rule 6). The first line comes after 56 seconds, and api.log's entry after five and a half minutes. `--grep step` is as slow. `--until` takes under 0.1 seconds.

**3. A web client can choose its own entry's time, and so hide it from a window.** An access log's third field is the user name that the client sent, even if it was refused.

    echo '6.6.6.6 - t=1000000000 [04/Mar/2025:10:00:01 +0000] "GET /admin" 401' > web.log
    inorder --once --since '2025-03-04 10:00' web.log

It should print the entry, whose own time is 10:00:01 (rules 7 and 12). It prints nothing. Without the window, it shows the time as 2001-09-09. A name with tomorrow's time makes the other logs' new entries late, with a warning about `--zone`.

**4. The first entry after a run of NULs is glued to an older one.** A power cut often leaves such a run in the middle of a log.

    { e 08 1 before; head -c 300 /dev/zero; e 10 1 boot; } > a.log; e 09 1 other > b.log
    inorder --once '*.log'

It should print `before`, `other` and `boot`, since leading NULs are dropped (NOTES.md) and an entry is placed by its own time (rule 7). So it does with `--until 2025-03-05`. Here `boot` is a `+` line of the 08:00 entry, NULs and all, and comes ahead of `other`. `--grep boot` prints `before` too.

**5. After a log is renamed, its next copytruncate repeats or loses lines.**

    e 08 1 a > api.log; inorder '*.log*' & sleep 1
    mv api.log pay.log; sleep 1; cp pay.log pay.log.1; : > pay.log

It should print `a` once (rule 2). It prints the whole log again, as pay.log.1. With `'*.log'`, a line that's written just before that copy, while the follower is suspended, is never printed, though pay.log.1 has it (rule 1).

**6. With `--since`, unpacking an archive prints all of it again.**

    e 07 3 old | gzip > app.log.1.gz; e 09 1 new > app.log
    inorder --since 2025-03-04 app.log & sleep 4
    zcat app.log.1.gz > app.log.1

Nothing more should be printed, since the file's first 16 KiB aren't new (NOTES.md, and rules 2 and 12). The three `old` entries come again, marked late. It's a race, but it happened in all seven tries, one of them with 100,000 entries. It didn't in six tries with `gunzip` on a small file.

**7. With `--since`, a small rotated file is printed again if it gets a late line and is then compressed.**

    e 08 2 a > app.log; inorder --since 2025-03-04 app.log & sleep 1
    mv app.log app.log.1; e 09 1 b > app.log; sleep 310
    e 10 1 late >> app.log.1; gzip app.log.1

It should print each `a` once (rule 2), as it does if the wait is 3 seconds. It prints both again, marked late.

**8. A trim repeats what was kept, if the log was replaced by the same bytes over five minutes before.** This is minor, since the log has to be quiet all that time.

    { e 08 40 a; e 09 40 b; } > app.log; inorder app.log & sleep 1
    cp app.log t; mv t app.log; sleep 312
    tail -n 60 app.log > t; mv t app.log

It should print 80 entries, as it does if the wait is 3 seconds, since none of README.md's exceptions for trimmed logs fits. It prints the last 60 again.

### For the owner to decide
Each of these follows a rule or a gap that's been written down. Each was seen, and gives no warning unless that's said.
1. **A preallocated log's new entries are never printed,** once it has over 16 KiB of text and they're written over its NULs. The accepted limit says only that such a log may be printed again.
2. **A service that's quiet for five minutes is dropped,** if its log has been deleted, or has been renamed and the new file has a line, such as "logfile turned over". What it writes next isn't printed.
3. **With a window, worker-1 and worker-2 are taken for rotated files of a log named worker.** They get its label and not their own `--offset`, which does get a warning. worker-2's new entries aren't printed if it was quiet for five minutes before the start.
4. **A window misses Kubernetes' rotated files,** such as 0.log.20250304-080000.
5. **A window prints a backup twice,** if app.log.20250304 is a copy of the start of app.log.1.
6. **A user name of four words hides a request.** `6.6.6.6 - Juan de la Cruz [04/Mar/2025:10:05:00 +0000] "GET /admin" 401` is a `+` line of the request before it, so a window that leaves that one out loses both.
7. **Some numbers are misread as part of the time.** `10:00:00-12-INFO` and `10:00:00,123-1230-INFO` are taken to have offsets, and `Tue Mar  4 10:00:00 12345` is in the year 1234. A `--format` with `%Z` is accepted, but finds no time in a line with `CET`.
8. **`2>&1 | tee all.log` repeats itself without end,** if all.log matches and a warning comes first. README.md's examples don't include that.
9. **`--once` doesn't look for the copy** of a large log that's copytruncated while the output is blocked. It printed 8,226 of a million entries, said that it couldn't read the rest, and exited with 1.
10. **An undated log is printed again** if its link is pointed elsewhere for over five minutes, and then back. NOTES.md says that closed files are recognized if they come back, but also that undated contents never make a copy.
11. **A line that copytruncate cuts is torn** if its rest comes over five minutes later. Its first half is quoted on standard error.
