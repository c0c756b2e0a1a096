# Notes

## Rules that must always hold
1. Entries from one file come out in the order they were written, and none is lost, unless it's outside the window or `--grep` leaves it out.
2. No entry is printed twice, however its log is rotated.
3. The stream is in time order, apart from entries marked late. An entry is marked only if one with a later time has already been printed.
4. A stack trace stays with its entry, with no other file's lines inside it, unless its writer stalls or it never ends (see below for both).
5. A half-written line isn't printed until its ending arrives.
6. A silent file never delays another file's entry by more than the limit.
7. An entry is placed by its own timestamp, whatever its level, its client's address or user name, or the hour of the day.
8. A date quoted in the messages of a chained exception doesn't tear the trace or make other entries late.
9. A frame is never shown under another file's entry once its own file has had one. If its writer stalls, it's a `+` piece with its own entry's time.
10. A name that matches nothing is never passed over in silence.
11. A rotated log's new lines aren't skipped as a trim just because they're like the old ones.
12. Every entry in the window is printed once and whole, whichever of its log's files holds it, unless `--grep` leaves it out. No line of an entry outside it is printed.
13. An entry that's left out, by the window or by `--grep`, never makes another late, or delays it past the limit.
14. A rotated file that's needed and can't be read is never passed over in silence.
15. Of the entries that would be printed without `--grep`, each that has the text is printed with all of its lines, and no line of one that hasn't.
16. No entry is lost or printed twice because a log or its copy begins with NULs.
17. A log's options apply whichever of its matched names it's shown under.
18. `--once` never passes over a matched log as a copy in silence, except for a window's rotated files.

Rules 7 and 8 rest on a guess where a line can't show whose its timestamp is. README.md gives the limits of that guess. The owner has accepted those, and the limits at the end of this page.

## Other rules
Entries and times:
- An entry's hold counts from when its last line was seen. It goes sooner once every log has a complete entry waiting.
- A backlog isn't silence, and is merged exactly however long that takes.
- Entries with equal times go in the order they were seen, and then in the order their logs were found.
- An entry that's out of order within its own file keeps its place there, and is marked late.
- A line continues the entry before it if it's indented, has no timestamp, or only quotes one, by the rules in README.md.
- Prose is any word of two or more letters, except a level, an IPv4 or IPv6 address, a `key=value` or what's in square brackets. The known levels are the usual ones in any case, and a single capital. `Error:` isn't one, and nor are syslog's `err`, `crit`, `alert`, `emerg` and `panic` before a colon. In a line with no known level, one word in capitals is taken for its level.
- Until a log shows a timestamp, each unindented line is an entry with no time. Such an entry goes before any that have one, and is never late.
- A time over a minute ahead of this machine's gets a warning. One over 26 hours ahead counts as no time.
- A date with no year is the latest that doesn't begin over 26 hours from now.
- In the hour that's repeated when the clocks go back, a time is of the second pass if that's within a minute of now. So is one that's over a minute before the log's last, unless the first pass is nearer to now.
- Zone abbreviations other than UTC and GMT are ignored, and so is a bare `+03` after a space. A year that follows one counts if it fits the weekday. `AM` and `PM` count only in capitals, as a word of their own.
- The limit holds even if a trace is still being written as another file's entry reaches it. A trace that grew within the last tenth of the limit, or is followed by half a line, stays whole and is marked late. Otherwise it's printed in its place, and any later lines follow as a `+` piece with the same time.
- An entry that keeps growing is printed in pieces of 1 MiB or 10 seconds.

Files:
- It starts with what the files already hold, since an outage has usually begun before anyone looks. `--from-end` skips that, except in a file that's taken for a copy at first.
- Only regular files are followed, through links if need be. Names that end in .gz, .bz2, .xz, .zst, .lz4 or .zip are left out, except that .gz is read with a window.
- Each pattern that matches nothing at the start is named once on standard error. One with braces counts as one. It isn't named if it matches only what's left out, or what another pattern has matched. A link to nothing is no match, except as a missing log.
- A file that's matched by several names, through links, is shown under the first. It gets a new link's options from when that's found, and keeps them if the link moves on. If the log's own name is a link that moves, each file that it has led to has the options for its own names.
- A rotated file keeps its log's label. Without a window, one that was rotated before the program started is a log of its own. An empty file or a copy that's named after a log, such as app.log.tmp, joins that log if it's renamed over it.
- While a rotated file and its successor are both written to, their entries are merged by time. Lines before the new file's first timestamp continue the old file's last entry. If the old file wasn't written to after its rotation, all of its entries come first. A write that's seen together with the rotation counts as after it, unless the log has no timestamps.
- A rotated file is waited for until the limit has passed since its successor's first entry. If it's written to after that entry, it's waited for until it's closed.
- A file that no longer matches is closed after five quiet minutes, provided that it's deleted or its successor has been written to. The last 256 that were closed are recognized if they come back.
- A file is a copy, and isn't printed, while its bytes repeat those of a log that it's named after, as app.log.1 and app-2.log are after app.log. A link has its target's name too. Unless the log has timestamps, both have to be in one folder. Once it differs, it's printed from its start. Only its first 16 KiB and one later sample are compared. While the log can't be looked at, its copy waits. If the log has never been read, the copy is a log of its own.
- A file's first 16 KiB, here and in README.md, count from the end of any NULs that it begins with. A copy has just as many NULs as its log, and a file that has nothing else counts as empty. They take time to read, but no memory.
- A log with timestamps that's replaced by the same bytes and more carries on where it was. So does one that's trimmed, by the rule in README.md, and its old file is still followed. One that's edited in any other way is read as new. While the replacement only repeats an earlier file of the log, nothing of it is printed, and the old file is still followed.
- Earlier contents with no timestamp at all never make their replacement, under the log's own name, count as a copy. So each restart of a crash loop is shown, and so is an editor's save of such contents. If a dated log is emptied and refilled with just the same lines between two looks, only its file's times show that: `touch` isn't taken for it, but `touch -m` is. If it's refilled with those and more, it seems to have only grown. A quoted date counts as a timestamp here. Contents that are only half a line are still carried on from.
- After a truncation, unread lines are recovered from a copy beside the log or the file that it links to, whether or not a pattern matches it. If there's none, or it ends too soon, the bytes known to be lost are reported. If the disk fails meanwhile, that's reported and tried again.
- A line that truncation cuts is joined to the first line after it, unless that has a timestamp. Even then it's joined if the cut could have come before that timestamp, and the line doesn't begin with the first half over again.
- Contents that come and go unseen, as while the output is blocked, are found only if a pattern matches their new name, or there's a window and it's a rotated file's name.
- A file that can't be read is reported once, and tried again.

The window (`--since` or `--until`):
- Each entry is judged by its own corrected time, and its continuation lines go with it. The rest are merged and marked late as if it had never been written.
- An entry with no time is left out if it's there at the start, and its log is named once. So are lines that have no entry to continue. A time over 26 hours ahead counts as none here too.
- A TIME that the clocks skip is the moment when they jump. A time of day with an offset is on today's date in this machine's zone.

Rotated history, with a window:
- A log's rotated files are read with its label and options, and merged by time, the older first on a tie. A link has those beside its target too. They're still read if the log itself can't be.
- A missing log has the label, options and place among ties that it would have had, even if its name is a link to nothing. Its pattern is still named if every file that's named like a rotated one is matched itself. Once a log has been seen, those files are its rotated ones, even if it goes missing again.
- If a missing log is put back from its newest rotated file, it carries on where that ended.
- A date in a name is 20250304 or 2025-03-04, and the first kind may go on with the hour, minute and second. Any other digits are a number. Where a log has both, the numbered files count as older.
- A rotated file is a copy, and isn't printed, if the log itself, or the next newer file that isn't empty, begins with all of its bytes.
- Lines before a file's first timestamp continue the next older file's last entry. They're left out if that file was skipped or couldn't be read to its end.
- A file of the history that can't be read is tried a few times at once, and not again after it's been named.
- What comes before the damage in a .gz file is printed. A wrong checksum shows only at the end, so such a file is named, but its lines may be garbled.
- With `--since` alone, the newest rotated file is followed too, and so is any that was written in the five minutes before the start, unless it's compressed. What's added to another isn't read.
- A rotated file that turns up after the start is read if its first 16 KiB are new, and a gzip copy gives up what a truncation took. A gzip file is called damaged once it's been so for two seconds. If a log appears after the start, its rotated files are read then, oldest first.
- A .gz file that's a log of its own is read whatever its age. One that appears later is read once it's been unchanged for two seconds. It isn't printed if its first 16 KiB repeat a log that it's named after. Of two such .gz files that begin alike, the longer is read, under the label of the one that was found first. A rotated file that's there both plain and as .gz is read plain, and the .gz file counts as its copy.

Searching (`--grep`):
- The entries that have the text are merged and marked late as if no other had been written. So a log that writes only others is waited for like a silent one.
- If the text comes after the writer has stalled, the entry is printed then, from its first line. It's marked late if its place has passed.
- Lines that have no entry to continue are judged together, as one entry. What `--from-end` skips isn't searched, so the rest of an entry that began before the start is judged by itself.
- TEXT is compared byte for byte, and needn't be UTF-8. A color code in the middle of a word keeps it from matching, even on a terminal.
- The argument after `--grep` is its TEXT, even if it begins with a dash. A carriage return in it counts as a line break.

Output:
- A line whose ending never comes stays out of the stream, and is quoted on standard error when its file is closed or the program ends. Of one over 1,000 bytes, the quote has the whole characters in the first 1,000, and then its full size.
- SIGINT, SIGTERM and SIGHUP print the entries being held, but give up on a large backlog. The program then ends by that signal.
- A pipe or a file gets each line's bytes unchanged, apart from leading NULs. On a terminal, colors are dropped and other control characters are replaced.

Limits:
- A backlog holds others up while it's read, even if all of its entries are left out. With `--since` alone, nothing is printed until the history has been read through once (rule 13).
- A preallocated log, one that's edited in any way but trimming or appending, and a longer replacement that was already followed under another name may be printed again (rule 2).
- A new file could begin earlier than the old one's last entry, and have an entry with that same time and the same last 1 KiB, as two workers might in one outage. If all of that is there when it's first seen, it's taken for a trim, and its lines up to there are lost (rules 1 and 11).
- A rotated file that was last modified over two days before `--since` is skipped, whatever times it holds (rule 12).
- If a log is trimmed in place, or truncated with no copy under a rotated name, before its history has been printed, the rest of that file is lost. That's reported (rule 12).
- While a window is followed, a file that's rotated again just as it's found may come after its successor, and is then marked late.
- Newer lines don't wait for a disk error to clear, so lines that are recovered afterward come after them (rule 1).
- A file that repeats the start of its log's earlier contents, if those had a timestamp, is held back until it differs, even if a restart wrote it. So is the rest of a cut line (rule 1).
- The guess about quoted dates and right-aligned levels stands, and no option overrides it. At worst, one line with a shallower timestamp, such as a JSON body, turns every later entry of a log into a `+` line if each has a trace (rules 7 and 8).
- A 24-hour log whose message begins with `AM` or `PM` can be misread, unless it's given a `--format` (rule 7).
- Thousands of files merge slowly, and an unfinished line is held in memory.
- `--grep` never gives up on an entry. Each log's latest is held in memory until it has the text or the next begins, however long it grows.
- A left-out entry that's cut inside its timestamp seems to continue the match before it, and can make that late (rule 13).
- A line such as `name - DATE - text [TIME] "GET /"` keeps its first date, since a logger may be quoting a request. So a client that's logged by its host name can choose its time by its user name, and so can any client of a server that leaves quotation marks unescaped (rule 7).
- A client that's written as `[2001:db8::a]:443` can still choose its time by its user name (rule 7).
- If a window starts just as its log is renamed, under a pattern such as `'*.log*'`, the rotated files may be shown under their own names. Rarely, `--once` then misses the newest one in silence (rule 12).

Limits that reviews found, whose inputs are in REVIEWS.md. Lines may be lost or hidden (rules 1 and 12):
- A rotated file is taken for a copy if it's shorter than its log and begins with the same 16 KiB, such as a long banner. Only `--once` says so.
- What's written over a preallocated log's NULs is never printed, once it has 16 KiB of text.
- What a service writes after five quiet minutes is missed, if its log has been deleted or has a successor with a line.
- Without a window, no copy is looked for if the log was empty at the last look. Nor does `--once` look for one if a log is truncated while it's read, which is reported.
- A window misses hourly names such as a.log.2027-01-06_10, Kubernetes' 0.log.20250304-080000, and a.log.1.gz if there's an a.log.1.
- With a window, worker-1 is taken for a rotated file if there's a log named worker. It gets that log's label and options, and may not be followed.
- A window hides whatever continues an entry outside it: a new crash with no timestamp, or entries that a wrong guess has made `+` lines.
- `--from-end --grep` leaves out new frames of an entry that had the text before the start.
- A pipe, or a .gz file without a window, is passed over in silence even if it's named outright.

Lines may be repeated (rule 2):
- After a log is renamed to another matching name, its next copytruncate repeats it or loses unread lines.
- With `--since`, an archive is printed again if it's unpacked beside itself, as by `zcat`, or if any but the newest is put back as its log. So is a small rotated file that gets a line after five quiet minutes and is then compressed.
- A window prints a backup twice if it repeats a rotated file that isn't the next newer one.
- A trim repeats what was kept, if the log was replaced by the same bytes over five minutes before.
- An undated log is printed again if its link is pointed elsewhere for over five minutes, and then back.
- Output to a matching file repeats itself without end after `tee -a`, or after `2>&1 | tee` if a warning comes first.

Lines may be torn or given the wrong time (rules 5 and 7):
- A line is torn if two truncations cut it, or its rest comes over five minutes after one does. Its start is quoted on standard error.
- NULs in the middle of a log, as after a power cut, are held like a half line. Without a window, the entry after them may be glued to an older one, NULs and all.
- `10:00:00-12-INFO` is taken to have an offset, and `Tue Mar  4 10:00:00 12345` to be in the year 1234. `%Z` in a `--format` doesn't read `CET`.
- A date with no year that's over a year old is given a later one.
- One time that's hours ahead makes other logs' entries late, with a warning.
