# Notes

## Rules that must always hold
1. Every entry that the options ask for is printed once, with all of its lines, in the order that its file has it. That holds whichever of its log's files has it, however that's rotated, whether or not it begins with NULs, and even if new lines are so like old ones that they might pass for a trim. An entry that the window or `--grep` leaves out has none of its lines printed.
2. The stream is in time order, apart from entries marked late. An entry is marked only if one with a later time has already been printed, so one that's left out never makes another late.
3. An entry is placed by its own timestamp, whatever its level, its client's address or user name, or the hour of the day. Its log's options apply whichever of its matched names that's shown under.
4. A stack trace stays with its entry, with no other file's lines inside it, unless its writer stalls or it never ends. Its later lines are then a `+` piece with its own entry's time. A frame is never shown under another file's entry once its own file has had one, and a date that's quoted in a chained exception neither tears the trace nor makes other entries late.
5. A half-written line isn't printed until its ending arrives.
6. Neither a silent file nor an entry that's left out delays another entry by more than the limit.
7. Nothing is passed over in silence if it's a name that matches nothing, a rotated file that's needed and can't be read, or a matched log that `--once` takes for a copy. A copy among a window's rotated files isn't named.

The limits in README.md and at the end of this page are the known exceptions, which the owner has accepted.

## Other rules
Waiting and order:
- An entry's hold counts from when its last line was seen. It goes sooner once every log has a complete entry waiting.
- A backlog isn't silence, and is merged exactly however long that takes.
- Entries with equal times go in the order they were seen, and then in the order their logs were found.
- An entry that's out of order within its own file keeps its place there, and is marked late.
- An entry seems complete once another follows it, its log has ended, or it hasn't grown for a tenth of the limit. If half a line follows it, that's the whole limit.
- The limit holds even if a trace is still being written as another file's entry reaches it. A trace that grew within the last tenth of the limit, or is followed by half a line, stays whole and is marked late. Otherwise it's printed in its place, and any later lines follow as a `+` piece with the same time.
- An entry that keeps growing is printed in pieces of 1 MiB or 10 seconds.

Entries and times:
- A line continues the entry before it if it's indented, has no timestamp, or only quotes one.
- A timestamp that's deeper in its line than the last entry's is only quoted, unless the line directly above has one just as deep. Two such lines mean that the log has changed its layout, and the second begins an entry if its time is later than the last entry's. An exception's name, such as `ValueError:` or `IOException:`, outweighs any other words.
- Prose is any word of two or more letters, except a level, an IPv4 or IPv6 address, a `key=value` or what's in square brackets. The known levels are the usual ones in any case, and a single capital. `Error:` isn't one, and nor are syslog's `err`, `crit`, `alert`, `emerg` and `panic` before a colon. In a line with no known level, one word in capitals is taken for its level.
- Spaces that only right-align a level, as in `    INFO`, aren't indentation, if that's the log's first entry or is aligned like earlier ones.
- An access log's line is an entry at the bracketed time before its quoted request. It's known by its client's address or name, and the dash after that.
- Until a log shows a timestamp, each unindented line is an entry with no time. Such an entry goes before any that have one, and is never late.
- A time over a minute ahead of this machine's gets a warning. One over 26 hours ahead counts as no time.
- A date with no year is the latest that doesn't begin over 26 hours from now.
- In the hour that's repeated when the clocks go back, a time is of the second pass if that's within a minute of now. So is one that's over a minute before the log's last, unless the first pass is nearer to now.
- Zone abbreviations other than UTC and GMT are ignored, and so is a bare `+03` after a space. A year that follows one counts if it fits the weekday. An hour before ten may be padded with a zero, a space or nothing. `AM` and `PM` may follow the time, and count only in capitals, as a word of their own.

Finding files:
- It starts with what the files already hold, since an outage has usually begun before anyone looks. `--from-end` skips that, except in a file that's taken for a copy at first.
- Only regular files are followed, through links if need be. Names that end in .gz, .bz2, .xz, .zst, .lz4 or .zip are left out, except that .gz is read with a window. A match that ends in a rarer compression's suffix, as shop.com.br does, is read.
- Each pattern that matches nothing at the start is named once on standard error, and its file is still picked up if it appears. One with braces counts as one. It isn't named if it matches only what's left out, or what another pattern has matched. A link to nothing is no match, except as a missing log.
- A file that's matched by several names, through links, is shown under the first, and an option may name any of them. It gets a new link's options from when that's found, and keeps them if the link moves on. If the log's own name is a link that moves, each file that it has led to has the options for its own names.
- A file that can't be read is reported once, and tried again.
- Output that comes back through a pipe is known as a file that comes, after the start, to begin with the first line that this run printed, or that line's first 16 KiB. It's named once. Any other saved stream is merged like a log.

Rotation:
- A rotated file keeps its log's label. Without a window, one that was rotated before the program started is a log of its own. An empty file or a copy that's named after a log, such as app.log.tmp, joins that log if it's renamed over it.
- While a rotated file and its successor are both written to, their entries are merged by time. Lines before the new file's first timestamp continue the old file's last entry. If the old file wasn't written to after its rotation, all of its entries come first. A write that's seen together with the rotation counts as after it, unless the log has no timestamps.
- A rotated file is waited for until the limit has passed since its successor's first entry. If it's written to after that entry, it's waited for until it's closed.
- A file that no longer matches is closed after five quiet minutes, provided that it's deleted or its successor has been written to. The last 256 that were closed are recognized if they come back.
- Contents that come and go unseen, as while the output is blocked, are found only if a pattern matches their new name, or there's a window and it's a rotated file's name.

Copies, trims and truncation:
- A file is a copy, and isn't printed, while its bytes repeat those of a log that it's named after, as app.log.1 and app-2.log are after app.log. A link has its target's name too. Unless the log has timestamps, both have to be in one folder. Once it differs, it's printed from its start. Naming a copy doesn't change the exit code. While the log can't be looked at, its copy waits. If the log has never been read, the copy is a log of its own.
- A file's first 16 KiB, here and in README.md, count from the end of any NULs that it begins with. A copy has just as many NULs as its log, and a file that has nothing else counts as empty. They take time to read, but no memory.
- A log with timestamps that's replaced by the same bytes and more carries on where it was. One that's edited in any way but that or a trim is read as new. While the replacement only repeats an earlier file of the log, nothing of it is printed, and the old file is still followed.
- A log counts as trimmed if its new contents begin earlier than its last entry, and hold the last 1 KiB that was read, unchanged and in just one place. That has to end in an entry with the last one's time. It carries on from there, and its old file is still followed.
- Earlier contents with no timestamp at all never make their replacement, under the log's own name, count as a copy. So each restart of a crash loop is shown, and so is an editor's save of such contents. If a dated log is emptied and refilled with just the same lines between two looks, only its file's times show that: `touch` isn't taken for it, but `touch -m` is. If it's refilled with those and more, it seems to have only grown. A quoted date counts as a timestamp here. Contents that are only half a line are still carried on from.
- After a truncation, unread lines are recovered from a copy beside the log or the file that it links to, whether or not a pattern matches it. If there's none, or it ends too soon, the bytes known to be lost are reported. If the disk fails meanwhile, that's reported and tried again.
- A line that truncation cuts is joined to the first line after it, unless that has a timestamp. Even then it's joined if the cut could have come before that timestamp, and the line doesn't begin with the first half over again.

The window:
- The window includes `--since`, and ends just before `--until`. `--from-end` is refused with either, and with `--once`.
- A TIME may have seconds and a fraction, `T` for the space, and `Z` or an offset. Otherwise it's in this machine's zone, and in a repeated hour it means the wider window. A date alone is its midnight.
- A TIME that the clocks skip is the moment when they jump. A time of day with an offset is on today's date in this machine's zone.
- The entries in the window are merged and marked late as if no other had been written.
- Lines that have no entry to continue count as an entry with no time. One that's written after the start is printed.

Rotated history, with a window:
- A log's rotated files are those in its folder that have its name, then `.` or `-`, a number or a date, and perhaps `.gz`. They're read with its options, whether or not a pattern matches them, and merged by time, the older first on a tie. A link has those beside its target too. They're still read if the log itself can't be.
- A date in a name is 20250304 or 2025-03-04, and the first kind may go on with the hour, minute and second. Any other digits are a number. Where a log has both, the numbered files count as older.
- A log that's gone is found if a pattern would match it, as `'*.log'` finds c.log.1 as c.log, and that pattern then counts as matched. But while a log is missing, a file that a pattern matches is a log of its own, as worker-1 is under `'worker*'`.
- A missing log has the label, options and place among ties that it would have had, even if its name is a link to nothing. Its pattern is still named if every file that's named like a rotated one is matched itself. Once a log has been seen, those files are its rotated ones, even if it goes missing again.
- If a missing log is put back from its newest rotated file, it carries on where that ended.
- A rotated file is a copy, and isn't printed, if the log itself, or the next newer file that isn't empty, begins with all of its bytes.
- Lines before a file's first timestamp continue the next older file's last entry. They're left out if that file was skipped or couldn't be read to its end.
- A file of the history that can't be read is tried a few times at once, and not again after it's been named.
- What comes before the damage in a .gz file is printed. A wrong checksum shows only at the end, so such a file is named, but its lines may be garbled.
- With `--since` alone, the newest rotated file is followed too, and so is any that was written in the five minutes before the start, unless it's compressed. What's added to another isn't read.
- A rotated file that turns up after the start is read if its first 16 KiB are new, and a gzip copy gives up what a truncation took. A gzip file is called damaged once it's been so for two seconds. If a log appears after the start, its rotated files are read then, oldest first.
- Any other .gz file that a pattern matches is a log of its own, and is read whatever its age. One that appears later is read once it's been unchanged for two seconds. It isn't printed if its first 16 KiB repeat a log that it's named after. Of two such .gz files that begin alike, the longer is read, under the label of the one that was found first. A rotated file that's there both plain and as .gz is read plain, and the .gz file counts as its copy.

Searching (`--grep`):
- The entries that have the text are merged and marked late as if no other had been written. So a log that writes only others is waited for like a silent one. Finding nothing isn't an error.
- If the text comes after the writer has stalled, the entry is printed then, from its first line. It's marked late if its place has passed.
- Lines that have no entry to continue are judged together, as one entry. What `--from-end` skips isn't searched, so the rest of an entry that began before the start is judged by itself.
- TEXT is compared byte for byte, and needn't be UTF-8. It's looked for within one line as the log has it, so the time and label that are printed aren't searched. A color code in the middle of a word keeps it from matching, even on a terminal.
- The argument after `--grep` is its TEXT, even if it begins with a dash. One that's empty or has a line break or a carriage return is refused.

Output:
- A line whose ending never comes stays out of the stream, and is quoted on standard error when its file is closed or the program ends. Of one over 1,000 bytes, the quote has the whole characters in the first 1,000, and then its full size.
- SIGINT, SIGTERM and SIGHUP print the entries being held, but give up on a large backlog. The program then ends by that signal.
- A pipe or a file gets each line's bytes unchanged, apart from leading NULs. On a terminal, colors are dropped and other control characters are replaced.

## Limits
These are in addition to those in README.md.

Timestamps:
- No option overrides the guess about quoted dates and right-aligned levels. At worst, one line with a shallower timestamp, such as a JSON body, turns every later entry of a log into a `+` line if each has a trace.
- A line such as `name - DATE - text [TIME] "GET /"` keeps its first date, since a logger may be quoting a request. So a client that's logged by its host name, or with a name in place of the first dash, can choose its time by its user name, and so can any client of a server that leaves quotation marks unescaped.
- A client that's written as `[2001:db8::a]:443` can still choose its time by its user name.
- `10:00:00-12-INFO` is taken to have an offset, and `Tue Mar  4 10:00:00 12345` to be in the year 1234. `%Z` in a `--format` doesn't read `CET`.
- A date with no year that's over a year old is given a later one.
- One time that's hours ahead makes other logs' entries late, with a warning.

Finding files and following rotations:
- A pipe, or a .gz file without a window, is passed over in silence even if it's named outright.
- What a service writes after five quiet minutes is missed, if its log has been deleted or has a successor with a line.
- An undated log is printed again if its link is pointed elsewhere for over five minutes, and then back.
- Newer lines don't wait for a disk error to clear, so lines that are recovered afterward come after them.

Copies and truncation:
- A rotated file is taken for a copy if it's shorter than its log and begins with the same 16 KiB, such as a long banner. Only `--once` says so.
- A file that repeats the start of its log's earlier contents, if those had a timestamp, is held back until it differs, even if a restart wrote it. So is the rest of a cut line.
- Without a window, no copy is looked for if the log was empty at the last look. Nor does `--once` look for one if a log is truncated while it's read, which is reported.
- After a log is renamed to another matching name, its next copytruncate repeats it or loses unread lines.
- A line is torn if two truncations cut it, or its rest comes over five minutes after one does. Its start is quoted on standard error.

Trimmed and edited logs:
- A new file could begin earlier than the old one's last entry, and have an entry with that same time and the same last 1 KiB, as two workers might in one outage. If all of that is there when it's first seen, it's taken for a trim, and its lines up to there are lost.
- A trim repeats what was kept, if the log was replaced by the same bytes over five minutes before.
- A preallocated log, one that's edited in any way but trimming or appending, and a longer replacement that was already followed under another name may be printed again.

NULs:
- What's written over a preallocated log's NULs is never printed, once it has 16 KiB of text.
- NULs in the middle of a log, as after a power cut, are held like a half line. Without a window, the entry after them may be glued to an older one, NULs and all.

The window and its history:
- A window misses hourly names such as a.log.2027-01-06_10, Kubernetes' 0.log.20250304-080000, and a.log.1.gz if there's an a.log.1.
- With a window, worker-1 is taken for a rotated file if there's a log named worker. It gets that log's label and options, and may not be followed.
- If a window starts just as its log is renamed, under a pattern such as `'*.log*'`, the rotated files may be shown under their own names. Rarely, `--once` then misses the newest one in silence.
- If a log is trimmed in place, or truncated with no copy under a rotated name, before its history has been printed, the rest of that file is lost. That's reported.
- While a window is followed, a file that's rotated again just as it's found may come after its successor, and is then marked late.
- With `--since`, an archive is printed again if it's unpacked beside itself, as by `zcat`, or if any but the newest is put back as its log. So is a small rotated file that gets a line after five quiet minutes and is then compressed.
- A window prints a backup twice if it repeats a rotated file that isn't the next newer one.
- A window hides whatever continues an entry outside it: a new crash with no timestamp, or entries that a wrong guess has made `+` lines.

Searching and leaving entries out:
- `--from-end --grep` leaves out new frames of an entry that had the text before the start.
- A left-out entry that's cut inside its timestamp seems to continue the match before it, and can make that late.
