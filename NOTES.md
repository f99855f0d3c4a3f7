# Notes

## Open questions
- Is a reader "in" a removed log that it has open and hasn't finished, if it's placed at an earlier one?
  That log's copy could be passed unread, so by rule 4 it's taken to be, and no compressed log is passed.
- If `pos.log.2` is missing, is `pos.log.3` the log before the newest rotated one? It's taken to be, which
  makes the next rotation due now, and can cause a needless warning.

## Rules that must always hold
1. A reader's backlog is the rest of its current file plus every later generation.
2. Rotating a series changes nobody's backlog, whatever its logs' times are, in a folder with only
   those logs and without `--trust times`. Under `--trust times`, nor does any other renaming, if the
   times all differ and the live name stays on the newest. With wrong times, a reader in a removed log
   is excepted if the log was removed from the middle of the series, if the reader has several removed
   logs open, or if a compressed log with the same time takes its number.
3. A reader with no log open has an unknown position. It's never shown as caught up, and lets a log be
   passed only if it was last seen beyond that very log, unchanged since.
4. A log is listed as passed only when every reader that I named was seen beyond it. That goes for
   `--name` as it does for numbers, so a name that picks nobody, or a process whose name can't be read,
   lets nothing pass.
5. If retention will remove a log before a reader gets there at its present speed, I'm warned. With
   `--history`, that's its speed over the window.
6. Measuring changes no log and disturbs no reader. Nothing changes on disk but the history.
7. A log that was seen growing after its rotation is never listed as passed. That means that a look
   within the window saw it already rotated, and smaller than now. A run's first look always counts.
8. I'm never told that every reader will be in time while one has a compressed log ahead of it.
9. What was seen of one process never counts for another, even with the same number, or after a reboot.
10. Runs that overlap or are killed may lose sightings, but never damage the history.
11. A process that I pick by name gets the same figures as it would by its number.
12. Unless I say what to trust, a late write to one old log never makes an unread log passed, outside
    README.md's limits.
13. A file in doubt that a reader has left or crossed never adds to its speed.
14. Touching the newest rotated log never puts a rotation later than the log before it allows.

## Other rules
### Picking readers
- `--name` picks every running process whose name has the same first 15 bytes, but never the command
  itself. Names are looked up once, just before the first look, and only if there's a `--name`.
- The bytes are compared, even if the 15th is in the middle of a character. So a name that the report
  shows with U+FFFD has to be given as it really is.
- A process that has ended isn't picked, even if its parent hasn't waited for it yet. One that has only
  lost its main thread is. A thread's own name picks nothing.
- Numbers come first, and then each name's processes, lowest number first. A process that's picked twice
  counts once, at its first place.
- A name that picks no process gets a row after the others, with no number and an unknown position.
  Nothing is then passed, retention isn't checked for it, and the exit code is 3 unless there's a warning.
  If some process's name couldn't be read, every name gets such a row, besides those that it picked.
- An empty name, one with a `/`, and a command with neither a number nor a name are refused before
  anything is measured or written.

### Order
- Every regular file directly in the folder is a generation, unless it's hidden or `--match` leaves
  it out. Links are followed, and a file with several names counts once.
- Names such as `a.log.3` count backward, and names such as `a.log-2027010708` or
  `a-2027-01-07.log` count forward. The largest such series is the log, and its plain name comes last.
- In a series, names give the order, and backlogs and forecasts follow it. Files whose names and
  times of last write disagree are in doubt, unless names are trusted.
- A series' plain-named file that has data is in doubt if two or more of the series' logs with data were
  written after it. It still comes last, and puts no other file in doubt. With `--trust times` it's placed
  by its time instead, and `--trust names` believes its name.
- A file that's named otherwise is placed by its time, and its place is in doubt. The live log comes
  after it until that's rotated, and may then come before it.
- With no such series, or with `--trust times`, times give the order. Ties and empty files are in doubt.
- `--trust times` is refused without `--match`, before anything is measured. Any pattern will do, even
  `*`, and a file that fits it isn't doubted for its name.
- With no such series and no `--trust times`, every file is in doubt unless those with data look like
  one log's: their names differ only in numbers, and only the newest may have none. `--trust names`
  can't order them, so it leaves them in doubt too. Separate logs with such names are taken for one.
- With no such series and no `--trust times`, every file is also in doubt if the numbers in the names of
  those with data both rise and fall, in order of time and then of name. Several in a name are compared
  from the left, and a name that runs out first is the lower. A compressor's suffix has none. The newest
  is left out if it only has numbers that all the others begin with, as `depot7.log` does after
  `depot7-0001.log`. Backlogs still follow the times.
- A file in doubt counts in backlogs, but is never passed. While a reader is in one, or has one open
  that it hasn't finished, nothing is passed.

### Positions
- Only descriptors that can read count, and not one that's open for reading and appending.
- A reader with several logs open is at the earliest. It has left one that it read to the end only if
  it also has the very next one open.
- A log that was removed from the folder is still a position while it's open. It's placed by its time,
  but in a series never after a log that's named as a later one. If its time would put it there, its
  place is in doubt. With no series and no `--trust times`, so it is if its time puts it after another
  log, and the numbers both rise and fall with its last name among them. If it has a compressed copy,
  that name follows the copy's, and the later logs are left out.
- A removed log's compressed copy is neither passed nor counted in that reader's backlog. Another
  removed log that it has open counts once, if it's later or was last written at the same time.
- A compressed copy is only recognized if it kept the log's time, as gzip and xz do. Otherwise it
  may count as a later generation, which makes the backlog too large and can cause a needless warning.
- While a reader is in a removed log whose compressed copy isn't recognized, or has one open that it hasn't
  finished, no compressed generation is passed. Nor does such a sighting let one be passed later. That
  includes a log that never had a copy, and by itself it doesn't change the exit code.
- A position is also unknown if the offset is past the end of the file, if the reader has a rotated
  log of this name open in another folder, or if another process takes its number meanwhile. That
  can't be ruled out for a reader whose descriptors couldn't be read at the first look.
- That other folder may be on any disk. If the logs form no series, a file there counts as one of
  them if it fits `--match`, has a number, and differs from a log's name only in numbers.
- A `.nfs…` file in the folder is a removed log to a reader that has it open. Its place is in doubt
  unless times are trusted.
- Only the named process's descriptors are looked at, and not its children or its mappings. A number
  that's given twice counts once. The name of a removed file is found by running `readlink`.
- A file with an unrelated name isn't a log if it's hidden, outside `--match` or in another folder.
- A rotation by copying and truncating isn't detected once the log has grown past a reader's offset.
- The report describes the second look. A look is retried for about half a second if names change
  during it, and then the command fails.

### Logs that are still being written
- A generation that would be passed, but wasn't the newest at an earlier look and is larger now, is
  `still being written`. It isn't counted as passed. Backlogs and the others are unaffected. The earlier
  looks are the run's first, and with `--history` all those within the window, even before a reboot.
- So is the newest at that look, if it had a rotated name then and a log has the live name now, or if
  the log that's surely the newest now was there under its name then.
- A log that hasn't grown since those looks is taken to be finished.
- The looks are compared by device and inode, so a new log that has been given a removed one's inode
  can get that status needlessly.

### Speeds and retention
- The retention schedule is given by `--keep`, `--max-age` and `--rotate-every`. With neither limit,
  the report says that retention wasn't checked.
- A reader is gaining if it read something and its backlog shrank over the time that's measured.
- A speed can't be measured from a sighting if the reader has moved backward since, or if a log ahead of
  it has been removed, compressed or cut short. Nor can it if the reader was then in a file in doubt and
  has left it, or has since crossed one that has data. Doubt at that sighting or at the second look counts.
- With `--history`, the earliest sighting within the window that's left is used. If there's none, the
  speed is unknown, for the reason that the run's own two looks give. Retention then isn't checked for
  that reader, and the report says so.
- A compressed generation counts at its size on disk, in backlogs and in warnings. If a reader has no
  warning, and its backlog counts one that's later than its current file, the report says that
  retention couldn't be checked for it, and why. That includes an empty one, one in doubt, and a
  removed one that it has open, but not its own file's copy.
- The next rotation is taken to be the earlier of two times: one period after the last write to the newest
  rotated log, and two periods after the last write to the one before it, if there is one. A time that's
  past means now. If no file has the live name, the newest is taken to be live.
- In a series, names say which those two logs are. The second has an earlier number or date, even if some
  are missing in between. With no series and no `--trust times`, an empty file that isn't named like the
  logs doesn't count in finding the second.
- Every later file counts toward `--keep`, even one in doubt, so strays make a forecast too early.
- Only generations that exist now are forecast. The file that a reader has open isn't at risk, and nor
  is an empty one. Arriving just as a log is removed counts as too late.
- A reader that's stuck in the live log gets no warning until a generation is ahead of it.

### The history
- The window is counted back from the second look, and includes a look that's exactly that old. Times
  count from the machine's start, so setting the date changes nothing, except across a reboot.
- A reader's latest sighting may be the run's own first look, but only with `--history`.
- A reader with no log open isn't beyond a generation whose own place was in doubt at that sighting.
- It was last seen in `a removed log` if any run since has missed that log, or if it was compressed. So
  it was if the inode now has a newer name, or a new name and fewer bytes, as a new file would.
- A position that's unknown for any other reason, at either look, forgets the earlier sightings. So does
  the reader's end, even if its parent hasn't waited for it yet.
- Runs with different windows may share a history. A look is kept while it, or an earlier one, is within
  the window of the run that took it or of the run that's saving. After that, only each living reader's
  latest sighting is.
- Runs that overlap each add their looks to the file. One that has waited 30 s for its turn gives up,
  which is a failure to save. A run that couldn't measure saves nothing.
- FILE also counts as in the log folder if a link leads from either to the other, or if it has a second
  name there. A folder inside the log folder will do. FILE's own folder is never created.
- A folder is known by its full path with links resolved. So one that has been renamed is another folder,
  and one that was made again at the same path isn't. Giving no `--match` is the same as `*`.
- While the history is saved, there's a hidden lock and a hidden copy beside it. The next run removes
  any that a killed run left.
