# behind

Measures how far each reader of a rotated log is behind, from the descriptors that it has open. It
reports each reader's backlog in bytes and whether it's gaining, lists the old logs that every reader
has passed, and warns if retention will remove a log before a reader gets there. It needs Linux, but
no help from the readers, and it changes nothing but its own history, if you ask for one.

## Running it

Build it with `stet release -o out/behind`. Give it the log folder and the readers' process numbers
or names, as their user or as root. This example makes three generations, and a reader that's stuck in
the second:

    mkdir logs
    seq 1000 > logs/positions.log.2; touch -d '90 minutes ago' logs/positions.log.2
    seq 2000 > logs/positions.log.1; touch -d '30 minutes ago' logs/positions.log.1
    seq 500 > logs/positions.log
    sh -c 'head -c 5000 > /dev/null; exec sleep 10' < logs/positions.log.1 &
    sleep 1; out/behind --keep 2 logs $!

It looks twice, five seconds apart, and prints:

    GENERATION       BYTES  LAST WRITTEN          STATUS
    positions.log.2   3893  2027-01-07T07:30:00Z  passed
    positions.log.1   8893  2027-01-07T08:30:00Z
    positions.log     1892  2027-01-07T09:00:00Z  at risk for 4711

    PID   NAME   FILE             OFFSET  BACKLOG  BYTES/S  STATUS
    4711  sleep  positions.log.1    5000     5785        0  not gaining: it read nothing

    Passed by every reader: 1 generation, 3,893 bytes.
    WARNING: 4711 is set to miss 1 generation. positions.log goes in 2.5 h, and the reader isn't reading.

| Option | What it says |
|-|-|
| `--name importer` | Every running process with this name is a reader. It may be repeated, and mixed with numbers |
| `--interval 1m` | How long to watch. Make it longer than the pauses of a reader that works in batches |
| `--keep 24` | Retention keeps this many rotated generations, as logrotate's `rotate 24` does |
| `--max-age 48h` | Retention removes a generation this long after its last write |
| `--rotate-every 30m` | How often the log rotates, if that isn't hourly |
| `--match 'positions*'` | Which names are generations, if the folder has other files too |
| `--trust names`, `--trust times` | Which to believe, if the two disagree or the names give no order |
| `--history FILE` | Where to remember what this run and earlier ones saw |
| `--window 10m` | How far back in the history to measure from, if that isn't 30 minutes |

`behind --name importer --name billing logs` picks the processes whose `NAME` is exactly one of those,
just before its first look. They follow any that were given by number. If no process has one of the
names, its reader may only be restarting, so its position is unknown and nothing is passed:

    PID   NAME      FILE     OFFSET  BACKLOG  BYTES/S  STATUS
    4712  importer  pos.log   50000        0        0  caught up
    ?     billing   ?             ?        ?        ?  position unknown: no running process has this name

The logs' names give their order, and logs whose times disagree with it are in doubt. So is the one with
the plain name, such as `pos.log`, if it has data and two others have newer data. Names like
`pos-0001.log` or `pos.4.log` may count either way, so times order those, and they're all in doubt if
their numbers then both rise and fall. If logs have swapped names, use `--trust times`. Any file can then
pass for a log, so it's refused without `--match`. Give a pattern that leaves out lock files and the like.

It exits with 1 for a retention warning, or else with 3 if any of these is so, or else with 0. It
exits with 2 if it couldn't measure at all.
- A reader's position or speed is unknown or in doubt. That includes a `--name` that picks nobody, and a
  reader that has left a file in doubt or crossed one with data, which may not have been a log.
- A rotated log that would be passed is still being written.
- `--keep` or `--max-age` is given, and a reader has a compressed generation ahead of it. That counts
  at its size on disk, so the reader may need longer than it seems to.
- The history couldn't be saved. Standard error says why.

An offset says what a process has asked the kernel for, and not what it has finished importing. A
reader that uses `pread` or `mmap` never moves its offset, so it seems to be stuck at the start of
its file. "Passed" means that every reader is beyond a log, even one that skipped it. A rotated log
that's seen growing is `still being written` instead. Names change at the next rotation, so
don't act on an old report. To find the name of a removed file that a reader has open, the program
runs `readlink`.

## Running it from cron

Five seconds say little about a reader that works in bursts. With `--history`, each run uses what the
earlier ones saw. This line of a crontab runs it every five minutes, and prints the report, for cron to
mail, unless all is well:

    */5 * * * * report=$(behind --keep 24 --history /var/lib/behind/trucks --name importer /var/log/trucks) || echo "$report"

The file is created if it's missing, but its folder has to exist. Keep it outside the log folder, and
use a separate one for each folder, `--match` and `--trust`. Otherwise it's refused with exit 2, as is
a folder, or a file that's damaged or isn't a history. Remove the file to start again. The readers' table
then looks like this:

    PID   NAME      FILE       OFFSET  BACKLOG  BYTES/S    OVER  STATUS
    4711  importer  pos.log.4   60000   390000      100  10 min  gaining 100 bytes/s
    4712  importer  ?               ?        ?        ?       ?  position unknown: it has no log open; last seen in pos.log.2, 12 min ago

- **Speeds,** and so warnings, go by a reader's earliest usable sighting within the window, since it
  last moved backward. `OVER` is the time measured.
- **A reader with no log open** still causes exit 3, but doesn't hold back the logs that it was last
  seen beyond, however long ago, so long as they haven't changed.
- **A rotated log that has grown** within the window is `still being written`.

The history keeps the looks within the window, and each living reader's latest sighting. For a year of
hourly logs that's about half a megabyte, and as much again for each rotation among those looks. With
100,000 logs and 15 runs in the window, a run takes under 3 seconds besides its interval, and about
500 MB of memory.

## Limits

In these cases a log can be listed as passed too soon, or a backlog or a warning can be wrong.

- **Names that share their first 15 bytes.** Linux keeps no more, so they can't be told apart.
  `--name position-importer` also picks `position-import2`, and then doesn't notice if the importer
  itself isn't running. Give such readers by number, or start them under shorter names.
- **A script may go by its interpreter's name,** such as `python3`, as it does if it's started by
  `python3 importer.py` or `#!/usr/bin/env python3`. Its own name then misses it, and the interpreter's
  picks other scripts too. See what `ps -o comm= -p PID` says, or give it by number.
- **One of several readers with the same name isn't running.** `--name` is content with those that are,
  so a log can be passed while one restarts. So it can if /proc hides another user's process, as with
  `hidepid=2`. Give each reader its own name, and run as root where processes are hidden.
- **A reader that stops.** With `--history`, what it read earlier still counts toward its speed, so it
  may take a whole window to be warned about. Choose a window that's much shorter than retention.
- **A reader that goes back unseen between looks.** It counts as beyond what it was last seen beyond,
  even if it has since gone back to an earlier log and closed it. So it does if the run that saw it go
  back was killed, couldn't save, or overlapped this one. Run often, and remove the history if you
  rewind a reader.
- **copytruncate.** Once the truncated log grows past a reader's old offset, its copy is listed as
  passed, even if the reader never finished it. Rotate by renaming instead, as logrotate's `create`
  does.
- **A writer that's idle between the looks.** A rotated log that it still has open doesn't grow, so it
  can be passed. Make `--interval` longer than the writer's pauses, or with `--history` the window, or
  check with `fuser` that nothing has the log open before you delete it.
- **Old logs read through a child, a mapping, an appending descriptor or an unrelated name.** Those
  aren't seen, so a reader that also follows the live log counts as beyond them. Give the child's
  process number too, and keep old logs in the folder under their series' names. For a reader that
  maps logs or opens them to append, go by its own records and not by "passed".
- **Separate logs named like `truck17.log` and `truck18.log`.** They're taken for generations of one
  log. Measure each by itself, as with `--match 'truck17.*'`, or give each its own folder.
- **A file named otherwise that changes places with the live log at a rotation.** If it was written
  after the live log, it comes before that log until the rotation and after it from then on, which
  changes the backlog of a reader in either. Leave it out with `--match`.
- **A reader in a removed log, where times are wrong.** A rotation may change its backlog if the log
  was removed from the middle of the series, if the reader has several removed logs open, or if a
  compressed log with the same time takes its number. Don't touch rotated logs, and remove the oldest
  first.
- **A late write that the numbers don't show,** with names like `pos-0001.log` or `pos.4.log`. If only two
  numbered logs have data, either order looks right, so the later one can be passed unread. So it can if
  the numbers start again, as hours of the day do, and the write happens to sort them. Name logs like
  `pos.log.3` or `pos-2027010712.log`, where names give the order.
- **An abandoned plain name that still looks live.** A reader left on `pos.log` counts as beyond the newer
  logs while only one of them has data, if `pos.log` is empty, or if a late write leaves fewer than two
  that are newer. Where names form no series, the last written is taken for live if it has no number of
  its own. Remove the old file and restart its readers when the writer changes names.
- **A late write to a removed log that a reader is in.** If its last name was the plain one, or later logs
  have since been rotated past its number, those that aren't compressed can be passed unread. Make the
  writer reopen its log before you remove or compress the old one.
- **Late writes under `--trust times`.** They move a log after unread ones, and two of them can put the live
  log itself among those that are passed.
- **Late writes to the rotated logs that time the next rotation.** If both of the newest get one, or the only
  one does, removals are forecast up to a period too late, and a warning can be missed.

In these cases a log is held back, or a warning is given, needlessly.

- **Numbers that both rise and fall by themselves,** as in `pos-23.log` and then `pos-00.log` and
  `pos-01.log`. Every file is in doubt. Use `--trust times`, or put the date in the names.
- **A reader in a removed log that has no copy.** That can't be told from a copy that isn't recognized, so no
  compressed log is passed until the reader has moved on.
- **A missing or quiet log before the newest rotated one.** The next rotation is then forecast too soon.
- **A new log that's given a removed one's inode.** If it's larger than that one was at a look within the
  window, it may be `still being written` though it isn't. That ends once the look has left the window.
- **Processes whose names can't be read,** as with `hidepid=1`. Any of them may be a reader, so a run with
  `--name` passes nothing and doesn't exit with 0. Run it as root, or give numbers.

## What's proved

The proofs cover the runs that get as far as a report. They take on trust what was read: the files,
the numbers and dates in their names, the processes and their descriptors, and the history.

A *look* is one reading of the folder and the readers, and each run takes two. A *sighting* is a look
that found a reader's position. A *series* is one log's numbered or dated names. Below, every listed
file counts as a log, even one that's in doubt and may be a lock file or the like.

**Readers**
- The readers are the processes that were given by number, and those found running whose names match a
  `--name` in the first 15 bytes. Each counts once, and is measured the same way however it was picked.
- Processes are listed at most once, before the first look, and only with `--name`.
- If a `--name` picks nobody, or a process's name couldn't be read, nothing is passed, the all-clear isn't
  among the retention lines, and the exit code isn't 0.

**Order**
- Every listed file is a generation exactly once, however many names it has.
- The live log comes last, if it has its series' plain name and that isn't a link to a dated or
  numbered one. The others in the series are in order of number or date, whatever their times are.
  With `--trust times`, or with no series, they're in order of time.
- Unless names are trusted, a file with data isn't surely the live log if two of its series' logs have
  newer data. It's then in doubt, or isn't taken for live. That it's the first without `--trust`, and the
  second with `--trust times`, is only tested.
- Where names give the order, a file that's named otherwise is in doubt. So are two that aren't empty
  and whose names and times disagree, unless names are trusted.
- Where names give no order and times aren't trusted, at least one of any two files with data is in
  doubt, unless their names are alike and the older one's has a number.
- Nothing is measured with `--trust times` unless `--match` was given.

**Backlogs**
- A reader's backlog is the rest of its current file plus every later generation. A file in the
  folder is recognized by its device and inode, and not by its name. A later log that has been removed
  with no compressed copy counts once, if the reader has it open.
- A reader is never put beyond a generation that it has open and hasn't finished.
- A reader that's found with no log open has an unknown position.
- Adding one to every log's number and starting an empty live log changes no backlog. That's for a
  folder with only those logs, and without `--trust times`. It holds whatever the logs' times are.
- Nor does any other renaming under `--trust times`, if the logs' times all differ and the live name
  stays on the newest. Both of these are about readers whose logs are all still in the folder.
- In a series, a removed log with a number or a date is never put after a log that's named as a later
  one.

**Passed logs**
- A generation is passed only if every process that was given by number or picked by name was seen
  beyond it, and was the same process at both looks.
- A reader with no log open only counts as beyond a generation with `--history`. Its latest sighting
  must have been surely beyond that file, whose size and time mustn't have changed. It must be the same
  process, and its position mustn't have been unknown since for any other reason.
- Nothing is passed while a reader is at a file whose place is in doubt, or has one open that it hasn't
  finished.
- No compressed log is passed while a reader is in a removed log whose copy wasn't recognized, or has one
  open that it hasn't finished, or has no log open and was last seen so.
- The last generation is never passed, and nor is one whose place is in doubt. Nor is one that was
  already rotated at the run's first look, or at another within the window, and has grown since. Any
  other is passed once every reader is surely beyond it.

**Retention**
- For a reader whose log is in the folder, a speed is the bytes between two sightings over the time
  between them. It isn't proved that the reader read those bytes. It may have skipped some, and the
  earlier sighting may be in a file whose inode has since been reused (REVIEWS.md, bug 3). So a speed can
  be wrong, and the warnings and exit codes below go by it.
- No speed is measured from a file that the reader has left, or across one that has data, if that file was
  in doubt at either of the two sightings.
- A speed is measured from the earliest usable sighting within the window, or else from the run's first
  look. A sighting isn't used if it's of another process, if it has been forgotten, or if the reader was
  seen to move backward since.
- No generation is forecast to last longer than `--keep` or `--max-age` lets it, taking the next
  rotation to be one period after the last write to the newest rotated log, or two after the last write
  to the one before it if that's earlier. Where names give the order, they say which logs those are.
  Otherwise, finding the one before it is only tested.
- If a reader's position and speed are known, and at that speed it won't reach a later generation in
  time, the report has a warning that names the reader, and the exit code is 1. That goes by the order
  above and by sizes on disk, and leaves out empty generations.
- With `--keep` or `--max-age`, a compressed log ahead of a reader rules out the all-clear and exit 0.
  That's only proved for names that end in `.gz`, `.bz2`, `.xz`, `.zst`, `.lz4`, `.Z` or `.zip`. Others
  aren't recognized (REVIEWS.md, bug 2).
- The exit code is 0 only if there's no warning, every reader has a speed and a position that isn't in
  doubt at the second look, no log is `still being written`, and any history was saved.

**The history**
- Without `--history`, no earlier look counts, and nothing is written.
- With it, no other file is saved. Nothing is measured or saved if the file was refused.

The compiler checks that the program changes files in no other way, and it may start no program but
`readlink`.

## What's only tested

- Reading /proc and the folder, telling which descriptors are logs, and looking again during a
  rotation.
- Finding the running processes and their names, leaving out the command itself, the order of the
  readers, and refusing a bad `--name` or a command with no reader.
- That a run by name prints the same report as a run by those numbers, and shares a history with it.
- Reading numbers and dates from names, telling whether names are alike or compressed, choosing the
  series and its live log, and doubting ties and empty files.
- Doubting numbers that both rise and fall, and that a late write to one log gets no unread log passed.
- That a file isn't put in doubt without a reason.
- Rotations of dated or zero-based names, and ones that also remove the oldest log, even while a
  reader is in it.
- Recognizing a removed log's compressed copy, and whether its name lets it be placed for sure.
- Deciding when a speed can be measured and whether a reader moved backward, and the speed of a reader
  in a removed log.
- Which looks the history keeps, that they read back as they were, and that no sighting survives a
  reboot.
- That overlapping runs, kills and power cuts leave the file usable.
- Telling that the history is a folder, in the log folder, damaged or made for something else.
- Naming the log that a reader was last seen in, and how long ago.
- The report's tables, and the rest of its wording. That includes printing "passed" and "still being
  written" beside the right logs, the line about a compressed generation, and never showing an
  unknown position as caught up.

The tests in src/ use a simulated machine, and compare backlogs, passed logs and warnings with plain
models, within a run and over a series of them. The scripts in test/ use real processes, with logs that
are renamed while they're measured, logs that have moved to another disk, runs that overlap or are
killed, processes that come and go while names are looked up, and a year of hourly logs. They also check
that measuring moves no reader and touches no log. A reader in a container hasn't been tested, and NFS,
reboots and names that can't be read are only imitated.
