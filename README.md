# behind

Measures how far each reader of a rotated log is behind, from the descriptors that it has open. It
reports each reader's backlog in bytes and whether it's gaining, lists the old logs that every reader
has passed, and warns if retention will remove a log before a reader gets there. It needs Linux, but
no help from the readers, and it changes nothing.

## Running it

Build it with `stet release -o out/behind`. Give it the log folder and the readers' process numbers,
as their user or as root. This example makes three generations, and a reader that's stuck in the
second:

    mkdir logs
    seq 1000 > logs/positions.log.2; touch -d '90 minutes ago' logs/positions.log.2
    seq 2000 > logs/positions.log.1; touch -d '30 minutes ago' logs/positions.log.1
    seq 500 > logs/positions.log
    sh -c 'head -c 5000 > /dev/null; exec sleep 10' < logs/positions.log.1 &
    sleep 1; out/behind --keep 2 logs $!

It looks twice, five seconds apart, and prints:

    GENERATION       BYTES  LAST WRITTEN          STATUS
    positions.log.2   3893  2027-01-07T07:30:00Z  passed
    positions.log.1   8893  2027-01-07T08:30:00Z
    positions.log     1892  2027-01-07T09:00:00Z  at risk for 4711

    PID   NAME   FILE             OFFSET  BACKLOG  BYTES/S  STATUS
    4711  sleep  positions.log.1    5000     5785        0  not gaining: it read nothing

    Passed by every reader: 1 generation, 3,893 bytes.
    WARNING: 4711 is set to miss 1 generation. positions.log goes in 2.5 h, and the reader isn't reading.

| Option | What it says |
|-|-|
| `--interval 1m` | How long to watch. Make it longer than the pauses of a reader that works in batches |
| `--keep 24` | Retention keeps this many rotated generations, as logrotate's `rotate 24` does |
| `--max-age 48h` | Retention removes a generation this long after its last write |
| `--rotate-every 30m` | How often the log rotates, if that isn't hourly |
| `--match 'positions*'` | Which names are generations, if the folder has other files too |
| `--trust names`, `--trust times` | Which to order the generations by, if the two disagree |

It exits with 1 for a retention warning, or else with 3 if a reader's position or speed is unknown
or in doubt, or else with 0. It exits with 2 if it couldn't measure at all.

An offset says what a process has asked the kernel for, and not what it has finished importing. A
reader that uses `pread` or `mmap` never moves its offset, so it seems to be stuck at the start of
its file. "Passed" means that every reader is beyond a log, even one that skipped it. Names change at
the next rotation, so don't act on an old report. To place a reader whose log has been removed, the
program runs `readlink`.

## What's proved

Given the order of the generations, and the files and offsets that were found:

- A reader's backlog is the rest of its current file plus every later generation. A file in the
  folder is recognized by its device and inode, and not by its name.
- A reader is never put beyond a generation that it has open and hasn't finished.
- A reader with no log open has an unknown position.
- A generation is passed only if every reader's position is known and beyond it. The newest never
  is, and nor is one whose place is in doubt. Any other is, once every reader is surely beyond it.
- Given a reader's speed and the time that each generation has left, the generations at risk are
  exactly the later ones that aren't empty and that it won't reach in that time.

The compiler checks that the program changes no file, and it may start no program but `readlink`.

## What's only tested

Ordering the generations, reading /proc and the folder, looking again during a rotation, placing and
counting removed logs, measuring speeds, forecasting when each log is removed, passing those on to
the warnings, and printing the report. The tests in src/ use a simulated machine, and compare
backlogs and warnings with plain models. The scripts in test/ use real processes, with logs that are
renamed while they're measured, and a year of hourly logs. A reader in a container hasn't been
tested.
