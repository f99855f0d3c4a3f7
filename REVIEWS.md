# Reviews

Bugs 1, 5, 6 and 8 have since been fixed, and so has the late write that put off every forecast removal.
Bugs 2, 3, 4, 7 and 9 are still open.

## 2027-01-07, after `--name`

I ran the built program on real processes and files. These gave no wrong answer and no panic: picking
by name and by number, long names and names with control characters or bad UTF-8, the command's own
name, odd file names, times far in the past and future, the largest `--keep`, a history that's cut
short or reached through a link, and 20 runs at once on one history. A reader with 8,760 logs open took
2 s, and one with 1,000 removed files open took 4 s. I didn't try other users, `hidepid`, containers,
NFS or a reboot.

Below, "the usual logs" are `pos.log.1` to `pos.log.4`, of 100,000 bytes each and last written 30
minutes ago, 90 minutes ago and so on, and `pos.log`, of 50,000 bytes.

### Bugs, worst first

**1. A file that isn't a log inflates a reader's speed, and its warning turns into an all-clear.**
Both cases run `behind --interval 1s --keep 4 logs PID` on the usual logs and one other file.

- *A file that the reader never opens.* Add `error.log`, of 20,000 bytes and last written 3 hours ago.
  Between the looks, the reader goes from offset 99,995 of `pos.log.4` to offset 5 of `pos.log.3`.
  - Right: it read 10 bytes, so it's warned about, with exit 1 (NOTES.md, rule 5). Without `error.log`
    the program says so: `9.98` bytes/s, and `set to miss 3 generations`. A speed that's called unknown
    or in doubt, with exit 3, would be fair too.
  - Seen: `gaining 19973 bytes/s`, `every reader reaches these generations before retention does`, and
    exit 0.
- *A file that it has open for a moment.* Add `trucks.csv`, of 300 bytes and last written 2 days ago. The
  reader is stuck at offset 20,000 of `pos.log.2`. At the first look only, it also has `trucks.csv` open,
  at offset 10.
  - Right: it read no log, so it's warned about, as it is if it doesn't open `trucks.csv`. Or else the
    exit code is 3, which README.md promises for a speed that's in doubt.
  - Seen: `gaining 219905 bytes/s`, the all-clear, and exit 0. With `--history`, a run that saw
    `trucks.csv` open does the same to a later run that didn't.

Both reports mark the extra file as in doubt, but the cron line mails nothing after exit 0.

**2. The all-clear is given with compressed logs ahead, if they end in `.lzma`, `.lzo`, `.lz`, `.zstd`,
`.br` or `.7z`.** Make `pos.log-2027010711.lzma` to `pos.log-2027010714.lzma`, of 10,000 bytes each and
an hour apart, the last from 30 minutes ago, and `pos.log`. The reader is in the oldest, and reads 100
bytes between the looks. Run `behind --interval 1s --keep 4 logs PID`.
- Right: `Retention couldn't be checked for PID, since a compressed generation is ahead of it`, and exit
  3, as with `.gz` (rule 8). Neither README.md nor NOTES.md limited that rule to certain compressors.
- Seen: the all-clear, and exit 0. The live `pos.log` is also said to be `not named like the others`.
  With names such as `pos.log.3.lzma` the all-clear is printed too, though the exit code is 3.

**3. With `--history`, a speed is measured from a removed log whose inode the live log now has.** On
ext4, rotate as logrotate's `compress` and `create` do: rename `pos.log`, start a new one, let the reader
move to it, and gzip the old one. Each log grows to 100,000 bytes, and the reader keeps up. Run
`behind --history h logs PID` when each is 1,500 bytes long, and again before it's rotated. It takes two
rotations within the window. I left 65 s between them, since this disk doesn't reuse an inode sooner,
and the fourth live log got the inode of the second.
- Right: the reader read 200,000 bytes in those 130 s, or about 1,540 bytes/s. Or else that sighting
  isn't used, as happened when the inodes differed.
- Seen: `BYTES/S` is `0`, over `2 min`. The only effect of a reused inode that README.md gave is a
  needless `still being written`.

**4. A reader whose main thread has ended is said to have no log open.** A C program named `importer`
starts a thread, and calls `pthread_exit` in `main`. The thread reads `pos.log.3` of the usual logs at 10
bytes/s. Run `behind --interval 1s --keep 3 --name importer logs`.
- Right: it's in `pos.log.3` and `set to miss 3 generations`, with exit 1. The program says so if it's
  given the thread's number, and NOTES.md counts such a process as running.
- Seen: `position unknown: it has no log open`, which is false, no warning, and exit 3. Nothing is
  passed.

### For the owner to decide

These follow README.md or NOTES.md, but could hurt. I saw each of them.

A log is listed as passed, though a reader hasn't read all of it. The exit code is 0 unless noted.
- One of two importers named alike is down. All four logs were passed, with the all-clear, although the
  history had just seen that importer in the oldest. The recommended cron line is open to this at every
  restart. Should a reader that the history knew by that name hold logs back for a while?
- After copytruncate, once the live log has grown past the reader's offset.
- A writer has a rotated log open, but is idle. Without `--history`, a log that one run calls `still
  being written` is passed by the next, with the late bytes in it.
- A reader has an old log mapped, and the live one open. It's also called `caught up`.
- `truck17.log` is passed because a reader is in `truck18.log`.
- A reader went back to an old log and closed it between two runs with `--history` (exit 3).

The all-clear is given, with exit 0, for a reader that's in trouble.
- It's in a removed log, and retention has already removed the next one too. Nothing mentions the loss.
- It's stuck in the live log, or with `--history`, it stopped after a burst within the window.
- It's stuck in `pos.log.2`, and closes a finished `pos.log.4` between the looks. The jump counts as
  reading: `gaining 119780 bytes/s`. This is close to bug 1, but no file is in doubt.

Others:
- A reader that has only an empty `importer.lock` open, in a folder of dated logs, is `caught up` and
  gets the all-clear. The report does say that its file is in doubt, and the exit code is 3.
- A log that's a link to nowhere, as when an archive disk isn't mounted, drops out of the backlog without
  a word. A link to itself stops the run with exit 2.

## 2027-01-07, a second review of the same code

I looked where the first review didn't, again with the built program on real processes and files. Its
four bugs are still open, so the numbers go on from 5. "The usual logs" are as above.

These gave no wrong answer and no panic: a reader in a log that `gzip`, `xz`, `bzip2`, `zstd` or `lz4`
has replaced, rotation by `savelog`, very short and long durations, 20 odd paths for the history, a save
that runs out of room, a full or closed standard output, signals during the interval, and a `PATH` with
no `readlink`. With 8,760 logs and a history, 200 readers took under 1 s. A reader with 10,000 other
descriptors took 2 s. I didn't try other users, `hidepid`, containers, NFS or a reboot either.

### Bugs, worst first

**5. A late write gets unread logs passed, if their names are numbered in a way that isn't a series.**
Make `pos-0001.log` to `pos-0005.log`, of 100,000 bytes each and an hour apart, the last written just now.
The reader is at offset 20,000 of `pos-0001.log`, and reads 100 bytes between the looks. Append 100 bytes
to `pos-0001.log`, then 100 to `pos-0005.log`, and run `behind --interval 1s --keep 4 logs PID`.
- Right: the reader hasn't reached `pos-0002.log`, so nothing is passed (rule 4), and its backlog is
  about 480,000. Or else the order is in doubt, as README.md says of logs whose times disagree with their
  names. With names like `pos-2027010711.log`, the backlog is right and nothing is passed.
- Seen: `pos-0002.log` to `pos-0004.log` are `passed`, the backlog is about 180,000, nothing is in doubt,
  and there's the all-clear and exit 0. It's the same with a `--history` that saw the true order a second
  before, and with names like `pos.log.1799323200` (seconds since 1970) or `pos.4.log`.

NOTES.md does say that times order such logs, but README.md's limits don't give this way to lose them.

**6. An old file with the plain name is surely the newest, so every later log is passed.** The writer has
changed from `pos.log` to dated names, and the reader still follows `pos.log`. That has 100,000 bytes, and
was last written 4.5 hours ago. `pos-2027010712.log` to `pos-2027010715.log` have 100,000 bytes each and
are an hour apart, the last written just now. The reader is at the end of `pos.log`. Run
`behind --keep 24 logs PID`.
- Right: it has read none of the dated logs, so none is passed (rule 4). NOTES.md puts the plain name
  last, but also says that files whose names and times disagree are in doubt, which means exit 3.
- Seen: all four are `passed`, nothing is in doubt, the reader is `caught up`, and there's the all-clear
  and exit 0. If the newest dated log grows between the looks, the exit code is 3, but three are passed.
- Likewise, swap the names of `pos.log` and `pos.log.4` in the usual logs, with the reader at offset 20,000
  of the old `pos.log.4`. Its backlog is 80,000 in place of 430,000, with the all-clear and exit 0. The
  other four files are in doubt, but not its own. With `--trust times --match 'pos*'`, which README.md
  advises for swapped names, those four unread logs are passed.

**7. A reader that opens and closes another file is sometimes said to be closed to this user, and loses
its warning.** A Python reader is stuck at offset 20,000 of `pos.log.2` in the usual logs. In a loop, it
opens `checkpoint` outside the folder with mode `r+`, writes a line, calls `fsync`, closes it and sleeps
10 ms. As the same user, root, run `behind --interval 5ms --keep 4 logs PID` 1,000 times.
- Right: every run gives a backlog of 230,000, a warning and exit 1 (rule 5). The log's descriptor never
  changes, and 1,000 runs on a reader that doesn't touch `checkpoint` all said so.
- Seen: 10 runs gave an unknown position, no warning and exit 3. Seven said `only its own user or root may
  look at it`, and three `the first look failed, so another process may have taken its number`. With a
  1 ms sleep it was 40 runs, and three of those said `its descriptors couldn't be read`. With `--history`,
  one such run also forgets the reader's sightings, and `OVER` starts again from nothing.

**8. The compressed copy of the log that a reader is in is passed, if that log had a late write.** The
reader is at offset 100 of `pos.log.1` in the usual logs, and the writer still has it open. Run
`gzip logs/pos.log.1`, and then let the writer add 100 bytes and close it. Write to `pos.log`, rotate once,
and run `behind logs PID`.
- Right: `pos.log.2.gz` isn't passed, since the reader has read only 100 bytes of that generation (rule 4).
  NOTES.md says that a copy is never passed, and that one that isn't recognized counts as later. It isn't
  passed before the rotation, or without the late write.
- Seen: `pos.log.2.gz` is `passed`, with exit 0. It's the only copy that would outlast the reader. The
  other four compressors give the same.

**9. A removed scratch file counts in a backlog, and nothing in the report shows it.** The reader is at
offset 20,000 of `pos.log.2` in the usual logs, and reads 100 bytes between the looks. It has also made
`logs/tmpab12` for reading and writing, and removed it, as temporary files are. That has 5,000,000 bytes,
and its offset is at the end. Run `behind --interval 1s --keep 4 logs PID`.
- Right: a backlog of 229,900 (rule 1), the all-clear and exit 0, as without that file. Or else the report
  names the file and says that it's in doubt, as it does for one that's still in the folder.
- Seen: a backlog of 5,229,900, though the listed logs add up to 450,000, and `set to miss 2 generations`,
  with exit 1. Nothing is said to be in doubt.

### For the owner to decide

These follow README.md or NOTES.md, but could hurt. I saw each of them.

- A late write to the newest rotated log puts off the forecast of every removal. A reader at offset
  20,000 of `pos.log.4`, at 22 bytes/s with `--keep 4`, is `set to miss 2 generations`. Append 10 bytes to
  `pos.log.1`, and it gets the all-clear and exit 0. README.md's limits don't mention it.
- With logrotate's `olddir`, neither folder gives an answer. On the live log's folder, a reader in an old
  log is unknown. On the old logs' folder, one at the end of `pos.log.1` is `caught up`, with exit 0,
  though it has all of `pos.log` to read.
- A log that's moved away under its plain name, as to `old/14/pos.log`, drops out of the backlog. A reader
  that has barely begun it, and is at the end of the new `pos.log`, is `caught up`, with exit 0.
- With dated names, no live name and `--history`, an `error.log` that was written after the current log at
  one look makes that log `still being written` once the next has begun, with exit 3. It had no late write.
- One run with a long `--window` makes the history keep every later look for that long, whatever window
  the later runs give. With 8,760 logs, after one run with `--window 24h`, memory grew by 2 MB a run, to
  338 MB at the 150th. The file stayed at half a megabyte.
