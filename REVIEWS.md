# Reviews

## 2027-01-07, after `--name`

I ran the built program on real processes and files. These gave no wrong answer and no panic: picking
by name and by number, long names and names with control characters or bad UTF-8, the command's own
name, odd file names, times far in the past and future, the largest `--keep`, a history that's cut
short or reached through a link, and 20 runs at once on one history. A reader with 8,760 logs open took
2 s, and one with 1,000 removed files open took 4 s. I didn't try other users, `hidepid`, containers,
NFS or a reboot.

Below, "the usual logs" are `pos.log.1` to `pos.log.4`, of 100,000 bytes each and last written 30
minutes ago, 90 minutes ago and so on, and `pos.log`, of 50,000 bytes.

### Bugs, worst first

**1. A file that isn't a log inflates a reader's speed, and its warning turns into an all-clear.**
Both cases run `behind --interval 1s --keep 4 logs PID` on the usual logs and one other file.

- *A file that the reader never opens.* Add `error.log`, of 20,000 bytes and last written 3 hours ago.
  Between the looks, the reader goes from offset 99,995 of `pos.log.4` to offset 5 of `pos.log.3`.
  - Right: it read 10 bytes, so it's warned about, with exit 1 (NOTES.md, rule 5). Without `error.log`
    the program says so: `9.98` bytes/s, and `set to miss 3 generations`. A speed that's called unknown
    or in doubt, with exit 3, would be fair too.
  - Seen: `gaining 19973 bytes/s`, `every reader reaches these generations before retention does`, and
    exit 0.
- *A file that it has open for a moment.* Add `trucks.csv`, of 300 bytes and last written 2 days ago. The
  reader is stuck at offset 20,000 of `pos.log.2`. At the first look only, it also has `trucks.csv` open,
  at offset 10.
  - Right: it read no log, so it's warned about, as it is if it doesn't open `trucks.csv`. Or else the
    exit code is 3, which README.md promises for a speed that's in doubt.
  - Seen: `gaining 219905 bytes/s`, the all-clear, and exit 0. With `--history`, a run that saw
    `trucks.csv` open does the same to a later run that didn't.

Both reports mark the extra file as in doubt, but the cron line mails nothing after exit 0.

**2. The all-clear is given with compressed logs ahead, if they end in `.lzma`, `.lzo`, `.lz`, `.zstd`,
`.br` or `.7z`.** Make `pos.log-2027010711.lzma` to `pos.log-2027010714.lzma`, of 10,000 bytes each and
an hour apart, the last from 30 minutes ago, and `pos.log`. The reader is in the oldest, and reads 100
bytes between the looks. Run `behind --interval 1s --keep 4 logs PID`.
- Right: `Retention couldn't be checked for PID, since a compressed generation is ahead of it`, and exit
  3, as with `.gz` (rule 8). Neither README.md nor NOTES.md limited that rule to certain compressors.
- Seen: the all-clear, and exit 0. The live `pos.log` is also said to be `not named like the others`.
  With names such as `pos.log.3.lzma` the all-clear is printed too, though the exit code is 3.

**3. With `--history`, a speed is measured from a removed log whose inode the live log now has.** On
ext4, rotate as logrotate's `compress` and `create` do: rename `pos.log`, start a new one, let the reader
move to it, and gzip the old one. Each log grows to 100,000 bytes, and the reader keeps up. Run
`behind --history h logs PID` when each is 1,500 bytes long, and again before it's rotated. It takes two
rotations within the window. I left 65 s between them, since this disk doesn't reuse an inode sooner,
and the fourth live log got the inode of the second.
- Right: the reader read 200,000 bytes in those 130 s, or about 1,540 bytes/s. Or else that sighting
  isn't used, as happened when the inodes differed.
- Seen: `BYTES/S` is `0`, over `2 min`. The only effect of a reused inode that README.md gave is a
  needless `still being written`.

**4. A reader whose main thread has ended is said to have no log open.** A C program named `importer`
starts a thread, and calls `pthread_exit` in `main`. The thread reads `pos.log.3` of the usual logs at 10
bytes/s. Run `behind --interval 1s --keep 3 --name importer logs`.
- Right: it's in `pos.log.3` and `set to miss 3 generations`, with exit 1. The program says so if it's
  given the thread's number, and NOTES.md counts such a process as running.
- Seen: `position unknown: it has no log open`, which is false, no warning, and exit 3. Nothing is
  passed.

### For the owner to decide

These follow README.md or NOTES.md, but could hurt. I saw each of them.

A log is listed as passed, though a reader hasn't read all of it. The exit code is 0 unless noted.
- One of two importers named alike is down. All four logs were passed, with the all-clear, although the
  history had just seen that importer in the oldest. The recommended cron line is open to this at every
  restart. Should a reader that the history knew by that name hold logs back for a while?
- After copytruncate, once the live log has grown past the reader's offset.
- A writer has a rotated log open, but is idle. Without `--history`, a log that one run calls `still
  being written` is passed by the next, with the late bytes in it.
- A reader has an old log mapped, and the live one open. It's also called `caught up`.
- `truck17.log` is passed because a reader is in `truck18.log`.
- A reader went back to an old log and closed it between two runs with `--history` (exit 3).

The all-clear is given, with exit 0, for a reader that's in trouble.
- It's in a removed log, and retention has already removed the next one too. Nothing mentions the loss.
- It's stuck in the live log, or with `--history`, it stopped after a burst within the window.
- It's stuck in `pos.log.2`, and closes a finished `pos.log.4` between the looks. The jump counts as
  reading: `gaining 119780 bytes/s`. This is close to bug 1, but no file is in doubt.

Others:
- A reader that has only an empty `importer.lock` open, in a folder of dated logs, is `caught up` and
  gets the all-clear. The report does say that its file is in doubt, and the exit code is 3.
- A log that's a link to nowhere, as when an archive disk isn't mounted, drops out of the backlog without
  a word. A link to itself stops the run with exit 2.
