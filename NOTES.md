# Notes

## Open questions
- The spec doesn't say where the retention schedule comes from. It's given on the command line.
- The spec doesn't say how generations are named. The order comes from rotation numbers or dates in
  the names, or else from when each file was last written.

## Rules that must always hold
1. A reader's backlog is the rest of its current file plus every later generation.
2. Renaming logs, as a rotation does, changes nobody's backlog.
3. A reader with no log open has an unknown position. It's never shown as caught up.
4. A log is listed as passed only when every reader that I named was seen beyond it.
5. If retention will remove a log before a reader gets there at its present speed, I'm warned.
6. Measuring changes no log and disturbs no reader.
