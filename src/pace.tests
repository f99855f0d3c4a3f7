import ./files { LogFile }
import ./samples { four_logs, log, open_log, removed_log }

// The speed of a reader that has `from` open among `first_logs`, and 5 s later has `to` open.
fn speed(
  from: OpenLog,
  to: OpenLog,
  later_logs: [LogFile] = four_logs(),
  first_logs: [LogFile] = four_logs(),
) -> Speed {
  (first, second) = (generations.order(first_logs, none), generations.order(later_logs, none))
  before = Reader { pid: 1, process: none, position: position.locate(first, [from]), seen_at: 1h }
  after = Reader { ..before, position: position.locate(second, [to]), seen_at: 1h + 5s }
  measure(first, before, second, after)
}

fn measured(bytes_read: Size, growth: Int) -> Speed {
  :measured(Pace { bytes_read, growth, elapsed: 5s })
}

// The live log has grown by 6 bytes and been rotated, and the new one has 50. It has the inode of
// the oldest, which was removed.
fn rotated() -> List<LogFile> {
  [log("a.3", 2, 200, 90m), log("a.2", 3, 30, 30m), log("a.1", 4, 10, -1s), log("a", 1, 50, -5s)]
}

test "bytes read are counted across files and rotations" {
  expect speed(open_log(1, 900), open_log(3, 10)) == measured(310, -310)
  expect speed(open_log(2, 0), open_log(2, 20), rotated()) == measured(20, 36)
  expect speed(open_log(4, 4), open_log(1, 50), rotated()) == measured(56, 0)
}

test "a reader's speed is known while it finishes a removed log" {
  oldest = four_logs()[0]
  expect speed(open_log(1, 0), removed_log(oldest, 300), four_logs()[1..]) == measured(300, -300)
}

test "losing or compressing a log isn't taken for a gain" {
  var logs = four_logs()
  logs[1] = each(log("a.2.gz", 9, 20, 90m), log("a.2", 2, 0, 90m))
  expect speed(open_log(1, 0), open_log(1, 1), logs) == :unmeasured(:logs_changed)
  expect speed(open_log(1, 0), open_log(1, 1), four_logs()[..3]) == :unmeasured(:logs_changed)
}

test "a new log that reuses an inode isn't taken for the old one" {
  expect speed(open_log(1, 0), open_log(1, 50), rotated()) == :unmeasured(:logs_changed)
}

test "a speed takes two positions, in order" {
  expect speed(open_log(9, 0), open_log(1, 0)) == :unmeasured(:not_seen_twice)
  expect speed(open_log(1, 0), open_log(9, 0)) == :unmeasured(:not_seen_twice)
  expect speed(open_log(2, 0), open_log(1, 999)) == :unmeasured(:went_back)
}

test "a file that's in doubt at either look spoils a speed once it's left or crossed" {
  var renamed = four_logs()
  renamed[1].name = "kept"
  (first_logs, later_logs) =
    each((renamed, renamed), (renamed, four_logs()), (four_logs(), renamed))
  expect speed(open_log(2, 0), open_log(3, 0), later_logs, first_logs) == :unmeasured(:past_doubt)
  expect speed(open_log(1, 0), open_log(3, 0), later_logs, first_logs) == :unmeasured(:past_doubt)

  // It's ahead of the reader, is its file now or throughout, or was behind it already.
  expect speed(open_log(1, 0), open_log(1, 9), later_logs, first_logs) == measured(9, -9)
  expect speed(open_log(1, 0), open_log(2, 9), later_logs, first_logs) == measured(1009, -1009)
  expect speed(open_log(2, 0), open_log(2, 9), later_logs, first_logs) == measured(9, -9)
  expect speed(open_log(3, 0), open_log(4, 1), later_logs, first_logs) == measured(31, -31)
}

test "an empty one may be crossed, but not left" {
  logs = four_logs() + [log("lock", 5, 0, 2h)]
  expect speed(open_log(1, 0), open_log(2, 9), logs, logs) == measured(1009, -1009)
  expect speed(open_log(5, 0), open_log(2, 9), logs, logs) == :unmeasured(:past_doubt)
}

fn goes_back(from: OpenLog, to: OpenLog, later_logs: [LogFile] = four_logs()) -> Bool {
  (first, second) = (generations.order(four_logs(), none), generations.order(later_logs, none))
  before = Reader { pid: 1, process: none, position: position.locate(first, [from]), seen_at: 1h }
  has_gone_back(first, before, second, Reader { ..before, position: position.locate(second, [to]) })
}

type Inode = Int where 1 <= it <= 4
type Offset = Int where 0 <= it <= 4

test "a reader has gone back just when that's why it has no speed, if no log has changed" (
  from: (Inode, Offset),
  to: (Inode, Offset),
) {
  (before, after) = (open_log(from.0, from.1), open_log(to.0, to.1))
  expect goes_back(before, after) == (speed(before, after) == :unmeasured(:went_back))
}

test "a move backward is noticed even if logs have changed" {
  [oldest, older, newer, live] = four_logs() else panic("there are four")
  expect goes_back(open_log(4, 4), open_log(4, 1), [oldest, older, newer, log("a", 4, 1, 0s)])
  expect goes_back(open_log(2, 0), open_log(1, 5), [oldest, newer, live])
  expect goes_back(removed_log(newer, 0), removed_log(oldest, 5), [older, live])
  expect not goes_back(open_log(2, 9), open_log(3, 0), [oldest, newer, live])
  expect not goes_back(open_log(4, 4), open_log(1, 0), rotated())
}

fn trend_of(bytes_read: Size, growth: Int, backlog: Int) -> Trend {
  Pace { bytes_read, growth, elapsed: 5s }.trend(backlog)
}

test trend_of {
  0, 0, 0  => :caught_up
  0, 0, 9  => :stalled
  5, -1, 9 => :gaining
  5, 0, 9  => :level
  5, 1, 9  => :losing
}
