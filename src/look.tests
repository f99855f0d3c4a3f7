import ./samples { four_logs, log, open_log }

// Settles on a script of listings, and returns the one that was worked on and the one kept.
fn settle(listings: [List<LogFile>?]) -> (List<LogFile>, List<LogFile>) {
  var calls = 0
  (kept, worked_on) = between_equal_listings(
    () => {
      calls += 1
      copy listings[(calls - 1) % listings.size]
    },
    listed => copy listed,
  )
  (worked_on, kept)
}

test "a look that a rotation interrupts is taken again" {
  halfway: List<LogFile> = [log("a.2", 2, 200, 90m), log("a", 4, 4, 0s)]
  expect settle([halfway, four_logs(), four_logs(), four_logs()]) == (four_logs(), four_logs())
  expect settle([none, halfway, none, four_logs(), four_logs()]) == (four_logs(), four_logs())
}

test "a log may grow during a look, and its later size is kept" {
  small: List<LogFile> = [log("a", 4, 4, 1s)]
  large: List<LogFile> = [log("a", 4, 9, 0s)]
  expect settle([small, large]) == (small, large)
}

test "a folder that never holds still is a failure" {
  first: List<LogFile> = [log("a", 4, 4, 0s)]
  second: List<LogFile> = [log("a", 5, 4, 0s)]
  expect settle([first, second]) fails :keeps_changing
}

fn scan(scans: [List<OpenLog>]) -> List<OpenLog>? {
  var calls = 0
  scan_until_steady(() => {
    calls += 1
    copy scans[(calls - 1) % scans.size]
  })
}

test "a log that one scan missed, as its reader moved on, is found by the next" {
  (live, next) = (open_log(4, 0), open_log(2, 0))
  further = open_log(2, 50)
  expect scan([[live], [next, live], [further, live]]) == [further, live]
  expect scan([[live], [next]]) is none
}
