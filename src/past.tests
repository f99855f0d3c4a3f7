// These tests run the real main on a simulated machine, several times with one history.
import server/scenarios { CommandResult, move_clock }
import ./machine {
  close_log, rename, seek, start_process, line_of, rotate, run_at, set_boot, start_reader,
  with_position_logs, write_log,
}

test "a late write keeps a log from passing until the window has gone by" with scenarios {
  with_position_logs(() => {
    start_reader(4711, "pos.log", 50_000)
    first = run_at(0m)
    expect line_of(first, "Passed") == "Passed by every reader: 4 generations, 400,000 bytes."
    expect first.exit_code == 0

    write_log("pos.log.1", 100_028, -1m)
    for time in [5m, 20m] {
      result = run_at(time)
      expect line_of(result, "pos.log.1").ends_with("Z still being written")
      expect line_of(result, "Passed") == "Passed by every reader: 3 generations, 300,000 bytes."
      expect result.exit_code == 3
    }

    last = run_at(40m)
    expect line_of(last, "Passed") == "Passed by every reader: 4 generations, 400,028 bytes."
    expect last.exit_code == 0
  })
}

test "a late write counts across a reboot or a change of date, and whoever was named"
    with scenarios {
  with_position_logs(() => {
    _ = run_at(0m, "12")
    write_log("pos.log.1", 100_028, -1m)
    if each(true, false) { set_boot("second") } else { move_clock(5h) }
    start_reader(4711, "pos.log", 50_000)
    expect line_of(run_at(5m), "pos.log.1").ends_with("Z still being written")
    expect line_of(run_at(6m, "4711 --window 2m"), "pos.log.1").ends_with("Z passed")
    expect line_of(run_at(7m), "pos.log.1").ends_with("Z still being written")
  })
}

test "a log that an earlier run only saw while it was live is passed" with scenarios {
  with_position_logs(() => {
    _ = run_at(0m)
    write_log("pos.log", 60_000, 0s)
    rotate(5, "pos.log")
    start_reader(4711, "pos.log", 0)
    expect line_of(run_at(5m), "pos.log.1").ends_with("Z passed")
  })
}

test "the first look counts, however short the window is" with scenarios {
  with_position_logs(() => {
    start_reader(4711, "pos.log", 50_000)
    result = machine.run_during("--history seen --window 1ms logs 4711", () => {
      write_log("pos.log.1", 100_028, -1s)
    })

    expect line_of(result, "pos.log.1").ends_with("Z still being written")
  })
}

// The reader's cells from FILE on.
fn cells(result: CommandResult) -> Text { line_of(result, "4711").trim_prefix("4711 importer ") }

test "a reader that reads in bursts is measured over the window" with scenarios {
  with_position_logs(() => {
    start_reader(4711, "pos.log.4", 0)
    first = run_at(0m)
    expect first.stdout.contains("""
      PID   NAME      FILE       OFFSET  BACKLOG  BYTES/S  OVER  STATUS
      4711  importer  pos.log.4       0   450000        0   5 s  not gaining: it read nothing
      """)
    expect first.stdout.contains("WARNING: 4711 is set to miss 4 ") and first.exit_code == 1

    seek(4711, 60_000)
    name = each("pos.log.4", "pos.log.5")
    if name == "pos.log.5" { rotate(5, "pos.log") }
    second = run_at(10m)
    expect cells(second) == "{name} 60000 390000 100 10 min gaining 100 bytes/s"
    expect second.stdout.ends_with("before retention does.\n") and second.exit_code == 0
  })
}

test "a sighting from before the window isn't measured from" with scenarios {
  with_position_logs(() => {
    start_reader(4711, "pos.log.4", 0)
    _ = run_at(0m)
    seek(4711, 60_000)
    result = run_at(10m, "4711 --window 5m")
    expect cells(result) == "pos.log.4 60000 390000 0 5 s not gaining: it read nothing"
    expect result.stdout.contains("WARNING: 4711 is set to miss 4 ") and result.exit_code == 1
  })
}

test "nor is one from before the reader last moved backward" with scenarios {
  with_position_logs(() => {
    start_reader(4711, "pos.log.4", 10_000)
    _ = run_at(0m)
    seek(4711, 90_000)
    _ = run_at(5m)
    seek(4711, 20_000)
    stalled = run_at(10m + 5s)
    expect cells(stalled) == "pos.log.4 20000 430000 0 5 s not gaining: it read nothing"
    expect stalled.exit_code == 1

    seek(4711, 50_000)
    result = run_at(20m)
    expect cells(result) == "pos.log.4 50000 400000 50 10 min gaining 50 bytes/s"
    expect result.exit_code == 0
  })
}

test "a reader that moves backward during a run has no speed" with scenarios {
  with_position_logs(() => {
    start_reader(4711, "pos.log.4", 0)
    _ = run_at(0m)
    seek(4711, 900)
    result = machine.run_during("--history seen logs 4711", () => seek(4711, 500))
    expect cells(result) == "pos.log.4 500 449500 ? ? speed unknown: it moved backward"
  })
}

test "a later sighting is measured from if a log has been lost since the earliest" with scenarios {
  with_position_logs(() => {
    start_reader(4711, "pos.log.4", 0)
    _ = run_at(0m)
    rename("logs/pos.log.3", "gone")
    _ = run_at(5m + 5s)
    seek(4711, 30_000)
    expect cells(run_at(10m)) == "pos.log.4 30000 320000 100 5 min gaining 100 bytes/s"
  })
}

test "a reader that had no log open at the first look is measured from before" with scenarios {
  with_position_logs(() => {
    start_reader(4711, "pos.log.4", 99_000)
    _ = run_at(0m)
    close_log(4711)
    result =
      machine.run_during("--history seen logs 4711", () => start_reader(4711, "pos.log.3", 0))
    expect cells(result) == "pos.log.3 0 350000 100 10 s gaining 100 bytes/s"
  })
}

test "no speed comes from another process, another boot or a forgotten sighting" with scenarios {
  with_position_logs(() => {
    start_reader(4711, "pos.log.4", 0)
    _ = run_at(0m)
    match each(1, 2, 3) {
      1 => start_process(4711, started: 2)
      2 => set_boot("second")
      else => {
        seek(4711, 100_001)
        expect cells(run_at(5m)).starts_with("? ? ? ? ? position unknown: its offset is past")
      }
    }

    seek(4711, 60_000)
    expect cells(run_at(10m)) == "pos.log.4 60000 390000 0 5 s not gaining: it read nothing"
  })
}
