// These tests run the real main on a simulated machine, several times with one history.
import server/scenarios { CommandResult, main_host, move_clock, write_file }
import ./machine {
  close_log, rename, seek, start_process, line_of, rotate, run_at, set_boot, start_reader,
  with_position_logs, write_log,
}

test "a late write keeps a log from passing until the window has gone by" with scenarios {
  with_position_logs(() => {
    start_reader(4711, "pos.log", 50_000)
    first = run_at(0m)
    expect line_of(first, "Passed") == "Passed by every reader: 4 generations, 400,000 bytes."
    expect first.exit_code == 0

    write_log("pos.log.1", 100_028, -1m)
    for time in [5m, 20m] {
      result = run_at(time)
      expect line_of(result, "pos.log.1").ends_with("Z still being written")
      expect line_of(result, "Passed") == "Passed by every reader: 3 generations, 300,000 bytes."
      expect result.exit_code == 3
    }

    last = run_at(40m)
    expect line_of(last, "Passed") == "Passed by every reader: 4 generations, 400,028 bytes."
    expect last.exit_code == 0
  })
}

test "a late write counts across a reboot or a change of date, and whoever was named"
    with scenarios {
  with_position_logs(() => {
    _ = run_at(0m, "12")
    write_log("pos.log.1", 100_028, -1m)
    if each(true, false) { set_boot("second") } else { move_clock(5h) }
    start_reader(4711, "pos.log", 50_000)
    expect line_of(run_at(5m), "pos.log.1").ends_with("Z still being written")
    expect line_of(run_at(6m, "4711 --window 2m"), "pos.log.1").ends_with("Z passed")
    expect line_of(run_at(7m), "pos.log.1").ends_with("Z still being written")
  })
}

test "a log that an earlier run only saw while it was live is passed" with scenarios {
  with_position_logs(() => {
    _ = run_at(0m)
    write_log("pos.log", 60_000, 0s)
    rotate(5, "pos.log")
    start_reader(4711, "pos.log", 0)
    expect line_of(run_at(5m), "pos.log.1").ends_with("Z passed")
  })
}

test "the first look counts, however short the window is" with scenarios {
  with_position_logs(() => {
    start_reader(4711, "pos.log", 50_000)
    result = machine.run_during("--history seen --window 1ms logs 4711", () => {
      write_log("pos.log.1", 100_028, -1s)
    })

    expect line_of(result, "pos.log.1").ends_with("Z still being written")
  })
}

// The reader's cells from FILE on.
fn cells(result: CommandResult) -> Text { line_of(result, "4711").trim_prefix("4711 importer ") }

test "a reader that reads in bursts is measured over the window" with scenarios {
  with_position_logs(() => {
    start_reader(4711, "pos.log.4", 0)
    first = run_at(0m)
    expect first.stdout.contains("""
      PID   NAME      FILE       OFFSET  BACKLOG  BYTES/S  OVER  STATUS
      4711  importer  pos.log.4       0   450000        0   5 s  not gaining: it read nothing
      """)
    expect first.stdout.contains("WARNING: 4711 is set to miss 4 ") and first.exit_code == 1

    seek(4711, 60_000)
    name = each("pos.log.4", "pos.log.5")
    if name == "pos.log.5" { rotate(5, "pos.log") }
    second = run_at(10m)
    expect cells(second) == "{name} 60000 390000 100 10 min gaining 100 bytes/s"
    expect second.stdout.ends_with("before retention does.\n") and second.exit_code == 0
  })
}

test "a sighting from before the window isn't measured from" with scenarios {
  with_position_logs(() => {
    start_reader(4711, "pos.log.4", 0)
    _ = run_at(0m)
    seek(4711, 60_000)
    result = run_at(10m, "4711 --window 5m")
    expect cells(result) == "pos.log.4 60000 390000 0 5 s not gaining: it read nothing"
    expect result.stdout.contains("WARNING: 4711 is set to miss 4 ") and result.exit_code == 1
  })
}

test "nor is one from before the reader last moved backward" with scenarios {
  with_position_logs(() => {
    start_reader(4711, "pos.log.4", 10_000)
    _ = run_at(0m)
    seek(4711, 90_000)
    _ = run_at(5m)
    seek(4711, 20_000)
    stalled = run_at(10m + 5s)
    expect cells(stalled) == "pos.log.4 20000 430000 0 5 s not gaining: it read nothing"
    expect stalled.exit_code == 1

    seek(4711, 50_000)
    result = run_at(20m)
    expect cells(result) == "pos.log.4 50000 400000 50 10 min gaining 50 bytes/s"
    expect result.exit_code == 0
  })
}

test "a reader that moves backward during a run has no speed" with scenarios {
  with_position_logs(() => {
    start_reader(4711, "pos.log.4", 0)
    _ = run_at(0m)
    seek(4711, 900)
    result = machine.run_during("--history seen logs 4711", () => seek(4711, 500))
    expect cells(result) == "pos.log.4 500 449500 ? ? speed unknown: it moved backward"
  })
}

test "a later sighting is measured from if a log has been lost since the earliest" with scenarios {
  with_position_logs(() => {
    start_reader(4711, "pos.log.4", 0)
    _ = run_at(0m)
    rename("logs/pos.log.3", "gone")
    _ = run_at(5m + 5s)
    seek(4711, 30_000)
    expect cells(run_at(10m)) == "pos.log.4 30000 320000 100 5 min gaining 100 bytes/s"
  })
}

test "a reader that had no log open at the first look is measured from before" with scenarios {
  with_position_logs(() => {
    start_reader(4711, "pos.log.4", 99_000)
    _ = run_at(0m)
    close_log(4711)
    result =
      machine.run_during("--history seen logs 4711", () => start_reader(4711, "pos.log.3", 0))
    expect cells(result) == "pos.log.3 0 350000 100 10 s gaining 100 bytes/s"
  })
}

test "no speed comes from another process, another boot or a forgotten sighting" with scenarios {
  with_position_logs(() => {
    start_reader(4711, "pos.log.4", 0)
    _ = run_at(0m)
    match each(1, 2, 3) {
      1 => start_process(4711, started: 2)
      2 => set_boot("second")
      else => {
        seek(4711, 100_001)
        expect cells(run_at(5m)).starts_with("? ? ? ? ? position unknown: its offset is past")
      }
    }

    seek(4711, 60_000)
    expect cells(run_at(10m)) == "pos.log.4 60000 390000 0 5 s not gaining: it read nothing"
  })
}

const no_log = "? ? ? ? ? position unknown: it has no log open"

// The first run finds the reader in pos.log.2, and it then closes that log.
fn with_idle_reader(scene: fn()) {
  with_position_logs(() => {
    start_reader(4711, "pos.log.2", 10)
    _ = run_at(0m)
    close_log(4711)
    scene()
  })
}

fn passed_logs(result: CommandResult) -> Text {
  rows = result.stdout.lines().filter(line => line.ends_with("Z  passed"))
  rows.map(row => "{row.cut(' ').0}").join(" ")
}

test "a reader with no log open is beyond what it was last seen beyond" with scenarios {
  with_idle_reader(() => {
    result = run_at(12m)
    expect cells(result) == "{no_log}; last seen in pos.log.2, 12 min ago" and result.exit_code == 3
    expect result.stdout.ends_with(
      "\nPassed by every reader: 2 generations, 200,000 bytes.\nRetention couldn't be checked for 4711.\n"
    )
  })
}

test "that goes by the files, and not by their names" with scenarios {
  with_idle_reader(() => {
    rotate(5, "pos.log")
    result = run_at(12m)
    expect cells(result) == "{no_log}; last seen in pos.log.3, 12 min ago"
    expect passed_logs(result) == "pos.log.5 pos.log.4"
  })
}

test "a log that has been compressed, replaced or changed since isn't passed" with scenarios {
  with_idle_reader(() => {
    (name, size, age) = each(
      ("pos.log.4.gz", 1000, 210m),
      ("pos.log.4", 100_000, 210m),
      ("", 100_000, 200m),
      ("", 99_999, 210m),
    )
    if name != "" { rename("logs/pos.log.4", "gone") }
    write_log(if name == "" { "pos.log.4" } else { name }, size, age)
    expect passed_logs(run_at(12m)) == "pos.log.3"
  })
}

test "a reader that has ended, or lost its number, was never seen" with scenarios {
  with_idle_reader(() => {
    match each(1, 2, 3, 4) {
      1 => rename("/proc/4711", "ended")
      2 => write_file("/proc/4711/stat", "4711 (importer) Z{" 0".repeat(18)} 1 0\n")
      3 => start_process(4711, started: 2)
      else => set_boot("second")
    }

    result = run_at(12m)
    expect passed_logs(result) == "" and not result.stdout.contains("last seen")
    expect line_of(result, "Nothing").ends_with("the position of 4711 is unknown.")
  })
}

test "a position that's unknown for another reason forgets the earlier sightings" with scenarios {
  with_idle_reader(() => {
    main_host().edit_disk(disk => { disk.denied = ["/proc/4711/fd"] })
    expect passed_logs(run_at(5m)) == ""
    main_host().edit_disk(disk => { disk.denied = [] })
    result = run_at(each(12m, 2h))
    expect cells(result) == no_log and passed_logs(result) == ""
  })
}

test "only the latest sighting counts, and one in doubt passes nothing" with scenarios {
  with_idle_reader(() => {
    (name, passed) = each(("pos.log.3", "pos.log.4"), ("notes", ""))
    write_log("notes", 5, 0s)
    start_reader(4711, name, 0)
    _ = run_at(5m)
    close_log(4711)
    result = run_at(12m)
    expect cells(result) == "{no_log}; last seen in {name}, 7 min ago"
    expect passed_logs(result) == passed
    expect result.stdout.contains("Nothing is listed as passed") == (passed == "")
  })
}

test "the first look is a sighting too, but only with a history" with scenarios {
  with_position_logs(() => {
    start_reader(4711, "pos.log.2", 10)
    (options, status, passed) = each(
      ("--history seen", "no log open; last seen in pos.log.2, 5 s ago", "pos.log.4 pos.log.3"),
      ("", "no log open", ""),
    )
    result = machine.run_during("{options} logs 4711", () => close_log(4711))
    expect cells(result).ends_with(status) and passed_logs(result) == passed
  })
}

test "the other readers and the other rules still have a say" with scenarios {
  with_idle_reader(() => {
    start_reader(12, "pos.log.3", 0)
    expect passed_logs(run_at(5m, "4711 12")) == "pos.log.4"
    expect passed_logs(run_at(6m, "4711 13")) == ""
    write_log("pos.log.3", 100_000, 300m)
    expect passed_logs(run_at(7m)) == ""
  })
}

test "a reader may have been last seen in a log that has been removed" with scenarios {
  with_idle_reader(() => {
    // The last two stand for new files that have been given its inode.
    new_name = each(".hidden", "pos.log.2.gz", "pos.log")
    rename("logs/pos.log.2", "logs/{new_name}")
    write_log(new_name, 200_000, 90m)
    expect cells(run_at(12m)) == "{no_log}; last seen in a removed log, 12 min ago"
  })
}

test "the latest sighting counts however long ago, whoever was named meanwhile" with scenarios {
  with_idle_reader(() => {
    start_reader(12, "pos.log", 0)
    expect passed_logs(run_at(1h, "12")) == "pos.log.4 pos.log.3 pos.log.2 pos.log.1"
    _ = run_at(2h)
    result = run_at(5h)
    expect cells(result) == "{no_log}; last seen in pos.log.2, 5.0 h ago"
    expect passed_logs(result) == "pos.log.4 pos.log.3"
  })
}

test "a log that a run has missed stays removed, whatever takes its inode" with scenarios {
  with_idle_reader(() => {
    rename("logs/pos.log.2", "inode")
    _ = run_at(1h)
    rename("inode", "logs/pos.log.2")
    write_log("pos.log.2", 200_000, 90m)
    expect cells(run_at(3h)) == "{no_log}; last seen in a removed log, 3.0 h ago"
  })
}
