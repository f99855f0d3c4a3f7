// These tests run the real main on a simulated machine, several times with one history.
import server/scenarios { move_clock }
import ./machine { line_of, rotate, run_at, set_boot, start_reader, with_position_logs, write_log }

test "a late write keeps a log from passing until the window has gone by" with scenarios {
  with_position_logs(() => {
    start_reader(4711, "pos.log", 50_000)
    first = run_at(0m)
    expect line_of(first, "Passed") == "Passed by every reader: 4 generations, 400,000 bytes."
    expect first.exit_code == 0

    write_log("pos.log.1", 100_028, -1m)
    for time in [5m, 20m] {
      result = run_at(time)
      expect line_of(result, "pos.log.1").ends_with("Z still being written")
      expect line_of(result, "Passed") == "Passed by every reader: 3 generations, 300,000 bytes."
      expect result.exit_code == 3
    }

    last = run_at(40m)
    expect line_of(last, "Passed") == "Passed by every reader: 4 generations, 400,028 bytes."
    expect last.exit_code == 0
  })
}

test "a late write counts across a reboot or a change of date, and whoever was named"
    with scenarios {
  with_position_logs(() => {
    _ = run_at(0m, "12")
    write_log("pos.log.1", 100_028, -1m)
    if each(true, false) { set_boot("second") } else { move_clock(5h) }
    start_reader(4711, "pos.log", 50_000)
    expect line_of(run_at(5m), "pos.log.1").ends_with("Z still being written")
    expect line_of(run_at(6m, "4711 --window 2m"), "pos.log.1").ends_with("Z passed")
    expect line_of(run_at(7m), "pos.log.1").ends_with("Z still being written")
  })
}

test "a log that an earlier run only saw while it was live is passed" with scenarios {
  with_position_logs(() => {
    _ = run_at(0m)
    write_log("pos.log", 60_000, 0s)
    rotate(5, "pos.log")
    start_reader(4711, "pos.log", 0)
    expect line_of(run_at(5m), "pos.log.1").ends_with("Z passed")
  })
}

test "the first look counts, however short the window is" with scenarios {
  with_position_logs(() => {
    start_reader(4711, "pos.log", 50_000)
    result = machine.run_during("--history seen --window 1ms logs 4711", () => {
      write_log("pos.log.1", 100_028, -1s)
    })

    expect line_of(result, "pos.log.1").ends_with("Z still being written")
  })
}
