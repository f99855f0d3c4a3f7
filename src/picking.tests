import server/scenarios { CommandResult, main_host, run_command }
import ./machine {
  expect_refusal, line_of, name_after, name_process, run_at, run_during, seek, start_reader,
  with_position_logs,
}

fn running(pid: Pid, name: [u8]) -> Running { Running { pid, name } }

fn picks(name: Name, process_name: [u8]) -> Bool {
  pick([], [name], Census { running: [running(1, process_name)] }).pids == [1]
}

test picks {
  "importer", "importer"                   => true
  "importer", "importer2"                  => false
  "importer2", "importer"                  => false
  "Importer", "importer"                   => false
  "import*", "importer"                    => false
  "position-import", "position-import"     => true
  "position-importer", "position-import"   => true
  "position-impor", "position-import"      => false
  "position-importer", "position-impor"    => false
  "rcu_tasks_kthread", "rcu_tasks_kthread" => true
}

test "a name is cut after 15 bytes, even in the middle of a character" {
  kept = "positions-empfänger".bytes[..15]
  expect picks("positions-empfänger", kept)
  expect not picks("positions-empf", kept) and not picks("positions-empf€", kept)
}

test "a name that isn't UTF-8 is compared by its bytes" {
  name = Name(system.decode_file_name(['a', 0xff]))
  expect picks(name, ['a', 0xff]) and not picks(name, ['a', 0xfe])
}

fn census() -> Census {
  Census { running: [running(1000, "a"), running(5, "b"), running(7, "c"), running(999, "a")] }
}

test "numbers come first, then each name's processes from the lowest, and none twice" {
  expect pick([], ["a", "b"], census()) == Picked { pids: [999, 1000, 5], unseen: [] }
  expect pick([1000, 3, 1000], ["b", "a", "b"], census())
    == Picked { pids: [1000, 3, 5, 999], unseen: [] }
}

test "a name is unseen if no process has it, but not if its process was given by number too" {
  expect pick([5], ["x", "b", "x"], census())
    == Picked { pids: [5], unseen: [Unseen { name: "x", why: :not_running }] }
}

test "any name may belong to a process whose name couldn't be read" {
  expect pick([], ["b"], Census { ..census(), is_complete: false })
    == Picked { pids: [5], unseen: [Unseen { name: "b", why: :unreadable }] }
}

// The rest of these tests run the real main, on the machine of the ticket about --name.
fn with_importers(scene: fn()) {
  with_position_logs(() => {
    start_named(4700, "billing", "pos.log.2", 20_000)
    start_named(4711, "importer", "pos.log.1", 0)
    start_named(4712, "importer", "pos.log", 50_000)
    start_named(4713, "importer2", "pos.log.4", 0)
    start_named(4714, "position-import", "pos.log.3", 0)
    scene()
  })
}

fn start_named(pid: Int, name: Str, log: Str, offset: Int) {
  start_reader(pid, log, offset)
  name_process(pid, name)
}

// The first cell of each reader's row.
fn pids_in(result: CommandResult) -> Text {
  rows = (result.stdout.split_text("\n\n").get(1) else "").lines()
  rows[1..].map(row => "{row.cut(' ').0}").join(" ")
}

test "a name gives the same report as its processes' numbers" with scenarios {
  with_importers(() => {
    result = run_command("--name importer logs")
    expect result == run_command("logs 4711 4712") and result.exit_code == 0
    expect line_of(result, "4711").starts_with("4711 importer pos.log.1 0 150000 ")
    expect line_of(result, "4712").starts_with("4712 importer pos.log 50000 0 ")
    expect line_of(result, "Passed") == "Passed by every reader: 3 generations, 300,000 bytes."
  })
}

test "names may be repeated, and mixed with numbers" with scenarios {
  with_importers(() => {
    result = run_command("--name importer --name billing --name importer logs 4712")
    expect pids_in(result) == "4712 4711 4700" and result.exit_code == 0
    expect line_of(result, "4700").starts_with("4700 billing pos.log.2 20000 230000 ")
    expect line_of(result, "Passed") == "Passed by every reader: 2 generations, 200,000 bytes."
  })
}

test "a long name picks the process that has its first 15 bytes" with scenarios {
  with_importers(() => {
    result = run_command("--name position-importer logs")
    expect pids_in(result) == "4714" and result.exit_code == 0
    expect line_of(result, "4714").starts_with("4714 position-import pos.log.3 0 350000 ")
    expect line_of(result, "Passed") == "Passed by every reader: 1 generation, 100,000 bytes."
  })
}

test "a history serves runs by name and by number alike" with scenarios {
  with_importers(() => {
    (earlier, later) = each(("4700", "--name billing"), ("--name billing", "4700"))
    _ = run_at(0m, earlier)
    seek(4700, 80_000)
    expect line_of(run_at(10m, later), "4700")
      == "4700 billing pos.log.2 80000 170000 100 10 min gaining 100 bytes/s"
  })
}

test "names are looked up once, before the first look" with scenarios {
  with_importers(() => {
    result = run_during("--name importer logs", () => name_process(4713, "importer"))
    expect pids_in(result) == "4711 4712" and result.exit_code == 0
  })
}

test "a name that picks nobody keeps every log from being passed, and isn't said to be in time"
    with scenarios {
  with_importers(() => {
    if each(true, false) { name_process(4700, "other") } else { name_process(4700, "billing", "Z") }
    result = run_command("--keep 24 --name billing logs 4712")
    expect result.exit_code == 3 and result.stdout.count("  passed\n") == 0
    expect result.stdout.ends_with("""
      PID   NAME      FILE     OFFSET  BACKLOG  BYTES/S  STATUS
      4712  importer  pos.log   50000        0        0  caught up
      ?     billing   ?             ?        ?        ?  position unknown: no running process has this name

      Nothing is listed as passed, since the position of --name billing is unknown.
      Retention couldn't be checked for --name billing.

      """)
  })
}

test "so it does if it's the only reader, or was in the history" with scenarios {
  with_importers(() => {
    _ = run_at(0m, "--name billing")
    name_process(4700, "billing", "Z")
    result = run_at(5m, "--name billing")
    expect line_of(result, "?")
      == "? billing ? ? ? ? ? position unknown: no running process has this name"
    expect result.exit_code == 3 and result.stdout.count("  passed\n") == 0
    expect result.stdout.ends_with("\nRetention couldn't be checked for --name billing.\n")
  })
}

test "a name that picks nobody doesn't hide a warning about another reader" with scenarios {
  with_importers(() => {
    result = run_command("--keep 24 --name gone --name importer logs")
    expect result.exit_code == 1 and result.stdout.contains("WARNING: 4711 is set to miss ")
  })
}

test "a reader whose name can't be read keeps every log from being passed" with scenarios {
  with_importers(() => {
    main_host().edit_disk(disk => { disk.denied = ["/proc/4711/stat"] })
    result = run_command("--name importer logs")
    expect pids_in(result) == "4712 ?" and line_of(result, "?").ends_with(" may have this one")
    expect result.exit_code == 3 and result.stdout.count("  passed\n") == 0
    expect run_command("logs 4712").exit_code == 0
  })
}

test "an empty name, one with a slash and a command with no reader are refused" with scenarios {
  with_importers(() => {
    (options, operands) = each(
      ("--name ''", "logs"),
      ("--name /opt/freight/importer", "logs"),
      ("--history trucks --name ./importer", "logs 4194304"),
      ("--name importer --name position-importer/", "logs"),
      ("--keep 24", "logs"),
      ("--trust times", "logs"),
      ("", ""),
    )
    expect_refusal(options, "--name", operands)
  })
}

table Program | typed: Str           | kept: Str {
  short       | "importer"           | "importer"
  longer      | "importer2"          | "importer2"
  cut         | "position-importer"  | "position-import"
  cut_alike   | "position-importing" | "position-import"
}

type Few = Int where 0 <= it <= 4
type Options = List<Program> where 1 <= it.size <= 3
data Started { program: Program, log: Few, has_ended: Bool }

// The numbers are 98 to 101, so that their order as text differs. A plain model turns the names
// into numbers, and a name that finds nobody into a number that no process has.
test "a run by name reports what a run by the same processes' numbers does" (
  processes: [Started; 4],
  number: Few?,
  options: Options,
) with scenarios {
  with_position_logs(() => {
    for at, each in processes {
      start_reader(98 + at, name_after(each.log, "pos.log"), at)
      name_process(98 + at, each.program.kept, if each.has_ended { "Z" } else { "S" })
    }

    given = if number is some(at) { "{98 + at}" } else { "" }
    var numbers = copy given, is_any_missing = false
    for option in options {
      found = [0, 1, 2, 3].filter(at => {
        processes[at].program.kept == option.kept and not processes[at].has_ended
      })

      for at in found { numbers.add(" {98 + at}") }
      if found.is_empty() { is_any_missing = true }
    }

    names = options.map(option => "--name {option.typed}").join(" ")
    by_name = run_command("--keep 24 {names} logs {given}")
    by_number = run_command("--keep 24 logs {numbers} {if is_any_missing { "999" } else { "" }}")
    if not is_any_missing {
      expect by_name == by_number
      return
    }

    expect by_name.exit_code == by_number.exit_code and by_name.stdout.count("  passed\n") == 0
    expect pids_in(by_name).trim_chars(ascii_set(" ?"))
      == pids_in(by_number).trim_suffix("999").trim()
    for pid in 98..=102 {
      expect line_of(by_name, "{pid}") == line_of(by_number, "{pid}")
    }
  })
}
