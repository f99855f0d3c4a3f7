// A simulated machine for the real main to run on, with a /proc that the tests fill in.
import file_details
import sim
import server/scenarios { CommandResult, main_host, run_command, start_command, wait, write_file }
import ./main
import ./samples { start }

// The folder starts with four hourly generations.
pub fn with_machine(scene: fn()) {
  scenarios.run(main.main, autostart: false, () => {
    set_boot("first")
    write_log("a.3", 1000, 150m)
    write_log("a.2", 200, 90m)
    write_log("a.1", 30, 30m)
    write_log("a", 4, 0s)
    scene()
  })
}

// The rotated logs have 100,000 bytes each. The live one has 50,000, and is a minute old.
pub fn with_large_logs(rotated: Int, scene: fn()) {
  scenarios.run(main.main, autostart: false, () => {
    for number in 1..=rotated { write_log("a.{number}", 100_000, 1h * number - 30m) }
    write_log("a", 50_000, 1m)
    scene()
  })
}

// The folder of the cases in the ticket about --history. Its speeds depend on exact times.
pub fn with_position_logs(scene: fn()) {
  sim.set_max_delay(0ms)
  scenarios.run(main.main, autostart: false, () => {
    set_boot("first")
    for number in 1..=4 { write_log("pos.log.{number}", 100_000, 1h * number - 30m) }
    write_log("pos.log", 50_000, 0s)
    scene()
  })
}

// Runs the command so that its second look is that long after the first run's first.
pub fn run_at(time: Duration, arguments: Str = "4711") -> CommandResult {
  wait(max(time - 5s - 1us * Clock.monotonic_micros(), 0s))
  run_command("--keep 24 --history seen logs {arguments}")
}

pub fn set_boot(id: Str) { write_file("/proc/sys/kernel/random/boot_id", "{id}\n") }

pub fn write_log(name: Str, size: Size, age: Duration) {
  main_host().edit_disk(disk => {
    disk.time = (start - age).micros() * 1000
    disk.write_file("logs/{name}", List.filled(size, u8('x')))
  })
}

pub fn start_process(pid: Int, started: Int = 1) {
  write_file("/proc/{pid}/stat", "{pid} (importer) S{" 0".repeat(18)} {started} 0\n")
  write_file("/proc/{pid}/fd/0", "")
}

pub fn name_process(pid: Int, name: Str, state: Str = "S") {
  write_file("/proc/{pid}/stat", "{pid} ({name}) {state}{" 0".repeat(18)} 1 0\n")
}

pub fn seek(pid: Int, offset: Int, flags: Str = "0100000") {
  write_file("/proc/{pid}/fdinfo/3", "pos:\t{offset}\nflags:\t{flags}\n")
}

// A hard link follows the file when it's renamed, as a real descriptor does.
pub fn start_reader(pid: Int, name: Str, offset: Int) {
  start_process(pid)
  seek(pid, offset)
  main_host().edit_disk(disk => {
    with Fs, Disk, FileInfo, FileControl = edit disk {
      file_details.make_hard_link("logs/{name}", "/proc/{pid}/fd/3") catch e { panic("{e}") }
    }
  })
}

pub fn rename(from: Path, to: Path) {
  main_host().edit_disk(disk => {
    with Fs, Disk, FileInfo, FileControl = edit disk {
      if Fs.rename(:path(from), :path(to)) is not :done { panic("the file is there") }
    }
  })
}

// Each gets a new name, since renaming a link onto another to the same file does nothing.
pub fn close_log(pid: Int) {
  count = main_host().edit_disk(disk => disk.changes_tried)
  rename("/proc/{pid}/fd/3", "closed{count}")
}

pub fn move_reader(pid: Int, name: Str, offset: Int) {
  rename("/proc/{pid}/fd/3", "closed")
  start_reader(pid, name, offset)
}

// Runs the command, and makes a change between its two looks.
pub fn run_during(arguments: Str, change: fn(), delay: Duration = 1s) -> CommandResult {
  process = start_command(arguments)
  wait(delay)
  change()
  exit_code = process.wait_for_exit(1h) else panic("the command ends")
  CommandResult { exit_code, stdout: process.stdout() }
}

// The same, with the looks a second apart.
pub fn run_briefly(arguments: Str, change: fn()) -> CommandResult {
  run_during("--interval 1s {arguments}", change, 500ms)
}

// The output's line that starts with this word, with single spaces between its columns.
pub fn line_of(result: CommandResult, first_word: Str) -> Text {
  line = result.stdout.lines().first_where(line => line.words().first() == first_word)
  (line else "").words().list().join(" ")
}

pub fn name_after(rotations: Int, live: Str = "a") -> Text {
  if rotations == 0 { live } else { "{live}.{rotations}" }
}

pub fn rotate(count: Int, live: Str = "a") {
  for number in reverse 0..count {
    rename("logs/{name_after(number, live)}", "logs/{name_after(number + 1, live)}")
  }

  write_log(live, 0, -1s)
}

pub fn files() -> Map<Text, List<u8>> { main_host().edit_disk(disk => copy disk.files) }

// The options are refused with these words, before anything is measured or written.
pub fn expect_refusal(options: Str, words: Str, operands: Str = "logs 4194304") {
  (before, began) = (files(), Clock.now())
  result = run_command("--interval 1h {options} {operands}")
  expect result.exit_code == 2 and result.stdout == "" and result.stderr.contains(words)
  expect files() == before and Clock.now() - began < 1h
}
