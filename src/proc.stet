// Reads what Linux says about a process under /proc. It never stops, traces or signals one.
import exec
import file_details
import io
import system
import unix
import ./files { ByteCount, FileId, LogFile }
import ./folder
import ./names
import ./position { OpenLog }

pub type Pid = Int where 1 <= it <= 4_194_304, "has to be a process number"

// Process numbers are reused, so `started` tells one process from a later one with its number. One
// that has ended keeps its number until its parent waits for it.
pub data Process { name: Text, started: Int, has_ended: Bool = false }

pub data Malformed {}

// The time since the machine started. It's the same for every run, and setting the date leaves it
// alone.
pub type Uptime = Duration

pub fn uptime() -> Uptime { 1us * (unix.Process.read_clock(:since_boot) / 1000) }

// Process numbers and start times repeat after a reboot, but `id` doesn't. `began` is by the wall
// clock, as it's set now.
pub data Boot { id: Text, began: Moment, uptime: Uptime }

pub fn boot() -> Boot {
  id = io.read_text("/proc/sys/kernel/random/boot_id")
  since = uptime()
  Boot { id: id.trim(), began: Clock.now() - since, uptime: since }
}

pub fn identify(pid: Pid) -> Process {
  stat = read_stat(pid)
  Process { name: stat.name.utf8_lossy(), started: stat.started, has_ended: stat.has_ended }
}

// A process that can't be looked at may well be running.
pub fn has_ended(pid: Pid, started: Int) -> Bool {
  process = identify(pid) catch failure { return failure is io.Error { reason: :missing, .. } }
  process.has_ended or process.started != started
}

// The name is kept as bytes, since Linux may have cut it in the middle of a character.
pub data Running { pid: Pid, name: List<u8> }

// It's incomplete if some process's name couldn't be read.
pub data Census { running: List<Running> = [], is_complete: Bool = true }

// Lists every running process but this one.
pub fn census() -> Census {
  var found = Census {}
  for entry in io.list_names("/proc") {
    number = entry.to_int() else continue
    pid = Pid.of(number) else continue
    if pid == unix.Process.pid() { continue }

    name = name_if_running(pid) catch _ {
      // Reading fails in several ways if the process has just gone, and then nothing was missed.
      if (io.exists("/proc/{pid}") catch _ { true }) { found.is_complete = false }
      continue
    }

    if name is some(own) { found.running.push(Running { pid, name: own }) }
  }

  found
}

// A process whose main thread has ended seems to have ended too, but its other threads may read on.
fn name_if_running(pid: Pid) -> List<u8>? {
  stat = read_stat(pid)
  if stat.has_ended and stat.threads <= 1 { none } else { stat.name }
}

data Stat { name: List<u8>, started: Int, has_ended: Bool, threads: Int }

fn read_stat(pid: Pid) -> Stat {
  parse_stat(io.read("/proc/{pid}/stat")) else fail Malformed {}
}

// The name is in parentheses, and may itself have spaces and parentheses in it.
fn parse_stat(stat: [u8]) -> Stat? {
  (_, after_pid) = stat.cut('(')
  (name, fields) = (try after_pid).cut_last(')')
  words = (try (try fields).utf8()).words().list()
  started = try words.get(19)
  Stat {
    name,
    started: try started.to_int(),
    has_ended: words[0] == "Z" or words[0] == "X",
    threads: try words[17].to_int(),
  }
}

// What to look for among a process's descriptors.
pub type Wanted {
  log_folder: folder.Identity,
  pattern: Text,
  logs: Set<FileId>,      // the files that are in the folder now
  live_names: Set<Text>,  // the logs' names, without their numbers or dates
  stems: Set<List<u8>>,   // what their names have in common, if they form no series
}

pub fn Wanted.new(log_folder: folder.Identity, pattern: Str, listed: [LogFile]) -> Wanted {
  has_series = listed.any(log => names.parse(log.name) is not none)
  Wanted {
    log_folder,
    pattern,
    logs: Set.of(listed.map(log => log.id)),
    live_names: Set.of(listed.map(log => names.parse(log.name)?.series.live_name else log.name)),
    stems: if has_series { Set() } else { Set.of(listed.map(log => names.stem(log.name))) },
  }
}

// A stem is weaker evidence than a series, so the pattern can rule it out.
fn Wanted.is_rotated_name(self, name: Str) -> Bool {
  (names.parse(name) is some(rotated) and @live_names.has(rotated.series.live_name))
    or (names.has_number(name)
      and @stems.has(names.stem(name))
      and folder.is_selected(name, @pattern))
}

// The process is reading what looks like a rotated log, but it's elsewhere. It may well be behind
// any other log that it has open.
pub data ReadsElsewhere {}

// Returns the process's descriptors that are reading a log.
pub fn open_logs(pid: Pid, wanted: Wanted) -> List<OpenLog> {
  io.list_names("/proc/{pid}/fd").filter_map(name => {
    read_descriptor(pid, name.to_int() else fail Malformed {}, wanted)
  })
}

// Returns none for a descriptor that's closed or reused while it's being looked at, since the
// offset could then belong to another file.
fn read_descriptor(pid: Pid, number: Int, wanted: Wanted) -> OpenLog? {
  link: Path = "/proc/{pid}/fd/{number}"
  before = try file_details.metadata(link.any_links(), follow: true)
  id = folder.id_of(before)
  if before.kind is not :file { return none }

  text = io.read("/proc/{pid}/fdinfo/{number}") catch io.Error { reason: :missing, .. } {
    return none
  }

  info = parse_info(text.utf8_lossy()) else fail Malformed {}
  if not is_reading(info.flags) { return none }

  is_listed = wanted.logs.has(id)
  location = if is_listed { none } else { location_of(link) }
  after = try file_details.metadata(link.any_links(), follow: true)
  if not after.is_same_file(before) { return none }
  if is_listed { return OpenLog { id, offset: info.offset } }

  name = try removed_log_name(pid, location else fail Malformed {}, wanted)
  OpenLog { id, offset: info.offset, removed: folder.describe(name, after) }
}

data Location { path: Text, is_removed: Bool }

// Returns none if the descriptor has been closed.
fn location_of(link: Path) -> Location? {
  // The path may be gone, or too long once it's marked as deleted, or closed to this user.
  target = io.real_path(link.any_links()) catch _ { try run_readlink(link) }
  path = target.trim_suffix(" (deleted)")
  Location { path, is_removed: path.size < target.size }
}

// The last path of a file with no names left is only in the text of its descriptor's link, which
// the standard library doesn't read under /proc.
fn run_readlink(link: Path) -> Text? {
  readlink = exec.run("readlink -- {exec.any_argument(link)}", timeout: 30s)
  target = try readlink.output_if_ok()
  system.decode_file_name(try target.strip_suffix("\n"))
}

// For a file that isn't among the listed logs, returns its last name if it used to be one.
fn removed_log_name(pid: Pid, location: Location, wanted: Wanted) -> Text? {
  (parent, last) = location.path.cut_last('/')
  name = try last

  // NFS keeps a removed file under a hidden name for as long as it's open.
  may_be_removed_log =
    (location.is_removed and folder.is_selected(name, wanted.pattern)) or name.starts_with(".nfs")
  if may_be_removed_log and is_log_folder(pid, parent, wanted) { return name }
  if wanted.is_rotated_name(name) { fail ReadsElsewhere {} }

  none
}

// A process in a container knows the folder by another path, which is followed from its own root.
fn is_log_folder(pid: Pid, path: Str, wanted: Wanted) -> Bool {
  if path == wanted.log_folder.path { return true }
  details = file_details.metadata(system.any_path("/proc/{pid}/root{path}"), follow: true)
  details is some(found) and folder.id_of(found) == wanted.log_folder.id
}

data Info { offset: ByteCount, flags: Int }

fn parse_info(text: Str) -> Info? {
  offset = try ByteCount.of(try field(text, "pos:", radix: 10))
  Info { offset, flags: try field(text, "flags:", radix: 8) }
}

fn field(text: Str, label: Str, radix: Int) -> Int? {
  line = try text.lines().first_where(line => line.starts_with(label))
  Int.of(try line.trim_prefix(label).trim().parse_digits(radix))
}

const access_mode = 0o3
const read_only = 0o0
const read_write = 0o2
const append_flag = 0o2000
const path_only_flag = 0o10000000

// A writer's offset is at the end of the log, and would make its process look caught up.
fn is_reading(flags: Int) -> Bool {
  mode = flags & access_mode
  (flags & path_only_flag) == 0
    and (mode == read_only or (mode == read_write and (flags & append_flag) == 0))
}
