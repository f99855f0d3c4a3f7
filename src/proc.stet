// Reads what Linux says about a process under /proc. It never stops, traces or signals one.
import exec
import file_details
import io
import system
import ./files { ByteCount, FileId }
import ./folder
import ./position { OpenLog }

pub type Pid = Int where 1 <= it <= 4_194_304, "has to be a process number"

// Process numbers are reused, so `started` tells one process from a later one with its number.
pub data Process { name: Text, started: Int }

pub data Malformed {}

pub fn identify(pid: Pid) -> Process {
  parse_stat(io.read("/proc/{pid}/stat").utf8_lossy()) else fail Malformed {}
}

// The name is in parentheses, and may itself have spaces and parentheses in it.
fn parse_stat(stat: Str) -> Process? {
  (_, after_pid) = stat.cut('(')
  (name, fields) = (try after_pid).cut_last(')')
  started = try (try fields).words().get(19)
  Process { name, started: try started.to_int() }
}

// What to look for among a process's descriptors.
pub data Wanted {
  logs: Set<FileId>,  // the files that are in the folder now
  devices: Set<Int>,  // where a log that's been removed may be
  folder: FileId,
  folder_path: Text,  // absolute, with no links in it
  pattern: Text,
}

// Returns the process's descriptors that are reading a log.
pub fn open_logs(pid: Pid, wanted: Wanted) -> List<OpenLog> {
  io.list_names("/proc/{pid}/fd").filter_map(name => {
    read_descriptor(pid, name.to_int() else fail Malformed {}, wanted)
  })
}

// Returns none for a descriptor that's closed or reused while it's being looked at, since the
// offset could then belong to another file.
fn read_descriptor(pid: Pid, number: Int, wanted: Wanted) -> OpenLog? {
  link: Path = "/proc/{pid}/fd/{number}"
  before = try file_details.metadata(link.any_links(), follow: true)
  id = folder.id_of(before)
  is_removed = before.kind is :file and before.links == 0 and wanted.devices.has(id.device)
  if not is_removed and not wanted.logs.has(id) { return none }

  text = io.read("/proc/{pid}/fdinfo/{number}") catch io.Error { reason: :missing, .. } {
    return none
  }

  info = parse_info(text.utf8_lossy()) else fail Malformed {}
  if not is_reading(info.flags) { return none }

  last_path = if is_removed { removed_path(link) } else { none }
  after = try file_details.metadata(link.any_links(), follow: true)
  if not after.is_same_file(before) { return none }
  if not is_removed { return OpenLog { id, offset: info.offset } }

  name = try name_in_folder(pid, last_path else fail Malformed {}, wanted)
  OpenLog { id, offset: info.offset, removed: folder.describe(name, after) }
}

// The last path of a removed file is only in the text of its descriptor's link, which the standard
// library doesn't read under /proc. Returns none if the descriptor has been closed.
fn removed_path(link: Path) -> Text? {
  readlink = exec.run("readlink -- {exec.any_argument(link)}", timeout: 30s)
  target = try readlink.output_if_ok()
  system.decode_file_name(try target.strip_suffix(" (deleted)\n"))
}

// Returns the file's name if it was a log in the folder. A process in a container knows the folder
// by another path, which is followed from its own root.
fn name_in_folder(pid: Pid, path: Str, wanted: Wanted) -> Text? {
  (parent, last) = path.cut_last('/')
  name = try last
  if not folder.is_selected(name, wanted.pattern) { return none }
  if parent == wanted.folder_path { return name }

  details = try file_details.metadata(system.any_path("/proc/{pid}/root{parent}"), follow: true)
  if folder.id_of(details) == wanted.folder { name } else { none }
}

data Info { offset: ByteCount, flags: Int }

fn parse_info(text: Str) -> Info? {
  offset = try ByteCount.of(try field(text, "pos:", radix: 10))
  Info { offset, flags: try field(text, "flags:", radix: 8) }
}

fn field(text: Str, label: Str, radix: Int) -> Int? {
  line = try text.lines().first_where(line => line.starts_with(label))
  Int.of(try line.trim_prefix(label).trim().parse_digits(radix))
}

const access_mode = 0o3
const read_only = 0o0
const read_write = 0o2
const append_flag = 0o2000
const path_only_flag = 0o10000000

// A writer's offset is at the end of the log, and would make its process look caught up.
fn is_reading(flags: Int) -> Bool {
  mode = flags & access_mode
  (flags & path_only_flag) == 0
    and (mode == read_only or (mode == read_write and (flags & append_flag) == 0))
}
