// Lists the logs in a folder. It never opens one.
import file_details
import glob
import io
import unix { Metadata }
import ./files { ByteCount, FileId, LogFile }

pub fn id_of(details: Metadata) -> FileId {
  FileId { device: details.device, inode: details.inode }
}

pub fn describe(name: Str, details: Metadata) -> LogFile {
  LogFile {
    name,
    id: id_of(details),
    size: ByteCount.of(details.size) else panic("a file's size is never negative"),
    modified: details.modified.moment(),
  }
}

// As in a shell, only a pattern that starts with a dot matches a hidden name.
pub fn is_selected(name: Str, pattern: Str) -> Bool {
  (pattern.starts_with(".") or not name.starts_with(".")) and glob.matches_wildcard(pattern, name)
}

// Returns the regular files whose names match, following links. A file is listed once for each of
// its names. Returns none if a name went away meanwhile, since its file may now have another.
pub fn list(folder: Path, pattern: Str) -> List<LogFile>? {
  var logs = List<LogFile>()
  for name in io.list_names(folder) {
    if not is_selected(name, pattern) { continue }
    path: Path = "{folder}/{name}"
    var details = try file_details.metadata(path.any_links(), follow: false)
    if details.kind is :link {
      details = file_details.metadata(path.any_links(), follow: true) else continue
    }

    if details.kind is :file { logs.push(describe(name, details)) }
  }

  logs
}

// `path` is absolute, and has no links in it.
pub data Identity { id: FileId, path: Text }

pub fn identify(folder: Path) -> Identity {
  details = file_details.metadata(folder, follow: true) else fail io.error(folder, :missing)
  Identity { id: id_of(details), path: io.real_path(folder) }
}
