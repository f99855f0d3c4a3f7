// Lists the logs in a folder. It never opens one.
import file_details
import glob
import io
import system
import unix { Metadata }
import ./files { ByteCount, FileId, LogFile }

pub fn id_of(details: Metadata) -> FileId {
  FileId { device: details.device, inode: details.inode }
}

pub fn describe(name: Str, details: Metadata) -> LogFile {
  LogFile {
    name,
    id: id_of(details),
    size: ByteCount.of(details.size) else panic("a file's size is never negative"),
    modified: details.modified.moment(),
  }
}

// As in a shell, only a pattern that starts with a dot matches a hidden name.
pub fn is_selected(name: Str, pattern: Str) -> Bool {
  (pattern.starts_with(".") or not name.starts_with(".")) and glob.matches_wildcard(pattern, name)
}

// Returns the regular files whose names match, following links. A file is listed once for each of
// its names. Returns none if a name went away meanwhile, since its file may now have another.
pub fn list(folder: Path, pattern: Str) -> List<LogFile>? {
  var logs = List<LogFile>()
  for name in io.list_names(folder) {
    if not is_selected(name, pattern) { continue }
    path: Path = "{folder}/{name}"
    var details = try file_details.metadata(path.any_links(), follow: false)
    if details.kind is :link {
      details = file_details.metadata(path.any_links(), follow: true) else continue
    }

    if details.kind is :file { logs.push(describe(name, details)) }
  }

  logs
}

// `path` is absolute, and has no links in it.
pub data Identity { id: FileId, path: Text }

pub fn identify(folder: Path) -> Identity {
  details = file_details.metadata(folder, follow: true) else fail io.error(folder, :missing)
  Identity { id: id_of(details), path: io.real_path(folder) }
}

// Whether the file has a name directly in the folder, or would have one once it's made. Any name
// counts, and so does a link.
pub fn holds(folder: Path, file: Path) -> Bool {
  id = identify(folder).id
  existing = file_details.metadata(file, follow: true)
  way = entries_to(file)
  if way.any(entry => entry.folder == id) { return true }

  destination = way.last() else return false
  io.list_names(folder).any(name => {
    path: Path = "{folder}/{name}"
    details = file_details.metadata(path.any_links(), follow: false) else return false
    if details.kind is not :link {
      // Another run may have replaced the file by now, and a new log may have taken its inode.
      return details.links > 1 and existing is some(own) and own.is_same_file(details)
    }

    // A link that can't be followed to its end doesn't lead to the file.
    entries_to(path).has(destination) catch _ { false }
  })
}

// A name in a folder, whether or not anything has it.
data Entry { folder: FileId, name: Text }

// The path's own entry, and then each that its links lead to.
fn entries_to(path: Path) -> List<Entry> {
  var entries = List<Entry>(), next = path.display()
  loop {
    (parent, name) = match next.cut_last('/') {
      (start, some(last)) => ("{start}/", last)
      (only, none) => ("./", only)
    }

    folder = file_details.metadata(system.any_path(parent), follow: true) else break
    entry = Entry { folder: id_of(folder), name }
    if entries.has(entry) { break }
    entries.push(entry)

    if file_details.metadata(system.any_path(next), follow: false)?.kind != :link { break }
    target = system.decode_file_name(file_details.link_target(system.any_path(next)))
    next = if target.starts_with("/") { target } else { parent + target }
  }

  entries
}
