// Reads and saves the file that --history names. No other module changes anything on disk.
import io
import ./folder
import ./generations { Trust }
import ./look { Look }
import ./memory { Memory, Refusal, Subject }
import ./proc
import ./retention { Span }

// The file can't be used. The message names it, and says why.
pub data Unusable { message: Text }

// Otherwise a run that was stopped while it saved would hold up every later report.
const max_wait = 30s

pub fn load(file: Path, log_folder: Path, pattern: Str, trust: Trust?) -> Memory {
  claim never uses files except [files.read]
  claim if succeeds { folder.holds(log_folder, file) returned false }

  subject = Subject { folder: folder.identify(log_folder).path, pattern, trust }

  // It could pass for a log there, or replace one.
  if folder.holds(log_folder, file) {
    fail Unusable { message: "keep {file.display()} outside the log folder" }
  }

  decode(file, read(file), subject)
}

// The file is read again, since other runs may have saved meanwhile.
pub fn save(file: Path, subject: Subject, looks: [Look], window: Span) {
  io.update(file, wait: max_wait, contents => {
    var remembered = decode(file, contents, subject)
    remembered.add(looks, window)
    ended = remembered.processes().filter(((pid, started)) => proc.has_ended(pid, started))
    remembered.prune(window, ended)
    remembered.encode()
  })
}

// A file that was named by mistake may be a pipe or a huge log, so neither is read whole.
fn read(file: Path) -> List<u8>? {
  details = try io.stat(file)
  if details.kind is :folder { fail Unusable { message: "{file.display()} is a folder" } }
  if details.kind is not :file { fail io.error(file, :not_file) }
  start = io.open(file).read_exact(0, memory.signature.size) else []
  if start == memory.signature.bytes { io.read(file) } else { start }
}

fn decode(file: Path, contents: [u8]?, subject: Subject) -> Memory {
  boot = proc.boot()
  memory.decode(contents, subject, boot) catch refusal {
    fail Unusable { message: "{file.display()} {explain(refusal, subject)}" }
  }
}

fn explain(refusal: Refusal, wanted: Subject) -> Text {
  match refusal {
    :not_a_history => "isn't a history"
    :damaged => "is damaged"
    :made_for(other) => "was made for {differences(other, wanted).join(", and ")}"
  }
}

fn differences(saved: Subject, wanted: Subject) -> List<Text> {
  var found = List<Text>()
  if saved.folder != wanted.folder { found.push("another folder ({saved.folder})") }
  if saved.pattern != wanted.pattern { found.push("another --match ({saved.pattern})") }
  if saved.trust != wanted.trust {
    found.push("another --trust ({saved.trust?.name else "none"})")
  }

  found
}
