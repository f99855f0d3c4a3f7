// What runs remember of one another, and the bytes that it's saved as. The user knows it as the
// history.
import bytes { Bytes }
import crc
import ./generations { Generation, History, Trust }
import ./look { Look, Reader }
import ./past { Past }
import ./position { Place }
import ./proc { Boot, Pid }
import ./retention { Span }

// What was measured. Looks that differ in any of these can't be compared.
pub data Subject { folder: Text, pattern: Text, trust: Trust? }

// `window` is that of the run that took the look.
data Entry { look: Look, window: Span }

// The entries are oldest first, and their times count from `boot`.
pub type Memory { pub readonly subject: Subject, boot: Boot, entries: List<Entry> = [] }

pub fn Memory.into_past(take self, take first: Look, window: Span) -> Past {
  claim result.looks == (old @entries).map(entry => entry.look) + [old first]
  claim result.window == window

  var looks = List<Look>()
  for entry in take @entries { looks.push(take entry.look) }
  looks.push(first)
  Past { looks, window }
}

pub fn Memory.add(edit self, looks: [Look], window: Span) {
  for each in looks { @entries.push(Entry { look: each, window }) }

  // A run that overlapped this one may have saved later looks.
  @entries.sort_by(entry => entry.look.ended_at)
}

// A process's number, and when it started.
pub type ProcessId = (Pid, Int)

pub fn Memory.processes(self) -> Set<ProcessId> {
  Set.of(@entries.flat_map(entry => entry.look.readers.filter_map(reader => id_of(reader))))
}

fn id_of(reader: Reader) -> ProcessId? { (reader.pid, try reader.process?.started) }

// Keeps the looks within the window, and before that only each living reader's latest sighting.
pub fn Memory.prune(edit self, window: Span, ended: Set<ProcessId>) {
  newest = @entries.last()?.look else return

  // A short window leaves what a longer one uses. Only the oldest go, since a gap could hide a move
  // backward.
  expired = @entries.find_where(entry => {
    newest.ended_at - entry.look.ended_at <= max(entry.window, window)
  }) else panic("the newest look is within any window")

  var settled = Set<Pid>()
  for at, edit entry in reverse @entries {
    var kept = List<Reader>()
    for reader in entry.look.readers {
      has_ended = id_of(reader) is some(id) and ended.has(id)
      if has_ended or (reader.position is :unknown(_) and not reader.is_lost()) { continue }

      is_latest = settled.add(reader.pid) and not reader.is_lost()
      if is_latest {
        kept.push(noting_removal(reader, entry.look.history, newest.history))
      } else if at >= expired {
        kept.push(reader)
      }
    }

    entry.look.readers = kept
  }

  recent = @entries.split_off(expired)
  @entries.retain(entry => not entry.look.readers.is_empty())
  @entries.append(recent)
}

// Later on, a new log that had been given the removed one's inode could pass for it.
fn noting_removal(reader: Reader, then: History, now: History) -> Reader {
  :known(place, backlog) = reader.position else return reader
  if place.log_now(then, now) is not none { return reader }
  Reader { ..reader, position: :known(Place { ..place, is_removed: true }, backlog) }
}

// No process outlives a reboot, but the logs do, so the looks at them are dated by the wall clock.
fn Memory.move_to(edit self, boot: Boot) {
  claim @entries.size == (old @entries).size
  claim if (old @boot).id != boot.id { @entries.all(entry => entry.look.readers.is_empty()) }

  is_same_boot = @boot.id == boot.id and @entries.all(entry => entry.look.ended_at <= boot.uptime)
  if not is_same_boot {
    for edit entry in @entries {
      entry.look.readers.clear()
      entry.look.ended_at = min(entry.look.ended_at + (@boot.began - boot.began), boot.uptime)
    }
  }

  @boot = boot
}

data Saved { subject: Subject, boot: Boot, entries: List<SavedEntry> }
Saved is Bytes { is_saved = true }

// Between rotations only the newest logs change. So the look leaves out its oldest `shared`
// generations, which are just as in the look before it.
data SavedEntry { entry: Entry, shared: Size }

pub type Refusal = not_a_history | damaged | made_for(Subject)

// A file has this line, then a checksum, and then what's saved.
pub const signature = "behind history\n"

pub fn Memory.encode(take self) -> List<u8> {
  var entries = List<SavedEntry>()
  while @entries.pop() is some(entry) {
    entries.push(without_shared(entry, @entries.last()?.look.history.generations[..] else []))
  }

  body = bytes.encode(Saved { subject: @subject, boot: @boot, entries: entries.reversed() })
  concat([signature, crc.crc32(0, body).be_bytes(), body])
}

fn without_shared(take entry: Entry, previous: [Generation]) -> SavedEntry {
  shared = previous.common_prefix(entry.look.history.generations).size
  entry.look.history.generations = copy entry.look.history.generations[shared..]
  SavedEntry { entry, shared }
}

// `contents` is none if the file is missing. `boot` has to be read after it.
pub fn decode(contents: [u8]?, subject: Subject, boot: Boot) -> Memory {
  claim if succeeds { result.subject == subject }

  file = contents else return Memory { subject, boot }
  signed = file.strip_prefix(signature) else fail Refusal.not_a_history
  checksum = signed.be32(0) else fail Refusal.damaged
  if checksum != crc.crc32(0, signed[4..]) { fail Refusal.damaged }
  saved = bytes.try_decode<Saved>(signed[4..]) else fail Refusal.damaged
  if saved.subject != subject { fail Refusal.made_for(saved.subject) }

  var memory = Memory { subject, boot: saved.boot, entries: restore(saved.entries) }
  memory.move_to(boot)
  memory
}

fn restore(saved: [SavedEntry]) -> List<Entry> {
  var entries = List<Entry>()
  for each in saved {
    previous = entries.last()?.look.history.generations[..] else []
    var entry = copy each.entry
    shared = previous.slice(0, each.shared) else fail Refusal.damaged
    entry.look.history.generations = shared + each.entry.look.history.generations
    if not is_possible(entry.look) { fail Refusal.damaged }
    entries.push(entry)
  }

  entries
}

fn is_possible(seen: Look) -> Bool {
  seen.readers.all(reader => {
    :known(place, _) = reader.position else return true
    place.earlier <= place.later_from <= seen.history.generations.size
      and (place.is_removed or place.earlier < place.later_from)
      and reader.seen_at <= seen.ended_at
  })
}
