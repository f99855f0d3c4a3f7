// Reads what a rotated log's name says about its place.
import time

const compressed_suffixes: [Str] = [".gz", ".bz2", ".xz", ".zst", ".lz4", ".Z", ".zip"]
const digits = ascii_set("0123456789")
const separators = ascii_set("-_.T:")

pub type Scheme = numbered | dated

// The names that one log goes through. `live_name` is its name before it's rotated.
pub data Series { live_name: Text, scheme: Scheme }

// Within a series, an older generation has a lower rank.
pub type Rank = List<Int>

pub data RotatedName { series: Series, rank: Rank }

pub fn is_compressed(name: Str) -> Bool {
  compressed_suffixes.any(suffix => name.ends_with(suffix))
}

// Understands a date, as in a.log-2027010708 or a-2027-01-07T08.log, and a count of rotations, as
// in a.log.3. Either may be followed by a compressor's suffix.
pub fn parse(name: Str) -> RotatedName? {
  plain = uncompressed(name)
  parse_dated(plain) else parse_numbered(plain)
}

fn uncompressed(name: Str) -> Str {
  if is_compressed(name) { name.cut_last('.').0 } else { name }
}

// What a log's names have in common, even in a scheme that `parse` doesn't know, such as a.1.log.
pub fn stem(name: Str) -> List<u8> {
  uncompressed(name).bytes.filter(byte => not digits.has(byte) and not separators.has(byte))
}

// In any scheme, only the live log can do without one.
pub fn has_number(name: Str) -> Bool { uncompressed(name).find_in(digits) is not none }

// A count of digits and then those digits, with no leading zeros. That sorts as the number does,
// however long it is.
pub type Number = (Int, List<u8>)

// The name's numbers, from the left.
pub fn numbers(name: Str) -> List<Number> {
  runs = uncompressed(name).bytes.split_where(byte => not digits.has(byte))
  runs.filter(run => not run.is_empty()).map(run => {
    significant = run[run.skip(0, "0")..]
    (significant.size, copy significant)
  })
}

// A long number or a padded one usually counts upward, so it isn't taken for a count of rotations.
fn parse_numbered(name: Str) -> RotatedName? {
  (live_name, suffix) = name.cut_last('.')
  number = try suffix
  if number.size > 5 or (number.size > 1 and number.starts_with("0")) { return none }

  rotations = try Int.of(try number.parse_digits(10))
  RotatedName { series: Series { live_name, scheme: :numbered }, rank: [-rotations] }
}

fn parse_dated(name: Str) -> RotatedName? {
  for start, byte in name.bytes {
    if not byte.is_digit() or (start > 0 and name[start - 1].is_digit()) { continue }
    end = stamp_end(name, start)
    rank = stamp_rank(name[start..end]) else continue

    before = if start > 0 and name[start - 1] is '-' | '_' | '.' {
      name[..start - 1]
    } else {
      name[..start]
    }

    series = Series { live_name: "{before}{name[end..]}", scheme: :dated }
    return RotatedName { series, rank }
  }

  none
}

// A stamp is groups of digits, with one separator between each group and the next.
fn stamp_end(name: Str, start: Size) -> Size {
  var end = name.skip(start, digits)
  while end < name.size - 1 and separators.has(name[end]) and name[end + 1].is_digit() {
    end = name.skip(end + 1, digits)
  }

  end
}

// Returns none unless the stamp begins with a year, a month and a day. The groups after the date
// are compared as numbers, so that hour or part 10 follows 9.
fn stamp_rank(stamp: Str) -> Rank? {
  var date = "", rest = List<Int>()
  for group in stamp.split_in(separators) {
    taken = min(8 - date.size, group.size)
    date.add(group[..taken])
    if taken < group.size { rest.push(try group[taken..].to_int()) }
  }

  day = try date.to_int()
  if day < 1970_01_01 or time.Date.of(day / 10_000, day / 100 % 100, day % 100) is none {
    return none
  }

  [day] + rest
}
