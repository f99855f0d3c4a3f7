// Words the findings for a person.
import time
import unicode
import ./findings { Findings }
import ./look { Reader }
import ./names
import ./position { Place }

pub fn text(findings: Findings) -> Text {
  [generation_table(findings), reader_table(findings.readers), summary(findings)].join("\n")
}

fn generation_table(findings: Findings) -> Text {
  var rows: List<List<Text>> = [["GENERATION", "BYTES", "LAST WRITTEN", "STATUS"]]
  for at, each in findings.generations {
    written = time.Timestamp.of(each.file.modified.round_down(1s))
    var row: List<Text> = [each.file.name, "{each.file.size}", "{written}"]
    if findings.is_passed[at] { row.push("passed") }
    if each.doubt is some(doubt) { row.push("place in doubt: {doubt.reason}") }
    rows.push(row)
  }

  unicode.format_table(rows, [:left, :right])
}

fn reader_table(readers: [Reader]) -> Text {
  var rows: List<List<Text>> = [["PID", "NAME", "FILE", "OFFSET", "BACKLOG", "STATUS"]]
  for reader in readers {
    var row: List<Text> = ["{reader.pid}", reader.process?.name else "?"]
    match reader.position {
      :known(place, backlog) => row.extend([file_name(place), "{place.offset}", "{backlog}"])
      :unknown(why) => row.extend(["?", "?", "?", "position unknown: {why.reason}"])
    }

    rows.push(row)
  }

  unicode.format_table(rows, [:left, :left, :left, :right, :right])
}

fn file_name(place: Place) -> Text {
  if place.is_removed { "{place.file.name} (removed)" } else { place.file.name }
}

fn summary(findings: Findings) -> Text {
  var lines: List<Text> = [passed_line(findings)]
  if findings.generations.any(each => each.doubt is not none) {
    lines.push(
      "A file whose place is in doubt counts in backlogs, but is never passed. See --match and --trust."
    )
  }

  if findings.generations.any(each => names.is_compressed(each.file.name)) {
    lines.push("Compressed generations count at their compressed size.")
  }

  lines.join("\n") + "\n"
}

fn passed_line(findings: Findings) -> Text {
  for reader in findings.readers {
    :known(place, _) = reader.position
      else return "Nothing is listed as passed, since the position of {reader.pid} is unknown."

    if not place.is_sure {
      return "Nothing is listed as passed, since {reader.pid} is in a file whose place is in doubt."
    }
  }

  var count = 0, bytes = 0
  for at, each in findings.generations {
    if findings.is_passed[at] { (count, bytes) = (count + 1, bytes + each.file.size) }
  }

  "Passed by every reader: {count.with_noun("generation", "generations")}, {bytes.with_noun("byte", "bytes")}."
}
