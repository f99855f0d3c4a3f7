// Words the findings for a person.
import time
import unicode
import ./findings { Findings, Progress }
import ./names
import ./pace { Pace, Speed }
import ./position { Place }

pub fn text(findings: Findings) -> Text {
  [generation_table(findings), reader_table(findings.readers), summary(findings)].join("\n")
}

fn generation_table(findings: Findings) -> Text {
  var rows: List<List<Text>> = [["GENERATION", "BYTES", "LAST WRITTEN", "STATUS"]]
  for at, each in findings.generations {
    written = time.Timestamp.of(each.file.modified.round_down(1s))
    var row: List<Text> = [each.file.name, "{each.file.size}", "{written}"]
    if findings.is_passed[at] { row.push("passed") }
    if each.doubt is some(doubt) { row.push("place in doubt: {doubt.reason}") }
    rows.push(row)
  }

  unicode.format_table(rows, [:left, :right])
}

fn reader_table(readers: [Progress]) -> Text {
  var rows: List<List<Text>> = [["PID", "NAME", "FILE", "OFFSET", "BACKLOG", "BYTES/S", "STATUS"]]
  for each in readers {
    var row: List<Text> = ["{each.reader.pid}", each.reader.process?.name else "?"]
    match each.reader.position {
      :known(place, backlog) => {
        row.extend([file_name(place), "{place.offset}", "{backlog}"])
        row.append(speed_cells(each.speed, backlog))
      }
      :unknown(why) => row.extend(["?", "?", "?", "?", "position unknown: {why.reason}"])
    }

    rows.push(row)
  }

  unicode.format_table(rows, [:left, :left, :left, :right, :right, :right])
}

fn speed_cells(speed: Speed, backlog: Int) -> List<Text> {
  match speed {
    :measured(pace) => [rate(pace, pace.bytes_read), trend_text(pace, backlog)]
    :unmeasured(why) => ["?", "speed unknown: {why.reason}"]
  }
}

fn trend_text(pace: Pace, backlog: Int) -> Text {
  match pace.trend(backlog) {
    :caught_up => "caught up"
    :stalled => "not gaining: it read nothing"
    :gaining => "gaining {rate(pace, -pace.growth)} bytes/s"
    :level => "not gaining: it only keeps pace"
    :losing => "losing {rate(pace, pace.growth)} bytes/s"
  }
}

fn rate(pace: Pace, bytes: Int) -> Text {
  per_second = pace.per_second(bytes)
  per_second.to_fixed(if 0.0 < per_second < 10.0 { 2 } else { 0 })
}

fn file_name(place: Place) -> Text {
  if place.is_removed { "{place.file.name} (removed)" } else { place.file.name }
}

fn summary(findings: Findings) -> Text {
  var lines: List<Text> = [passed_line(findings)]
  if findings.generations.any(each => each.doubt is not none) {
    lines.push(
      "A file whose place is in doubt counts in backlogs, but is never passed. See --match and --trust."
    )
  }

  if findings.generations.any(each => names.is_compressed(each.file.name)) {
    lines.push("Compressed generations count at their compressed size.")
  }

  lines.join("\n") + "\n"
}

fn passed_line(findings: Findings) -> Text {
  for each in findings.readers {
    reader = each.reader
    :known(place, _) = reader.position
      else return "Nothing is listed as passed, since the position of {reader.pid} is unknown."

    if not place.is_sure {
      return "Nothing is listed as passed, since {reader.pid} is in a file whose place is in doubt."
    }
  }

  var count = 0, bytes = 0
  for at, each in findings.generations {
    if findings.is_passed[at] { (count, bytes) = (count + 1, bytes + each.file.size) }
  }

  "Passed by every reader: {count.with_noun("generation", "generations")}, {bytes.with_noun("byte", "bytes")}."
}
