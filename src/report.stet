// Words the findings for a person.
import printf
import time
import unicode
import ./findings { Findings, Progress, is_warned }
import ./names
import ./pace { Pace, Speed }
import ./past { LastSeen }
import ./picking { Unseen }
import ./position { Place, Unknown }

const all_clear = "At these speeds, every reader reaches these generations before retention does."

pub fn text(findings: Findings) -> Text {
  // Each reader that has a generation at risk is named in a warning.
  claim every each in findings.readers {
    if needs_warning(findings, each) { result.contains(warning_for(each.reader.pid)) }
  }

  [generation_table(findings), reader_table(findings), summary(findings)].join("\n")
}

spec fn needs_warning(found: Findings, progress: Progress) -> Bool {
  found.has_schedule and progress.speed is :measured(_) and is_warned(progress)
}

spec fn is_in_time(progress: Progress) -> Bool {
  progress.risks is some(risks) and risks.is_empty() and not progress.is_behind_compressed
}

pub spec fn warning_for(pid: Int) -> [u8] { "WARNING: {pid} is set to miss ".bytes }

fn generation_table(findings: Findings) -> Text {
  var at_risk = List.filled(findings.generations.size, List<Text>())
  for each in findings.readers {
    for risk in each.risks else [] { at_risk[risk.at].push("{each.reader.pid}") }
  }

  var rows: List<List<Text>> = [["GENERATION", "BYTES", "LAST WRITTEN", "STATUS"]]
  for at, each in findings.generations {
    var status = List<Text>()
    if findings.is_passed[at] { status.push("passed") }
    if findings.is_still_written[at] { status.push("still being written") }
    if not at_risk[at].is_empty() { status.push("at risk for {at_risk[at].join(", ")}") }
    if each.doubt is some(doubt) { status.push("place in doubt: {doubt.reason}") }

    written = time.Timestamp.of(each.file.modified.round_down(1s))
    rows.push([each.file.name, "{each.file.size}", "{written}", status.join("; ")])
  }

  unicode.format_table(rows, [:left, :right])
}

fn reader_table(findings: Findings) -> Text {
  var rows: List<List<Text>> = [
    ["PID", "NAME", "FILE", "OFFSET", "BACKLOG", "BYTES/S", "OVER", "STATUS"],
  ]
  for each in findings.readers {
    var row: List<Text> = ["{each.reader.pid}", each.reader.process?.name else "?"]
    match each.reader.position {
      :known(place, backlog) => {
        row.extend([file_name(place), "{place.offset}", "{backlog}"])
        row.append(speed_cells(each.speed, backlog))
      }
      :unknown(why) => row.extend(["?", "?", "?", "?", "?", unknown_text(why, each.last_seen)])
    }

    rows.push(row)
  }

  for each in findings.unseen {
    rows.push(["?", each.name, "?", "?", "?", "?", "?", "position unknown: {each.why.reason}"])
  }

  if findings.has_history {
    return unicode.format_table(rows, [:left, :left, :left, :right, :right, :right, :right])
  }

  // Without a history, every speed is measured over the interval.
  over = rows[0].find("OVER") else panic("it's in the heading")
  for edit row in rows { _ = row.remove(over) }
  unicode.format_table(rows, [:left, :left, :left, :right, :right, :right])
}

fn unknown_text(why: Unknown, last_seen: LastSeen?) -> Text {
  status = "position unknown: {why.reason}"
  seen = last_seen else return status
  "{status}; last seen in {seen.log else "a removed log"}, {span(seen.ago.float_seconds())} ago"
}

fn speed_cells(speed: Speed, backlog: Int) -> List<Text> {
  match speed {
    :measured(pace) => [
      rate(pace, pace.bytes_read),
      span(pace.elapsed.float_seconds()),
      trend_text(pace, backlog),
    ]
    :unmeasured(why) => ["?", "?", "speed unknown: {why.reason}"]
  }
}

fn trend_text(pace: Pace, backlog: Int) -> Text {
  match pace.trend(backlog) {
    :caught_up => "caught up"
    :stalled => "not gaining: it read nothing"
    :gaining => "gaining {rate(pace, -pace.growth)} bytes/s"
    :level => "not gaining: it only keeps pace"
    :losing => "losing {rate(pace, pace.growth)} bytes/s"
  }
}

fn rate(pace: Pace, bytes: Int) -> Text {
  per_second = pace.per_second(bytes)
  per_second.to_fixed(if 0.0 < per_second < 10.0 { 2 } else { 0 })
}

fn file_name(place: Place) -> Text {
  if place.is_removed { "{place.file.name} (removed)" } else { place.file.name }
}

fn summary(findings: Findings) -> Text {
  claim every each in findings.readers {
    if needs_warning(findings, each) { result.contains(warning_for(each.reader.pid)) }
  }

  var lines: List<Text> = [passed_line(findings)]
  if findings.generations.any(each => each.doubt is not none) {
    lines.push(
      "A file whose place is in doubt counts in backlogs, but is never passed. See --match and --trust."
    )
  }

  if findings.generations.any(each => names.is_compressed(each.file.name)) {
    lines.push("Compressed generations count at their compressed size.")
  }

  (lines + retention_lines(findings)).join("\n") + "\n"
}

fn passed_line(findings: Findings) -> Text {
  for each in findings.readers {
    if each.last_seen is some(seen) and seen.is_sure { continue }
    reader = each.reader
    :known(place, _) = reader.position
      else return "Nothing is listed as passed, since the position of {reader.pid} is unknown."

    if not place.is_sure {
      return "Nothing is listed as passed, since {reader.pid} is in a file whose place is in doubt."
    }
  }

  if findings.unseen.first() is some(unseen) {
    return "Nothing is listed as passed, since the position of {option_for(unseen)} is unknown."
  }

  var count = 0, bytes = 0
  for at, each in findings.generations {
    if findings.is_passed[at] { (count, bytes) = (count + 1, bytes + each.file.size) }
  }

  "Passed by every reader: {count.with_noun("generation", "generations")}, {bytes.with_noun("byte", "bytes")}."
}

// A name by itself could pass for a process number, or for a reader that was measured.
fn option_for(unseen: Unseen) -> Text { "--name {printf.replace_control_chars(unseen.name)}" }

fn retention_lines(findings: Findings) -> List<Text> {
  claim every each in findings.readers {
    if needs_warning(findings, each) {
      result.any(line => line.contains(warning_for(each.reader.pid)))
    }
  }

  // The all-clear is only given if every reader has a forecast that it can rely on.
  claim if result.has(all_clear) {
    findings.unseen.is_empty() and every each in findings.readers { is_in_time(each) }
  }

  if not findings.has_schedule {
    return ["Retention wasn't checked. Give --keep or --max-age."]
  }

  lines = findings.readers.filter_map(each => retention_line(findings, each))
    + findings.unseen.map(each => "Retention couldn't be checked for {option_for(each)}.")
  if lines.is_empty() { [all_clear] } else { lines }
}

fn retention_line(findings: Findings, progress: Progress) -> Text? {
  claim if needs_warning(findings, progress) {
    result is some(line) and line.starts_with(warning_for(progress.reader.pid))
  }

  claim if result is some(line) { line != all_clear } else { is_in_time(progress) }

  pid = progress.reader.pid
  (some(risks), :measured(pace)) =
    (progress.risks, progress.speed) else return "Retention couldn't be checked for {pid}."

  if risks.is_empty() and progress.is_behind_compressed {
    return "Retention couldn't be checked for {pid}, since a compressed generation is ahead of it."
  }

  first = try risks.first()
  count = risks.size.with_noun("generation", "generations")
  name = printf.replace_control_chars(findings.generations[first.at].file.name)
  removal = if first.removed_in == 0s {
    "is due for removal"
  } else {
    "goes in {span(first.removed_in.float_seconds())}"
  }

  arrival = if pace.bytes_read == 0 {
    "isn't reading"
  } else {
    "needs {span(F64(first.bytes_before) / pace.per_second(pace.bytes_read))} to get there"
  }

  "WARNING: {pid} is set to miss {count}. {name} {removal}, and the reader {arrival}."
}

// A length of time, roughly. It's a float because a slow reader's can exceed any Duration.
fn span(seconds: F64) -> Text {
  if seconds < 120.0 { return "{seconds.to_fixed(0)} s" }
  if seconds < 7200.0 { return "{(seconds / 60.0).to_fixed(0)} min" }
  if seconds < 172_800.0 { return "{(seconds / 3600.0).to_fixed(1)} h" }
  "{(seconds / 86_400.0).to_fixed(1)} days"
}
