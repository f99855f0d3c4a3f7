// Words the findings for a person.
import time
import unicode
import ./generations { Generation }
import ./look { Look, Reader }

pub fn text(look: Look) -> Text {
  "{generation_table(look.history.generations)}\n{reader_table(look.readers)}"
}

fn generation_table(generations: [Generation]) -> Text {
  var rows: List<List<Text>> = [["GENERATION", "BYTES", "LAST WRITTEN", "STATUS"]]
  for each in generations {
    written = time.Timestamp.of(each.file.modified.round_down(1s))
    var row: List<Text> = [each.file.name, "{each.file.size}", "{written}"]
    if each.doubt is some(doubt) { row.push("place in doubt: {doubt.reason}") }
    rows.push(row)
  }

  unicode.format_table(rows, [:left, :right])
}

fn reader_table(readers: [Reader]) -> Text {
  var rows: List<List<Text>> = [["PID", "NAME", "FILE", "OFFSET", "BACKLOG", "STATUS"]]
  for reader in readers {
    var row: List<Text> = ["{reader.pid}", reader.process?.name else "?"]
    match reader.position {
      :known(place, backlog) => row.extend([place.file.name, "{place.offset}", "{backlog}"])
      :unknown(why) => row.extend(["?", "?", "?", "position unknown: {why.reason}"])
    }

    rows.push(row)
  }

  unicode.format_table(rows, [:left, :left, :left, :right, :right])
}
