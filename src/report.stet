// Words the findings for a person.
import time
import unicode
import ./generations { Generation }

pub fn generation_table(generations: [Generation]) -> Text {
  var rows: List<List<Text>> = [["GENERATION", "BYTES", "LAST WRITTEN", "STATUS"]]
  for each in generations {
    written = time.Timestamp.of(each.file.modified.round_down(1s))
    var row: List<Text> = [each.file.name, "{each.file.size}", "{written}"]
    if each.doubt is some(doubt) { row.push("place in doubt: {doubt.reason}") }
    rows.push(row)
  }

  unicode.format_table(rows, [:left, :right])
}
