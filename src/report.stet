// Words the findings for a person.
import time
import unicode
import ./files { LogFile }

pub fn generation_table(logs: [LogFile]) -> Text {
  var rows: List<List<Text>> = [["GENERATION", "BYTES", "LAST WRITTEN"]]
  for log in logs {
    rows.push([log.name, "{log.size}", "{time.Timestamp.of(log.modified.round_down(1s))}"])
  }

  unicode.format_table(rows, [:left, :right])
}
