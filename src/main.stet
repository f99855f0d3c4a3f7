// behind FOLDER
//
// Lists the generations of the log in FOLDER, oldest first.
import cli
import io
import ./folder
import ./generations { Trust }
import ./report

// Measuring never changes a file.
claim never uses files except [files.read]

// Measures how far each reader of a rotated log is behind.
data Options {
  folder: cli.File,     // the log folder
  pattern: Text = "*",  // which names are generations, with * and ?
  trust: Trust?,        // order the generations by their names alone, or their times alone
}

Options is cli.Cli {
  folder as "FOLDER", pattern as "--match PATTERN", trust as "--trust"
}

data NoLogs {}

fn run(options: Options) -> u8 {
  logs = folder.list(options.folder.path(), options.pattern)
  if logs.is_empty() { fail NoLogs {} }

  history = generations.order(logs, options.trust)
  io.write_stdout(report.generation_table(history.generations))
  0
}

fn main() -> u8 {
  options = cli.read<Options>("behind") catch e { return cli.report(e) }
  run(options) catch failure {
    match failure {
      io.Error(e) => io.report(2, "behind: {e}")
      NoLogs(_) => io.report(2, "behind: found no logs in {options.folder}")
      folder.TooLarge(_) => io.report(2, "behind: the logs add up to 8 EiB or more")
    }
  }
}
