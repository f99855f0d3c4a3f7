// These tests run the real main on a simulated machine.
import server/scenarios { CommandResult, main_host, run_command }
import ./samples { start }

fn with_machine(scene: fn()) { scenarios.run(main, autostart: false, scene) }

fn write_log(name: Str, size: Size, age: Duration) {
  main_host().edit_disk(disk => {
    disk.time = (start - age).micros() * 1000
    disk.write_file("logs/{name}", List.filled(size, u8('x')))
  })
}

test "generations are listed oldest first, without hidden files or folders" with scenarios {
  with_machine(() => {
    write_log("b", 300, 2h)
    write_log("a", 20, 1h)
    write_log(".hidden", 1, 1h)
    write_log("archive/c", 1, 1h)
    expect run_command("logs") == CommandResult {
      stdout: """
        GENERATION  BYTES  LAST WRITTEN          STATUS
        b             300  2027-03-01T07:00:00Z
        a              20  2027-03-01T08:00:00Z

        """,
    }
  })
}

test "a folder that's missing or has no logs is an error" with scenarios {
  with_machine(() => {
    write_log("a", 1, 1h)
    expect run_command("nowhere")
      == CommandResult { exit_code: 2, stderr: "behind: \"nowhere\": no such file or folder\n" }
    expect run_command("logs --match b*")
      == CommandResult { exit_code: 2, stderr: "behind: found no logs in logs\n" }
  })
}
