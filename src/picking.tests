fn running(pid: Pid, name: [u8]) -> Running { Running { pid, name } }

fn picks(name: Name, process_name: [u8]) -> Bool {
  pick([], [name], Census { running: [running(1, process_name)] }).pids == [1]
}

test picks {
  "importer", "importer"                   => true
  "importer", "importer2"                  => false
  "importer2", "importer"                  => false
  "Importer", "importer"                   => false
  "import*", "importer"                    => false
  "position-import", "position-import"     => true
  "position-importer", "position-import"   => true
  "position-impor", "position-import"      => false
  "position-importer", "position-impor"    => false
  "rcu_tasks_kthread", "rcu_tasks_kthread" => true
}

test "a name is cut after 15 bytes, even in the middle of a character" {
  kept = "positions-empfänger".bytes[..15]
  expect picks("positions-empfänger", kept)
  expect not picks("positions-empf", kept) and not picks("positions-empf€", kept)
}

test "a name that isn't UTF-8 is compared by its bytes" {
  name = Name(system.decode_file_name(['a', 0xff]))
  expect picks(name, ['a', 0xff]) and not picks(name, ['a', 0xfe])
}

fn census() -> Census {
  Census { running: [running(1000, "a"), running(5, "b"), running(7, "c"), running(999, "a")] }
}

test "numbers come first, then each name's processes from the lowest, and none twice" {
  expect pick([], ["a", "b"], census()) == Picked { pids: [999, 1000, 5], unseen: [] }
  expect pick([1000, 3, 1000], ["b", "a", "b"], census())
    == Picked { pids: [1000, 3, 5, 999], unseen: [] }
}

test "a name is unseen if no process has it, but not if its process was given by number too" {
  expect pick([5], ["x", "b", "x"], census())
    == Picked { pids: [5], unseen: [Unseen { name: "x", why: :not_running }] }
}

test "any name may belong to a process whose name couldn't be read" {
  expect pick([], ["b"], Census { ..census(), is_complete: false })
    == Picked { pids: [5], unseen: [Unseen { name: "b", why: :unreadable }] }
}
