import ./samples { log }

const fields = "S 1 1 1 0 -1 4194304 143 0 1 0 0 0 0 0 20 0 1 0 33540 2990080 400\n"

test parse_stat {
  "12 (importer) {fields}"   => Process { name: "importer", started: 33540, has_ended: false }
  "12 (a) S 1 (b) {fields}"  => Process { name: "a) S 1 (b", started: 33540, has_ended: false }
  "12 (gone) Z{fields[1..]}" => Process { name: "gone", started: 33540, has_ended: true }
  "12 (importer) S 1"        => none
  ""                         => none
}

test parse_info {
  "pos:\t5000000000\nflags:\t0100002\nmnt_id:\t32\n" => Info { offset: 5_000_000_000, flags: 0o100002 }
  "pos:\t-1\nflags:\t0\n"                            => none
  "pos:\t1\n"                                        => none
}

test is_reading {
  0o2100000  => true
  0o100002   => true
  0o102000   => true
  0o100001   => false
  0o102002   => false
  0o10000000 => false
}

// Whether a file that's outside the folder is taken for one of its rotated logs.
fn is_rotated(name: Str, listed: Str, pattern: Str) -> Bool {
  file = log(listed, 1, 0, 0s)
  Wanted(folder.Identity { id: file.id, path: "/logs" }, pattern, [file]).is_rotated_name(name)
}

test is_rotated {
  "a.log.9", "a.log", "*.log"                      => true
  "a.9.log", "a.log", "*"                          => true
  "a.log", "a.log", "*"                            => false
  "depot8.log.1", "depot7.log.1", "*"              => false
  "depot7-1799.log", "depot7-1800.log", "depot7-*" => true
  "depot8-1799.log", "depot7-1800.log", "depot7-*" => false
}
