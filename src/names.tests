fn numbered(live_name: Str, rotations: Int) -> RotatedName? {
  RotatedName { series: Series { live_name, scheme: :numbered }, rank: [-rotations] }
}

fn dated(live_name: Str, rank: [Int]) -> RotatedName? {
  RotatedName { series: Series { live_name, scheme: :dated }, rank }
}

test parse {
  "a.log.1"                => numbered("a.log", 1)
  "a.log.0"                => numbered("a.log", 0)
  "a.log.12.gz"            => numbered("a.log", 12)
  "depot7.log.2"           => numbered("depot7.log", 2)
  "a.log-20270107"         => dated("a.log", [20270107])
  "a.log.2027010708.zst"   => dated("a.log", [20270107, 8])
  "a-2027-01-07T08:30.log" => dated("a.log", [20270107, 8, 30])
  "a.2027-01-07.10.log"    => dated("a.log", [20270107, 10])
  "depot-7-2027-01-07.log" => dated("depot-7.log", [20270107])
  "é2027-01-07é"           => dated("éé", [20270107])
  "a.log"                  => none
  "a.log.gz"               => none
  "a.log."                 => none
  "a.log.+1"               => none
  "a.log.001"              => none
  "a.log.1799308800"       => none
  "a-07-01-2027.log"       => none
  "a-2027-13-01.log"       => none
  "segment-00010101.log"   => none
  ""                       => none
}

fn have_same_stem(first: Str, second: Str) -> Bool { stem(first) == stem(second) }

test have_same_stem {
  "a.log", "a.1.log"                  => true
  "a.log", "a.log.001.bz2"            => true
  "a-1799308800.log", "a-9.log.gz"    => true
  "a.log", "a.lock"                   => false
  "a-1799308800.log", "importer1.log" => false
}

test has_number {
  "a.1.log"   => true
  "a.log"     => false
  "a.log.bz2" => false
}

fn has_lower_numbers(first: Str, second: Str) -> Bool { numbers(first) < numbers(second) }

test has_lower_numbers {
  "a-9.log", "a-10.log"     => true
  "a-0009.log", "a-10.log"  => true
  "a-1.log", "a-01.log"     => false
  "a-0.log", "a-1.log"      => true
  "a-1-99.log", "a-2-0.log" => true
  "a-2-0.log", "a-2-1.log"  => true
  "a-1.log", "a-1.log.bz2"  => false
}

type Hours = Int where 0 <= it < 100_000

fn hourly_name(hours: Hours) -> Text {
  moment = Moment.from_seconds(1_790_000_000) + 1h * hours
  "a-{time.date(moment)}-{time.time_of_day(moment).hour}.log"
}

test "dated names rank in the order of their hours" (first: Hours, second: Hours) {
  some(a) = parse(hourly_name(first)) else panic("the name has a date")
  some(b) = parse(hourly_name(second)) else panic("the name has a date")
  expect a.series == b.series
  expect (a.rank < b.rank) == (first < second)
}

test "any name can be parsed" (name: Text) {
  expect parse(name) is none or name.bytes.any(byte => byte.is_digit())
}
