// Compares a series of runs with a plain model of --history, which keeps every look for ever.
import server/scenarios
import ./machine {
  close_log, line_of, name_after, rotate, run_at, set_boot, start_process, start_reader, write_log,
}
import ./main

type Few = Int where 0 <= it <= 5

// What happens before a run. A log is chosen by its age, and an offset may be past its end.
type Event =
  | idle
  | move(log: Few, offset: Few)
  | close
  | write(log: Few)
  | rotate
  | replace
  | reboot

// Each run comes 7, 14 or more minutes after the last, and may name another reader instead.
data Step { events: [Event; 2], pause: Few, is_named: Bool }
type Steps = List<Step> where it.size <= 8

// The sizes are oldest first, and the spot is an index into them and an offset.
data State { minute: Int = 0, sizes: List<Int> = [4, 4, 4], spot: (Int, Int)? = none }

fn State.name(self, at: Int) -> Text { name_after(@sizes.size - 1 - at) }
fn State.chosen(self, age: Few) -> Int { @sizes.size - 1 - age % @sizes.size }

// `sightings` are those that haven't been forgotten.
data Model {
  now: State = State {},
  looks: List<State> = [],
  sightings: List<State> = [],
  started: Int = 1,
}

fn Model.apply(edit self, event: Event) {
  match event {
    :idle => {}
    :move(age, offset) => {
      @apply(:close)
      @now.spot = (@now.chosen(age), Int(offset))
      start_reader(11, @now.name(@now.chosen(age)), offset)
    }
    :close => if @now.spot.take() is not none { close_log(11) }
    :write(age) => {
      at = @now.chosen(age)
      @now.sizes[at] += 1
      write_log(@now.name(at), Size(@now.sizes[at]), 0s)
    }
    :rotate => {
      rotate(@now.sizes.size)
      @now.sizes.push(0)
    }
    :replace | :reboot => {
      if event is :replace { @started += 1 } else { set_boot("{@now.minute}") }
      @sightings.clear()
    }
  }

  start_process(11, @started)
}

fn Model.is_recent(self, then: State) -> Bool { @now.minute - then.minute < 30 }

// How far the sighting's spot is through the logs, at their sizes then.
fn distance(sighting: State, then: State) -> Int {
  (at, offset) = sighting.spot else panic("it's a sighting")
  then.sizes[..at].sum() + offset
}

fn went_back(from: State, to: State) -> Bool { distance(to, to) < distance(from, to) }

fn Model.expected_words(self) -> Text {
  latest = @sightings.last() else return if @now.spot is none { "no log open" } else { "cut short" }
  if @now.spot is none {
    (at, _) = latest.spot else panic("it's a sighting")
    ago = @now.minute - latest.minute
    return "last seen in {@now.name(at)}, "
      + if ago < 120 { "{ago} min ago" } else { "{(F64(ago) / 60.0).to_fixed(1)} h ago" }
  }

  var from = @sightings.size - 1
  while from > 0
      and @is_recent(@sightings[from - 1])
      and not went_back(@sightings[from - 1], @sightings[from]) {
    from -= 1
  }

  then = @sightings[from]
  over = if then.minute == @now.minute { "5 s" } else { "{@now.minute - then.minute} min" }
  backlog = @now.sizes.sum() - distance(@now, @now)
  growth = backlog - (then.sizes.sum() - distance(then, then))
  if backlog == 0 { return " {over} caught up" }
  if distance(then, @now) == distance(@now, @now) { return " {over} not gaining: it read nothing" }
  if growth == 0 { return " {over} not gaining: it only keeps pace" }
  " {over} {if growth < 0 { "gaining" } else { "losing" }} "
}

fn Model.expected_status(self, at: Int) -> Str {
  latest = @sightings.last() else return "Z"
  (current, _) = latest.spot else panic("it's a sighting")
  if at >= current or latest.sizes[at] != @now.sizes[at] { return "Z" }

  has_grown = @looks.any(then => {
    @is_recent(then) and at < then.sizes.size - 1 and then.sizes[at] < @now.sizes[at]
  })

  if has_grown { "Z still being written" } else { "Z passed" }
}

test "speeds, last sightings and passed logs match the model" (steps: Steps) with scenarios {
  scenarios.run(main.main, autostart: false, () => {
    var model = Model {}
    set_boot("first")
    for at, size in model.now.sizes { write_log(model.now.name(at), Size(size), 1h) }
    for step in steps {
      for event in step.events { model.apply(event) }
      model.now.minute += 7 * (1 + step.pause)
      result = run_at(1m * model.now.minute, "--trust names {if step.is_named { 11 } else { 12 }}")
      model.looks.push(model.now)
      if not step.is_named { continue }

      if model.now.spot is some((at, offset)) {
        if offset <= model.now.sizes[at] {
          model.sightings.push(model.now)
        } else {
          model.sightings.clear()
        }
      }

      row = line_of(result, "11")
      expect row.contains(model.expected_words())
      expect row.contains("last seen") == (model.now.spot is none and model.sightings.size > 0)
      for at in 0..model.now.sizes.size {
        status = line_of(result, model.now.name(at)).trim_suffix(" at risk for 11")
        expect status.ends_with(model.expected_status(at))
      }
    }
  })
}
