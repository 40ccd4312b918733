// Random histories of commands, whose reports are compared with the slow model's at each step.
import random
import sha256
import server/scenarios { read_file, run_command, write_file }
import ../journal { Delivery, Medium }
import ../model { Event, File, Model, Rules, time_text }
import ../readings
import ./helpers {
  all_is_well, columns, dispute_columns, no_end, output, saved_catalog, sealed, set_back,
  with_no_store,
}

// Returns the time of a slot, or a second before or after it.
fn random_time(edit rng: random.Rng, slot: Int, step: Int) -> Int {
  slot * step + [-1, 0, 0, 1][rng.below(4)]
}

const file_names: [Str; 3] = ["in.csv", "in, again.csv", "log"]

// Heights are few, so that runs are common. They're also at, and just past, the spike threshold.
fn random_file(edit rng: random.Rng, gauge: model.Rank, from: Int) -> File {
  var rows = List<(Int, Int)>()
  stride = [1, 1, 1, 2, 3][rng.below(5)]
  for slot in from..from + 1 + rng.below(16) by stride {
    for _ in 0..[0, 1, 1, 1, 1, 1, 1, 2][rng.below(8)] {
      rows.push((slot, [0, 0, 0, 1, 2, 100, 101, -900, -9999][rng.below(9)]))
    }
  }

  if rng.below(4) == 0 { rng.shuffle(edit rows) }
  is_unended = not rows.is_empty() and rng.below(3) == 0
  File { gauge, is_card: rng.below(2) == 0, name: file_names[rng.below(3)], rows, is_unended }
}

// Returns the same event again, or one that could be mistaken for it.
fn random_echo(edit rng: random.Rng, event: Event) -> Event {
  change = rng.below(2)
  match event {
    :delivered(file) => :delivered(File {
      ..file,
      is_card: rng.below(2) == 0,
      name: file_names[rng.below(3)],
      is_old: false,
    })
    :corrected(gauge, from, mm) => :corrected(gauge, from, mm + change)
    :tolerated(from, mm) => :tolerated(from, mm + change)
    :marked(gauge, from, until) => :marked(gauge, from, until + change)
    :preferred(gauge, from, until) => :preferred((gauge + change) % 3, from, until)
    :withdrew(_) => event
  }
}

fn random_preference(edit rng: random.Rng, step: Int) -> Event {
  slot = rng.below(25) - 12
  from = random_time(edit rng, slot, step)
  until = random_time(edit rng, slot + 1 + rng.below(16), step)
  :preferred(rng.below(3), from, until)
}

// A kind is drawn in proportion to its weight.
table EventKind | weight: Size {
  offset        | 1
  note          | 2
  withdrawal    | 1
  echo          | 1
  delivery      | 6
  tolerance     | 1
  preference    | 2
}

fn random_kind(edit rng: random.Rng) -> EventKind {
  weighted = EventKind.all.flat_map(kind => List.filled(kind.weight, kind))
  weighted[rng.below(weighted.size)]
}

// If there's nothing to withdraw or to echo, it returns a delivery.
fn random_event(edit rng: random.Rng, events: [Event], step: Int) -> Event {
  gauge = rng.below(3)
  slot = rng.below(25) - 12
  from = random_time(edit rng, slot, step)
  match random_kind(edit rng) {
    :offset => return :corrected(gauge, from, rng.below(21) - 10)
    :note => {
      end = slot + [1, 2, 3, 4, 11][rng.below(5)]
      return :marked(gauge, from, random_time(edit rng, end, step))
    }
    :withdrawal => if not events.is_empty() {
      at = rng.below(events.size)
      if events[at] is not :withdrew(_) { return :withdrew(at + 1) }
    }
    :echo => if not events.is_empty() {
      at = rng.below(events.size)
      return random_echo(edit rng, events[at])
    }
    :delivery => {}
    :tolerance => return :tolerated(from, rng.below(10))
    :preference => return random_preference(edit rng, step)
  }

  :delivered(random_file(edit rng, gauge, slot))
}

fn contents_of(file: File, expected: Model) -> Text {
  text = file.rows.map(((slot, height)) => "{expected.slot_text(slot)},{height}\n").join("")
  if file.is_unended { text.trim_suffix("\n") } else { text }
}

fn medium_of(file: File) -> Medium {
  if file.is_card { :card } else { :radio }
}

fn deliver_file(file: File, expected: Model) -> Text {
  path = "in/{file.name}"
  write_file(path, contents_of(file, expected))
  command = "deliver {model.names[file.gauge]} {medium_of(file).name} '{path}'"
  var complaints = ""
  if file.is_unended { complaints.add("{path}:{file.rows.size}: {no_end}") }
  if file.first_clash() is some(slot) {
    complaints.add("{path}: {expected.slot_text(slot)} {set_back}")
  }

  result = run_command("s {command} {if file.is_unended { "--skip-damaged" } else { "" }}")
  expect (result.exit_code, result.stderr) == (0, complaints)
  result.stdout
}

// Puts a delivery in the store as an older version would have.
fn plant_old_file(file: File, expected: Model) {
  contents = contents_of(file, expected)
  dialect = readings.Dialect { last_line: :trusted, no_value: :height }
  var planted = saved_catalog()
  _ = planted.journal.record(:delivery(Delivery {
    gauge: file.gauge,
    medium: medium_of(file),
    name: file.name,
    digest: sha256.sha256(contents),
    spans: readings.spans(readings.parse(contents, planted.station.step, dialect).readings),
  }))

  write_file("s/{sealed(contents)}", contents)
  write_file("s/catalog", planted.encode())
  _ = output("rebuild")
}

fn perform(event: Event, expected: Model) -> Text {
  output(match event {
    :delivered(file) => return deliver_file(file, expected)
    :corrected(gauge, from, mm) => "offset {model.names[gauge]} {mm} --from {time_text(from)}"
    :tolerated(from, mm) => "tolerance {mm} --from {time_text(from)}"
    :marked(gauge, from, until) =>
      "mark {model.names[gauge]} --from {time_text(from)} --until {time_text(until)} --why x"
    :preferred(gauge, from, until) =>
      "prefer {model.names[gauge]} --from {time_text(from)} --until {time_text(until)} --why x"
    :withdrew(number) => "withdraw {number}"
  })
}

fn check_random_reports(edit rng: random.Rng, expected: Model) {
  step = expected.rules.step
  first = rng.below(30) - 14
  from = random_time(edit rng, first, step)
  until = random_time(edit rng, first + 1 + rng.below(30), step)
  range = "--from {time_text(from)} --until {time_text(until)}"
  expect output("query {range}") == columns + expected.query(from, until)
  expect output("sources {range}") == "first,last,steps,gauge\n" + expected.sources(from, until)
  expect output("disputes {range}") == dispute_columns + expected.disputes(from, until)

  slot = rng.below(30) - 12
  expect output("explain {expected.slot_text(slot)}")
    == "gauge,file,delivery,line,reading_mm,status\n" + expected.explain(slot)
}

fn init_at_random(edit rng: random.Rng) -> Model {
  step = [86_400, 43_200, 28_800, 21_600, 21_600, 9600, 3600, 675][rng.below(8)]
  rules = Rules { step, stuck: 2 + rng.below(4), spike: 100, settle: 1 + rng.below(6) }
  _ = output(
    "init a b c --step {step} --stuck {rules.stuck} --spike {rules.spike} --settle {rules.settle}"
  )
  Model { rules }
}

fn check_event(edit rng: random.Rng, edit expected: Model, event: Event) {
  expect perform(event, expected).cut(';').0 == expected.record(event)
  expect output("query") == columns + expected.query()
  expect output("disputes") == dispute_columns + expected.disputes()
  check_random_reports(edit rng, expected)
}

// With a long step, nearly every change is close to a midnight, and a margin covers several days.
test "after each change, every report is the model's, and the series a full rebuild's" (seed: u32)
    with scenarios {
  set_time_limit(120s)
  var rng = random.new(seed)
  with_no_store(() => {
    var expected = init_at_random(edit rng)
    for _ in 0..rng.below(4) {
      (gauge, slot) = (rng.below(3), rng.below(25) - 12)
      file = File { ..random_file(edit rng, gauge, slot), is_old: true }
      plant_old_file(file, expected)
      _ = expected.record(:delivered(file))
    }

    for _ in 0..21 {
      event = random_event(edit rng, expected.events, expected.rules.step)
      check_event(edit rng, edit expected, event)
    }

    expect output("verify") == all_is_well
    for event in expected.events {
      if event is :delivered(file) {
        contents = contents_of(file, expected)
        expect read_file("s/{sealed(contents)}") == contents
      }
    }
  })
}

// Its heights are seldom stuck, never spikes, and about a tolerance from another such file's.
fn calm_file(edit rng: random.Rng, gauge: model.Rank) -> File {
  rows = List.filled_by(40, at => (at - 12, rng.below(16)))
  File { gauge, is_card: false, name: "calm.csv", rows, is_unended: false }
}

// The histories above seldom have three usable readings for one time.
test "the same holds where the gauges are often outvoted" (seed: u32) with scenarios {
  set_time_limit(120s)
  var rng = random.new(seed)
  with_no_store(() => {
    var expected = init_at_random(edit rng)
    step = expected.rules.step
    var opening = [0, 1, 2].map(gauge => Event.delivered(calm_file(edit rng, gauge)))
    for slot in [-12, rng.below(25) - 12] {
      opening.push(:tolerated(random_time(edit rng, slot, step), rng.below(10)))
      opening.push(
        :corrected(rng.below(3), random_time(edit rng, slot + 2, step), rng.below(21) - 10)
      )
    }

    rng.shuffle(edit opening)
    for event in opening { check_event(edit rng, edit expected, event) }
    for _ in 0..10 {
      event = random_event(edit rng, expected.events, step)
      check_event(edit rng, edit expected, event)
    }

    withdrawal = Event.withdrew(1 + rng.below(4))
    check_event(edit rng, edit expected, withdrawal)
    expect output("verify") == all_is_well
  })
}

// The histories above seldom have overlapping preferences among three working gauges.
test "preferences change no earlier height and no dispute, and withdrawing undoes them" (seed: u32)
    with scenarios {
  set_time_limit(120s)
  var rng = random.new(seed)
  with_no_store(() => {
    var expected = init_at_random(edit rng)
    step = expected.rules.step
    files = [0, 1, 2].map(gauge => Event.delivered(calm_file(edit rng, gauge)))
    for event in files + [:tolerated(0, 5 + rng.below(10))] {
      check_event(edit rng, edit expected, event)
    }

    (series, disputes) = (output("query"), output("disputes"))
    var withdrawals = List<Event>()
    for _ in 0..4 {
      event = random_preference(edit rng, step)
      :preferred(_, from, _) = event else panic("it's a preference")
      earlier = output("query --until {time_text(from)}")
      check_event(edit rng, edit expected, event)
      expect output("query --until {time_text(from)}") == earlier
      expect output("disputes") == disputes
      withdrawals.push(:withdrew(expected.events.size))
    }

    rng.shuffle(edit withdrawals)
    for event in withdrawals { check_event(edit rng, edit expected, event) }
    expect output("query") == series
    expect output("verify") == all_is_well
  })
}
