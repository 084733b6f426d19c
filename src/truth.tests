// Compares what the program makes of a made-up world's logs with what really happened there.
import random
import ./sample { Answer, answers_in, answers_in_files, authors_in }
import ./world { Habits, World, nobody, stranger }

fn answers(log: [Text]) -> List<Answer> { answers_in(log.join("\n")) }

fn named(drivers: Set<Text>) -> Set<Text> { drivers.difference(Set<Text>.of([nobody, stranger])) }

fn has_candidates(answer: Answer, drivers: Set<Text>) -> Bool {
  Set.of(answer.candidates).has_all(named(drivers))
}

fn hides_nobody(answer: Answer, drivers: Set<Text>) -> Bool {
  answer.gap is not none or (has_candidates(answer, drivers) and not drivers.has(stranger))
}

const untidy = Habits { is_untidy: true }

fn tidy_and_untidy() -> Habits { Habits { is_untidy: each(false, true) } }

// Adds each way of attaching and detaching to those habits.
fn with_each_way_of_attaching(habits: Habits) -> Habits {
  Habits { ..habits, attaches_twice: each(false, true), detaches_late: each(false, true) }
}

test "with whole logs and exact times, the candidates are just those who could have acted" (
  seed: u64,
) {
  set_time_limit(120s)
  habits = with_each_way_of_attaching(tidy_and_untidy())
  world = World.after(seed, steps: 200, steps_per_minute: 1, habits)
  found = answers(world.log)
  expect found.size == world.drivers.size
  for index, drivers in world.drivers {
    expect Set.of(found[index].candidates) == named(drivers)
    expect (found[index].gap is not none) == (drivers.has(nobody) or drivers.has(stranger))
  }
}

test "when many records have the same time, nobody who could have acted is left out" (seed: u64) {
  set_time_limit(120s)
  habits = with_each_way_of_attaching(tidy_and_untidy())
  world = World.after(seed, steps: 200, steps_per_minute: each(2, 5, 40), habits)
  found = answers(world.log)
  expect found.size == world.drivers.size
  for index, drivers in world.drivers {
    expect has_candidates(found[index], drivers)
    expect found[index].gap is not none or not drivers.has(stranger)
  }
}

fn minute_of(line: Str) -> Str { line.cut(' ').0 }

// A link is live all through the minute in which it begins or ends, so only the others are exact.
test "a tie at one time never makes a wrong answer at another look sure" (seed: u64) {
  set_time_limit(120s)
  habits = with_each_way_of_attaching(untidy)
  world = World.in_bursts(seed, bursts: 6, steps_per_minute: each(10, 20, 40), habits)
  busy = Set.of(world.log.filter(line => not line.contains(" action ")).map(minute_of))
  found = answers(world.log)
  for index, line in world.log.filter(line => line.contains(" action ")) {
    if busy.has(minute_of(line)) or found[index].gap is not none { continue }
    expect Set.of(found[index].candidates) == world.drivers[index]
  }
}

// Nothing can show a lost attach if its detach wasn't logged either, and README.md says so.
test "whichever record is lost, nobody who could have acted is left out without a gap" (seed: u64) {
  set_time_limit(120s)
  habits = tidy_and_untidy()
  world = World.after(seed, steps: 60, steps_per_minute: each(1, 3, 10), habits)
  for lost, line in world.log {
    if line.contains(" action ") or world.lone_attaches.has(lost) { continue }
    found = answers(world.log[..lost] + world.log[lost + 1..])
    for index, drivers in world.drivers { expect hides_nobody(found[index], drivers) }
  }
}

test "a detach keeps its client a candidate when the attach is lost" (seed: u64) {
  set_time_limit(120s)
  world = World.after(seed, steps: 200, steps_per_minute: each(1, 5), habits: untidy)
  for lost, line in world.log {
    if not line.contains(" attach ") or world.lone_attaches.has(lost) { continue }
    found = answers(world.log[..lost] + world.log[lost + 1..])
    for index, drivers in world.drivers { expect has_candidates(found[index], drivers) }
  }
}

// The logs stop at the end of the lost record's minute, so no later end can give the loss away. A
// lost attach is the one exception, since nothing but its detach shows that it happened.
test "a lost record hides nobody even if the logs stop soon after it" (seed: u64) {
  set_time_limit(120s)
  habits = tidy_and_untidy()
  world = World.after(seed, steps: 80, steps_per_minute: each(1, 5, 20), habits)
  for lost, line in world.log {
    if line.contains(" action ") or line.contains(" attach ") { continue }
    rest = world.log[lost + 1..].filter(later => minute_of(later) == minute_of(line))
    for index, answer in answers(world.log[..lost] + rest) {
      expect hides_nobody(answer, world.drivers[index])
    }
  }
}

test "copies of parts of a log change no answer, wherever they're given" (seed: u64) {
  set_time_limit(120s)
  var rng = random.new(seed)
  var log = copy World.after(seed, steps: 100, steps_per_minute: each(5, 20), habits: untidy).log
  _ = log.remove(rng.below(log.size))

  whole = log.join("\n")
  cut = rng.below(log.size)
  word = [" db ", " end ", " terminal", " action "][rng.below(4)]
  var files = [log[..cut], log[cut..], log.filter(line => line.contains(word))[..], log[..]].map(
    lines => lines.join("\n")
  )
  rng.shuffle(edit files)
  expect answers_in_files(files.map(file => file[..])) == answers_in(whole)
}

test "the pieces of a rotated log give the same answers in either order" (seed: u64) {
  set_time_limit(120s)
  log = World.after(seed, steps: 100, steps_per_minute: each(5, 20), habits: untidy).log
  var rng = random.new(seed)
  cut = rng.below(log.size)
  (older, newer) = (log[..cut].join("\n"), log[cut..].join("\n"))
  expect answers_in_files([newer, older]) == answers_in_files([older, newer])
}

// A file for each kind of record, except that an end is in the same file as its start.
fn split_by_kind(log: [Text]) -> List<Text> {
  var files = Map<Text, Text>(), started_in = Map<(Text, Text), Text>()
  for line in log {
    [_, host, kind, .., last_field] = line.words().list() else {
      files.get_or_insert("boot", "").add("{line}\n")
      continue
    }

    session = ("{host}", "{last_field}")
    if kind is "login" | "console" | "switch" | "scheduled" | "terminal" {
      started_in[session] = kind
    }

    file: Text = match kind {
      "end" => started_in[session]
      "attach" | "detach" => "terminal"
      "disconnect" => "connect"
      else => kind
    }

    files.get_or_insert(file, "").add("{line}\n")
  }

  files.values()
}

test "logs that are split by kind hide nobody, wherever they stop" (seed: u64) {
  set_time_limit(120s)
  world = World.in_bursts(seed, bursts: 6, steps_per_minute: each(40, 60), habits: untidy)
  for stop in 1..=world.log.size {
    if world.log.get(stop) is some(next) and minute_of(next) == minute_of(world.log[stop - 1]) {
      continue
    }

    for index, answer in answers_in_files(split_by_kind(world.log[..stop]).map(file => file[..])) {
      expect hides_nobody(answer, world.drivers[index])
    }
  }
}

fn uses(line: Str, host: Str, id: Str) -> Bool {
  words = line.words().list()
  words[1] == host and match words[2] {
    "switch" => words.has("parent={id}")
    "action" | "connect" | "attach" => words.has("session={id}")
    else => false
  }
}

// The logs begin with the minute before the loss. If the session isn't used then, nothing shows it.
test "a lost end hides nobody even if the logs begin just before it" (seed: u64) {
  set_time_limit(120s)
  world = World.after(seed, steps: 200, steps_per_minute: each(10, 20))
  for lost, line in world.log {
    [minute, host, "end", session] = line.words().list() else continue
    earlier = world.log[..lost].filter(other => minute_of(other) != minute)
    last = earlier.last() else continue
    first = earlier.count(other => minute_of(other) != minute_of(last))
    if not earlier[first..].any(use => uses(use, host, session.trim_prefix("session="))) {
      continue
    }

    missed = world.log[..first].count(other => other.contains(" action "))
    for index, answer in answers(world.log[first..lost] + world.log[lost + 1..]) {
      expect hides_nobody(answer, world.drivers[missed + index])
    }
  }
}

test "a terminal whose start is lost hides nobody, however long it's left running" (seed: u64) {
  set_time_limit(120s)
  habits = with_each_way_of_attaching(untidy)
  world = World.in_bursts(seed, bursts: 10, steps_per_minute: each(10, 30), habits)
  for lost, line in world.log {
    if not line.contains(" terminal session=") { continue }
    for index, answer in answers(world.log[..lost] + world.log[lost + 1..]) {
      expect hides_nobody(answer, world.drivers[index])
    }
  }
}

test "the made-up worlds reach the hard cases" {
  var all = List<Text>()
  for seed in 0..40 {
    all.append(authors_in(World.after(u64(seed), steps: 200, steps_per_minute: 1).log.join("\n")))
  }

  wanted = ["Ann Bob", "Ann job:backup", "(unattended)", "(upstream_ended)", "(circular)"]
  for answer in wanted { expect all.has(answer) }
}
