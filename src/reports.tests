// Checks what's printed for a made-up world, from overlapping files, against what happened there.
import json
import ./audit { Audit }
import ./findings { Verdict }
import ./json_report
import ./sample { evidence_of_files, minute, scope_of }
import ./scopes { Scope }
import ./text_report
import ./windows { Window }
import ./world { Habits, World, nobody, stranger }

const cast: List<Text> = ["Ann", "Bob", "Cy", "backup"]

data TrueAction { record: Text, verdict: Verdict, person: Text? }

fn approved_work() -> List<Window> {
  [
    Window { job: "CHG-1", person: "Ann", host: "db", start: minute(0), end: minute(100) },
    Window { job: "CHG-2", person: "Bob", host: "app", start: minute(100), end: minute(900) },
  ]
}

// Every action in a world is x, under admin.
const scope_rows = """
  change,CHG-1,db,admin,<word>
  change,CHG-1,app,admin,x
  change,CHG-2,app,admin,y
  scheduled,backup,db,admin,x
  scheduled,backup,app,root,x
  """

fn true_verdict(drivers: Set<Text>, at: Int, host: Str, has_scope: Bool) -> Verdict {
  if drivers.has(nobody) or drivers.has(stranger) { return :unknown_author }
  [author] = drivers.keys() else return :several_candidates
  match (author[..], host) {
    ("job:backup", _) => if has_scope and host != "db" { :outside_scope } else { :scheduled }
    ("Ann", "db") if at < 100 => :approved
    ("Bob", "app") if 100 <= at < 900 => if has_scope { :outside_scope } else { :approved }
    else => :outside_window
  }
}

// The second file is the whole log, so it supplies just the lines that the first doesn't have.
fn true_actions(world: World, first_file_size: Int, has_scope: Bool) -> List<TrueAction> {
  var actions = List<TrueAction>()
  for index, line in world.log {
    [at, host, "action", ..] = line.words().list() else continue
    drivers = world.drivers[actions.size]
    verdict = true_verdict(drivers, at.to_int() else panic("it's a minute"), host, has_scope)
    has_author = verdict is not :several_candidates | :unknown_author
    actions.push(TrueAction {
      record: if index < first_file_size { "log:{index + 1}" } else { "log2:{index + 1}" },
      verdict,
      person: if has_author and not drivers.has("job:backup") { drivers.keys()[0] } else { none },
    })
  }

  actions
}

// Each action's record, after the heading that it's listed under and those whom its headline names.
fn listed_in(report: Str) -> List<Text> {
  var listed = List<Text>(), heading = "", named = ""
  for line in report.lines() {
    if Verdict.all.any(verdict => verdict.title == line) { heading = line }
    if line.starts_with("By ") { named = "{cast.filter(name => line.contains(name))}" }
    if line.starts_with("  * ") {
      listed.push("{heading} {named} [{line.cut_last('[').1 else ""}")
    }
  }

  listed
}

test "both reports list each action once, with its true verdict and author" (seed: u64) {
  habits = Habits { is_untidy: each(false, true) }
  world = World.after(seed, steps: 200, steps_per_minute: 1, habits)
  half = world.log.count(line => line.cut(' ').0.to_int() is some(at) and at < 100)
  evidence = evidence_of_files([world.log[..half].join("\n"), world.log.join("\n")])
  has_scope = each(false, true)
  scope: Scope? = if has_scope { scope_of(scope_rows, approved_work()) } else { none }
  audit = Audit.of(evidence, approved_work(), scope)
  expected = true_actions(world, half, has_scope)

  var lines = List<Text>()
  for index, action in expected {
    named = cast.filter(name => world.drivers[index].any(driver => driver.ends_with(name)))
    lines.push("{action.verdict.title} {named} [{action.record}]")
  }

  expect listed_in(text_report.render(audit)).sorted() == lines.sorted()
  expect expected == audit.findings.map(finding => {
    written = json.parse(json_report.line(audit, finding))
    TrueAction {
      record: written.at("record").text(),
      verdict: Verdict.from_name(written.at("verdict").text()) else panic("it's a verdict"),
      person: written.at("person").opt_text(),
    }
  })
}

test "the made-up worlds reach every verdict" {
  has_scope = each(false, true)
  var reached = Set<Verdict>()
  for seed in 0..10 {
    world = World.after(u64(seed), steps: 200, steps_per_minute: 1)
    for action in true_actions(world, 0, has_scope) { reached.add(action.verdict) }
  }

  expect reached == Set.of(Verdict.all.filter(verdict => has_scope or verdict != :outside_scope))
}
