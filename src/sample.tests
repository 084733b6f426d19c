// A small site that the other modules' tests share.
import time
import ./chains
import ./linking
import ./links { Evidence, Gap }
import ./logs
import ./records { Record }
import ./scopes { Scope }
import ./site { Site }
import ./windows { Window }

pub const site_json = """
  \{
    "shared_accounts": ["admin", "root"],
    "hosts": \{
      "gate": ["10.0.0.1", "172.17.0.1"],
      "app": ["10.0.0.2", "172.17.0.1"],
      "db": ["10.0.0.3", "172.17.0.1"]
    },
    "people": \{
      "Ann": \{ "accounts": ["ann"], "keys": ["key-ann"], "addresses": ["198.51.100.1"] },
      "Bob": \{ "accounts": ["bob"], "keys": ["key-bob"] },
      "Cy": \{ "accounts": ["cy"], "addresses": ["198.51.100.3", "2001:db8::3"] }
    }
  }
  """

pub fn sample_site() -> Site {
  site.parse(site_json) catch e { panic("{e.reason}") }
}

// The tests' logs give a time as the number of minutes after 22:00.
pub fn minute(count: Int) -> Moment {
  (time.parse("2027-01-04T22:00:00Z") else panic("it's a time")) + 1m * count
}

pub fn with_times(log: Str) -> Text {
  lines = log.lines().map(line => {
    (count, rest) = line.cut(' ')
    "{minute(count.to_int() else panic("a line begins with a minute"))} {rest else ""}\n"
  })

  lines.join("")
}

pub fn evidence_of(log: Str) -> Evidence { evidence_of_files([log]) }

// The files are named log, log2, log3 and so on.
pub fn evidence_of_files(files: [Str]) -> Evidence {
  var parsed = List<List<Record>>()
  for index, log in files {
    name = if index == 0 { "log" } else { "log{index + 1}" }
    parsed.push(logs.parse(name, with_times(log), sample_site()) catch e { panic("{e.reason}") })
  }

  linking.link(logs.merge(parsed), sample_site())
}

// The rows are given without their header, so the first is scope:2.
pub fn scope_of(rows: Str, approved: [Window]) -> Scope {
  text = "kind,job,host,account,command\n{rows}"
  scopes.parse("scope", text, sample_site(), approved) catch e { panic("{e.reason}") }
}

// Who is behind an action. A candidate is a person's name, or a scheduled job's after "job:".
pub data Answer { candidates: List<Text>, gap: Gap? }

pub fn answers_in(log: Str) -> List<Answer> { answers_in_files([log]) }

pub fn answers_in_files(files: [Str]) -> List<Answer> {
  evidence = evidence_of_files(files)
  evidence.actions.map(action => {
    attribution = chains.attribute(evidence.links, action)
    candidates = attribution.candidates.map(author => match author {
      :person(name) => "{name}"
      :scheduled_job(name) => "job:{name}"
    })

    Answer { candidates, gap: attribution.gap }
  })
}

// Each answer in a few words, such as "Ann Bob (no_parent)", to compare with what a test spells
// out.
pub fn authors_in(log: Str) -> List<Text> { authors_in_files([log]) }

pub fn authors_in_files(files: [Str]) -> List<Text> {
  answers_in_files(files).map(answer => {
    var words = copy answer.candidates
    if answer.gap is some(gap) { words.push("({gap.name})") }
    words.join(" ")
  })
}
