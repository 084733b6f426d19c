// Decides what each action amounts to, given who was behind it and what was approved.
import ./chains { Attribution }
import ./links { Action, Link }
import ./terms { approves, is_faithful }
import ./windows { Window }

// In the order that a report shows them.
pub table Verdict    | title: Str                   | needs_attention: Bool {
  outside_window     | "Outside an approved window" | true
  several_candidates | "More than one candidate"    | true
  unknown_author     | "Author unknown"             | true
  approved           | "Approved"                   | false
  scheduled          | "Scheduled jobs"             | false
}

pub data Finding {
  action: Action,
  attribution: Attribution,
  verdict: Verdict,
  windows: List<Window>,  // those that a candidate had open on the action's host when it ran
}

// The author is settled before any window is looked at, so an approval can't tip the balance.
pub fn judge(all: [Link], action: Action, approved: [Window]) -> Finding {
  claim result.action == action and is_faithful(all, action, result.attribution)
  claim (result.verdict == :approved)
    == any window in approved { approves(window, action, result.attribution) }
  claim (result.verdict is :approved | :outside_window)
    == (result.attribution.gap is none and result.attribution.candidates is [:person(_)])
  claim (result.verdict == :scheduled)
    == (result.attribution.gap is none and result.attribution.candidates is [:scheduled_job(_)])
  claim (result.verdict == :unknown_author) == (result.attribution.gap is not none)

  attribution = chains.attribute(all, action)
  open = approved.filter(window => {
    window.is_open(action.host, action.at) and attribution.candidates.has(:person(window.person))
  })

  verdict: Verdict = match attribution.author() {
    some(:person(_)) => if open.is_empty() { :outside_window } else { :approved }
    some(:scheduled_job(_)) => :scheduled
    none => if attribution.gap is none { :several_candidates } else { :unknown_author }
  }

  Finding { action, attribution, verdict, windows: open }
}
