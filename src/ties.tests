// Tries every short history of one session id and one terminal id, where much happens in a minute.
import ./sample { answers_in_files }

type Move = attach | detach | new_client | new_terminal | wait

// When the detaches that an end causes are logged.
type Timing = before_the_end | at_the_close_of_the_minute | not_logged

// What was logged, and what really happened.
type Story {
  timing: Timing,
  log: List<Text> = ["0 db console session=c account=bob", "0 db terminal session=t"],
  minute: Int = 1,
  client: Text = "Bob",
  attachment_count: Int = 0,
  late_detach_count: Int = 0,
}

fn Story.write(edit self, record: Str) { @log.push("{@minute} db {record}") }

fn Story.write_detaches(edit self, count: Int) {
  for _ in 0..count { @write("detach session=c terminal=t") }
}

fn Story.end(edit self, id: Str) {
  count = replace(edit @attachment_count, 0)
  match @timing {
    :before_the_end => @write_detaches(count)
    :at_the_close_of_the_minute => @late_detach_count += count
    :not_logged => {}
  }

  @write("end session={id}")
}

fn Story.make(edit self, move: Move) {
  match move {
    :attach => {
      @attachment_count += 1
      @write("attach session=c terminal=t")
    }
    :detach => if @attachment_count > 0 {
      @attachment_count -= 1
      @write_detaches(1)
    }
    :new_client => {
      @end("c")
      @client = if @client == "Bob" { "Cy" } else { "Bob" }
      @write("console session=c account={@client.lower_ascii()}")
    }
    :new_terminal => {
      @end("t")
      @write("terminal session=t")
    }
    :wait => {
      @write_detaches(replace(edit @late_detach_count, 0))
      @minute += 1
    }
  }
}

// Each ends with an action in the terminal, in a minute of its own.
fn stories(move_count: Int) -> List<Story> {
  timing = each(Timing.all)
  opening: List<Move> = each([], [:attach, :wait], [:attach, :attach, :wait])
  List.filled_by(Move.all.size.pow(move_count), number => {
    var story = Story { timing }
    for move in opening { story.make(move) }
    for place in 0..move_count {
      story.make(Move.all[number / Move.all.size.pow(place) % Move.all.size])
    }

    story.make(:wait)
    story.write("action session=t account=admin command=x")
    story
  })
}

// Whoever is attached is a candidate, and nobody else is named unless there's a gap.
fn Story.is_told_by(self, files: [Str]) -> Bool {
  answer = answers_in_files(files)[0]
  if answer.gap is not none {
    return @attachment_count == 0 or answer.candidates.has(@client)
  }

  @attachment_count > 0 and answer.candidates == [@client]
}

test "however ids change hands around a detach, nobody is dropped or wrongly named" {
  set_time_limit(120s)
  wrong = stories(move_count: 5).first_where(story => not story.is_told_by([story.log.join("\n")]))
  expect (wrong?.log else []) == []
}

// The log of attaches and detaches is rotated at each line in turn. A stray line in either piece
// makes it seem the older.
fn Story.is_told_by_any_rotation(self) -> Bool {
  lines = @log.filter(line => line.contains(" terminal=t"))
  others = @log.filter(line => not lines.has(line)).join("\n")
  for cut in 1..lines.size {
    // A line that both pieces have counts once, and README.md says so.
    if lines[..cut].any(line => lines[cut..].has(line)) { continue }

    (older, newer) = (lines[..cut].join("\n"), lines[cut..].join("\n"))
    if not @is_told_by([others, "{older}\n0 gate boot", newer]) { return false }
    if not @is_told_by([others, older, "{newer}\n0 gate boot"]) { return false }
  }

  true
}

test "whichever piece of a rotated log is taken first, nobody is dropped or wrongly named" {
  set_time_limit(120s)
  wrong = stories(move_count: 5).first_where(story => not story.is_told_by_any_rotation())
  expect (wrong?.log else []) == []
}
