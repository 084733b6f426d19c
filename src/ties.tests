// Tries every short history of one session id and one terminal id, where much happens in a minute.
import ./sample { authors_in_files }

type Move = attach | detach | new_client | new_terminal | wait

// When the detaches that an end causes are logged.
type Timing = before_the_end | at_the_close_of_the_minute | not_logged

// What was logged, and what really happened.
type Story {
  timing: Timing,
  log: List<Text> = ["0 db console session=c account=bob", "0 db terminal session=t"],
  minute: Int = 1,
  client: Text = "Bob",
  attachment_count: Int = 0,
  late_detach_count: Int = 0,
}

fn Story.write(edit self, record: Str) { @log.push("{@minute} db {record}") }

fn Story.write_detaches(edit self, count: Int) {
  for _ in 0..count { @write("detach session=c terminal=t") }
}

fn Story.end(edit self, id: Str) {
  count = replace(edit @attachment_count, 0)
  match @timing {
    :before_the_end => @write_detaches(count)
    :at_the_close_of_the_minute => @late_detach_count += count
    :not_logged => {}
  }

  @write("end session={id}")
}

fn Story.make(edit self, move: Move) {
  match move {
    :attach => {
      @attachment_count += 1
      @write("attach session=c terminal=t")
    }
    :detach => if @attachment_count > 0 {
      @attachment_count -= 1
      @write_detaches(1)
    }
    :new_client => {
      @end("c")
      @client = if @client == "Bob" { "Cy" } else { "Bob" }
      @write("console session=c account={@client.lower_ascii()}")
    }
    :new_terminal => {
      @end("t")
      @write("terminal session=t")
    }
    :wait => {
      @write_detaches(replace(edit @late_detach_count, 0))
      @minute += 1
    }
  }
}

// Each ends with an action in the terminal, in a minute of its own.
fn for_each_story(move_count: Int, check: fn(Story)) {
  timing = each(Timing.all)
  opening: List<Move> = each([], [:attach, :wait], [:attach, :attach, :wait])
  for number in 0..Move.all.size.pow(move_count) {
    var story = Story { timing }
    for move in opening { story.make(move) }
    for place in 0..move_count {
      story.make(Move.all[number / Move.all.size.pow(place) % Move.all.size])
    }

    story.make(:wait)
    story.write("action session=t account=admin command=x")
    check(story)
  }
}

// Whoever is attached is a candidate, and nobody else is named unless there's a gap.
fn Story.check(self, files: [Str]) {
  answer = authors_in_files(files)[0]
  is_right = if answer.has('(') {
    @attachment_count == 0 or answer.contains(@client)
  } else {
    @attachment_count > 0 and answer == @client
  }

  if not is_right { panic("got {answer} from {files}") }
}

test "however ids change hands around a detach, nobody is dropped or wrongly named" {
  set_time_limit(120s)
  for_each_story(5, story => story.check([story.log.join("\n")]))
}
