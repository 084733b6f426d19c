// Compares a command with the pattern in a scope's row.
part lemmas/patterns

import ./pattern_terms { covers, fills, is_word_char, is_words_char }

const word = ascii_set_where(c => c.is_letter() or c.is_digit() or "._-+:=@,".has(c))
const words = ascii_set_where(c => word.has(c) or c == ' ' or c == '/')

// Goes through the pattern once, and keeps every position in the command that it could have got to.
// Trying each way of filling the placeholders in turn would take exponential time.
pub fn matches(pattern: [u8], command: [u8]) -> Bool {
  claim result == covers(pattern, command)

  if pattern == "<any>" { return true }

  var rest = pattern, reached: List<Size> = [0]
  while not rest.is_empty() and not reached.is_empty() {
    invariant fills(pattern, command) == goes_on(rest, command, reached)

    spec starts = reached
    if rest.strip_prefix("<word>") is some(after) {
      reached = past_placeholder(word, command, reached)
      proof placeholder_step(rest, 6, word, command, starts, reached)
      rest = after
    } else if rest.strip_prefix("<words>") is some(after) {
      reached = past_placeholder(words, command, reached)
      proof placeholder_step(rest, 7, words, command, starts, reached)
      rest = after
    } else {
      size = 1 + rest[1..].find_or_end('<')
      reached = past_text(rest[..size], command, reached)
      proof text_step(rest, size, command, starts, reached)
      rest = rest[size..]
    }
  }

  reached.has(command.size)
}

// Where `text` ends, for each of `starts` that it's at.
fn past_text(text: [u8], command: [u8], starts: [Size]) -> List<Size> {
  proved require is_rising(starts, command.size)

  claim is_rising(result, command.size) and are_past_text(text, command, starts, result)

  var ends = List<Size>()
  for start in starts {
    if command[start..].starts_with(text) { ends.push(start + text.size) }
  }

  ends
}

// Where one or more of the allowed characters can end, if they begin at one of `starts`. Both lists
// are in order, so no stretch of the command has to be read twice.
fn past_placeholder(allowed: AsciiSet, command: [u8], starts: [Size]) -> List<Size> {
  proved require is_rising(starts, command.size)

  claim is_rising(result, command.size) and are_past_run(allowed, command, starts, result)

  var ends = List<Size>(), end: Size = 0
  ends.reserve(command.size)
  for done, start in starts {
    // All that the earlier starts reach is listed, and `end` is where the last one's run stopped.
    invariant are_past_run(allowed, command, starts[..done], ends)
    invariant if done == 0 {
      end == 0
    } else {
      starts[done - 1] <= end
        and is_run(allowed, command, starts[done - 1], end)
        and (end == command.size or not allowed.has(command[end]))
    }

    spec earlier = ends
    end = max(end, start)
    while end < command.size and allowed.has(command[end]) {
      invariant start <= end <= command.size
        and is_rising(ends, end)
        and is_run(allowed, command, start, end)
      invariant every at: Size { ends.has(at) == (earlier.has(at) or start < at <= end) }

      end += 1
      ends.push(end)
    }
  }

  ends
}
