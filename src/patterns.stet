// Compares a command with the pattern in a scope's row.
import ./pattern_terms { covers }

const word = ascii_set_where(c => c.is_letter() or c.is_digit() or "._-+:=@,".has(c))
const words = ascii_set_where(c => word.has(c) or c == ' ' or c == '/')

// Goes through the pattern once, and keeps every position in the command that it could have got to.
// Trying each way of filling the placeholders in turn would take exponential time.
pub fn matches(pattern: [u8], command: [u8]) -> Bool {
  claim result == covers(pattern, command)

  if pattern == "<any>" { return true }

  var rest = pattern, reached: List<Size> = [0]
  while not rest.is_empty() and not reached.is_empty() {
    if rest.strip_prefix("<word>") is some(after) {
      reached = past_placeholder(word, command, reached)
      rest = after
    } else if rest.strip_prefix("<words>") is some(after) {
      reached = past_placeholder(words, command, reached)
      rest = after
    } else {
      size = 1 + rest[1..].find_or_end('<')
      reached = past_text(rest[..size], command, reached)
      rest = rest[size..]
    }
  }

  reached.has(command.size)
}

// Where `text` ends, for each of `starts` that it's at.
fn past_text(text: [u8], command: [u8], starts: [Size]) -> List<Size> {
  var ends = List<Size>()
  for start in starts {
    if command[start..].starts_with(text) { ends.push(start + text.size) }
  }

  ends
}

// Where one or more of the allowed characters can end, if they begin at one of `starts`. Both lists
// are in order, so no stretch of the command has to be read twice.
fn past_placeholder(allowed: AsciiSet, command: [u8], starts: [Size]) -> List<Size> {
  var ends = List<Size>(), end: Size = 0
  ends.reserve(command.size)
  for start in starts {
    end = max(end, start)
    while end < command.size and allowed.has(command[end]) {
      end += 1
      ends.push(end)
    }
  }

  ends
}
