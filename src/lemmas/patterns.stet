// Why keeping the positions that were reached comes to the same as trying every filling.
part of patterns

spec fn is_rising(positions: [Size], limit: Int) -> Bool {
  every i in 0..positions.size {
    positions[i] <= limit and every j in 0..i { positions[j] < positions[i] }
  }
}

// What's left of the pattern can give what's left of the command, from one of these positions.
spec fn goes_on(rest: [u8], command: [u8], reached: [Size]) -> Bool {
  any start in reached { start <= command.size and fills(rest, command[start..]) }
}

spec fn is_run(allowed: AsciiSet, command: [u8], start: Int, end: Int) -> Bool {
  0 <= start <= end <= command.size and every i in start..end { allowed.has(command[i]) }
}

spec fn are_past_run(allowed: AsciiSet, command: [u8], starts: [Size], ends: [Size]) -> Bool {
  every end: Size {
    ends.has(end) == any start in starts { start < end and is_run(allowed, command, start, end) }
  }
}

spec fn are_past_text(text: [u8], command: [u8], starts: [Size], ends: [Size]) -> Bool {
  (every start in starts {
    if appears_at(command, text, start) {
      any end in ends { end == start + text.size }
    }
  })
    and every end in ends {
      any start in starts {
        end == start + text.size and appears_at(command, text, start)
      }
    }
}

spec fn starts_with_placeholder(rest: [u8], size: Int, allowed: AsciiSet) -> Bool {
  (rest.starts_with("<word>") and size == 6 and every c: u8 { allowed.has(c) == is_word_char(c) })
    or (rest.starts_with("<words>")
      and size == 7
      and every c: u8 { allowed.has(c) == is_words_char(c) })
}

proof fn fills_placeholder(rest: [u8], size: Int, allowed: AsciiSet, command: [u8], start: Int) {
  require starts_with_placeholder(rest, size, allowed), 0 <= start <= command.size

  claim fills(rest, command[start..]) == any end in start + 1..=command.size {
    is_run(allowed, command, start, end) and fills(rest[size..], command[end..])
  }

  left = command[start..]
  prove fills(rest, left) == any count in 1..=left.size {
    (every c in left[..count] { allowed.has(c) }) and fills(rest[size..], left[count..])
  }
}

proof fn placeholder_step(
  rest: [u8],
  size: Int,
  allowed: AsciiSet,
  command: [u8],
  starts: [Size],
  ends: [Size],
) {
  require starts_with_placeholder(rest, size, allowed), are_past_run(allowed, command, starts, ends)
  require command.size <= 1 << 56

  claim goes_on(rest, command, starts) == goes_on(rest[size..], command, ends)

  prove every start in starts {
    if start <= command.size {
      fills(rest, command[start..]) == any end in start + 1..=command.size {
        is_run(allowed, command, start, end) and fills(rest[size..], command[end..])
      }
    }
  } by {
    fills_placeholder(rest, size, allowed, command, start)
  }
}

spec fn starts_with_text(rest: [u8], size: Int) -> Bool {
  not rest.starts_with("<word>")
    and not rest.starts_with("<words>")
    and 1 <= size <= rest.size
    and every i in 1..size { rest[i] != '<' }
}

proof fn fills_text(rest: [u8], size: Int, command: [u8], start: Int) {
  require starts_with_text(rest, size), 0 <= start <= command.size

  claim fills(rest, command[start..])
    == (appears_at(command, rest[..size], start) and fills(rest[size..], command[start + size..]))
  decreases size

  if size > 1 and start < command.size { fills_text(rest[1..], size - 1, command, start + 1) }
}

proof fn text_step(rest: [u8], size: Int, command: [u8], starts: [Size], ends: [Size]) {
  require starts_with_text(rest, size), are_past_text(rest[..size], command, starts, ends)

  claim goes_on(rest, command, starts) == goes_on(rest[size..], command, ends)

  prove every start in starts {
    if start <= command.size {
      fills(rest, command[start..])
        == (appears_at(command, rest[..size], start)
          and fills(rest[size..], command[start + size..]))
    }
  } by {
    fills_text(rest, size, command, start)
  }
}
