// What a pattern means, for the claims. These call none of the code that the claims are about.

pub spec fn is_word_char(c: u8) -> Bool {
  c is 'a'..='z' | 'A'..='Z' | '0'..='9' | '.' | '_' | '-' | '+' | ':' | '=' | '@' | ','
}

pub spec fn is_words_char(c: u8) -> Bool { is_word_char(c) or c is ' ' | '/' }

// Some way of filling the pattern's placeholders gives the whole command.
pub spec fn fills(pattern: [u8], command: [u8]) -> Bool {
  decreases pattern.size

  if pattern.starts_with("<word>") {
    any size in 1..=command.size {
      (every c in command[..size] { is_word_char(c) }) and fills(pattern[6..], command[size..])
    }
  } else if pattern.starts_with("<words>") {
    any size in 1..=command.size {
      (every c in command[..size] { is_words_char(c) }) and fills(pattern[7..], command[size..])
    }
  } else if pattern.size == 0 {
    command.size == 0
  } else {
    command.size > 0 and command[0] == pattern[0] and fills(pattern[1..], command[1..])
  }
}

pub spec fn covers(pattern: [u8], command: [u8]) -> Bool {
  pattern == "<any>" or fills(pattern, command)
}
