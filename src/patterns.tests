test "a command is compared whole and exactly" {
  expect matches("ls -l", "ls -l") and matches("cat café", "cat café")
  expect not matches(
    "ls -l",
    each("ls", "ls -l /", "als -l", "LS -l", "ls  -l", " ls -l", "ls -l "),
  )
}

test "anything but a placeholder stands for itself" {
  pattern = each("rm *", "rm ?", "rm .", "rm [a]", "rm <any>", "<any> a", "rm <Word>", "rm <word")
  expect matches(pattern, pattern) and not matches(pattern, "rm a")
}

test "<any> by itself allows every command" (command: Text) { expect matches("<any>", command) }

test "each placeholder takes just its own characters" {
  in_word = "abcdefghijklmnopqrstuvwxyzABCDEFGHIJKLMNOPQRSTUVWXYZ0123456789._-+:=@,"
  for code in 0..256 {
    byte = u8(code)
    expect matches("<word>", [byte]) == in_word.bytes.has(byte)
    expect matches("<words>", [byte]) == "{in_word} /".bytes.has(byte)
  }
}

test "a placeholder is never empty, and may be filled in any way" {
  expect matches("ledger-<word>.deb", each("ledger-2.deb", "ledger-2.deb.1.deb"))
  expect not matches("ledger-<word>.deb", each("ledger-.deb", "ledger-2.deb x.deb"))
  expect matches("<word><word>", "ab") and not matches("<word><word>", "a")
  expect matches("<words> <word> x", "a x b x")
  expect matches("sort <<word>><word>", "sort <in>out")
}

test "a placeholder can stand for an option, or for .." {
  expect matches("rm <word>", "rm -rf") and matches("cat /srv/<word>/key", "cat /srv/../key")
}

// Tries every way of filling the placeholders.
fn slowly_matches(pieces: [Str], command: Str) -> Bool {
  piece = pieces.first() else return command.is_empty()
  for size in 1..=command.size {
    filling = command[..size]
    fits = match piece {
      "<word>" => filling.bytes.all(c => c == 'a')
      "<words>" => filling.bytes.all(c => c is 'a' | ' ')
      else => filling == piece
    }

    if fits and slowly_matches(pieces[1..], command[size..]) { return true }
  }

  false
}

fn sequences(of: [Str], max_size: Int) -> List<List<Str>> {
  var all: List<List<Str>> = [[]]
  if max_size == 0 { return all }
  for shorter in sequences(of, max_size - 1) {
    for item in of { all.push(shorter + [item]) }
  }

  all
}

test "every short pattern agrees with trying each way of filling it" {
  commands = sequences(["a", " ", "<"], 5).map(chars => chars.join(""))
  for pieces in sequences(["a", " ", "<", "<word>", "<words>"], 4) {
    pattern = pieces.join("")
    for command in commands {
      expect matches(pattern, command) == slowly_matches(pieces, command)
    }
  }
}

test "twenty placeholders don't stall on a long command" {
  pattern = each("<word>", "<words>a").repeat(20)
  command = "a".repeat(100_000)
  expect matches(pattern, command) and not matches(pattern, "{command};")
}
