// Reads the `name=value` fields of a log line.
import json

pub data BadRecord { reason: Text }

// The fields that haven't been read yet.
pub type Fields { unread: Map<Text, Text> }

// A value is one word, or a JSON string if it has spaces or quotes.
pub fn Fields.parse(text: Str) -> Fields {
  var unread = Map<Text, Text>(), rest = text.trim()
  while not rest.is_empty() {
    (name, some(after_name)) = rest.cut('=') else fail not_a_field(rest)
    if name.is_empty() or name.has(' ') { fail not_a_field(rest) }
    if unread.has(name) { fail BadRecord { reason: "{name}= is given twice" } }

    size = value_size(after_name)
    unread[name] = decode_value(name, after_name[..size])
    rest = after_name[size..].trim_start()
  }

  Fields { unread }
}

fn not_a_field(rest: Str) -> BadRecord {
  BadRecord { reason: "expected name=value, but found {json.quote(rest.cut(' ').0)}" }
}

// A value ends at the first space that's outside its quotes.
fn value_size(text: Str) -> Int {
  var is_quoted = false, is_escaped = false
  for index, byte in text.bytes {
    if is_escaped {
      is_escaped = false
    } else if byte == '"' {
      is_quoted = not is_quoted
    } else if is_quoted {
      is_escaped = byte == '\\'
    } else if byte == ' ' {
      return index
    }
  }

  text.size
}

fn decode_value(name: Str, written: Str) -> Text {
  if written.bytes.any(byte => byte < ' ') {
    fail BadRecord { reason: "{name}= has a tab or a control character, which has to be escaped" }
  }

  if not written.has('"') { return written }
  value = json.try_decode<Text>(written) else fail BadRecord { reason: "{name}= is badly quoted" }

  // Any such half is decoded as U+FFFD, so values that differ would be read as the same.
  if json.has_lone_surrogate(written) {
    fail BadRecord { reason: "{name}= escapes half of a surrogate pair" }
  }

  value
}

// An empty value counts as a missing one.
pub fn Fields.optional(edit self, name: Str) -> Text? {
  value = try @unread.swap_remove(name)
  if value.is_empty() { none } else { value }
}

pub fn Fields.required(edit self, name: Str) -> Text {
  @optional(name) else fail BadRecord { reason: "{name}= is missing" }
}

// Refuses any field that wasn't read, since a misspelled one would silently lose evidence.
pub fn Fields.finish(self) {
  for name, _ in @unread {
    fail BadRecord { reason: "{name}= isn't a field of this record" }
  }
}

test "values are words or JSON strings" {
  var fields = Fields.parse(`a=x=1   b="say \"hi\" \\" c=é d=`)
  expect fields.required("a") == "x=1"
  expect fields.required("b") == `say "hi" \`
  expect fields.optional("c") == "é"
  expect fields.optional("d") is none
  fields.finish()
}

test "any text reads back from its quotes" (value: Text) {
  var fields = Fields.parse("a={json.quote(value)} b=1")
  expect (fields.optional("a") else "") == value
  expect fields.required("b") == "1"
}

expect Fields.parse("a=1 a=2") fails BadRecord { reason: "a= is given twice" }

expect Fields.parse("a=rm -rf b=2") fails BadRecord {
  reason: `expected name=value, but found "-rf"`,
}

expect Fields.parse("a=rm -rf") fails BadRecord { reason: `expected name=value, but found "-rf"` }
expect Fields.parse(`a="open`) fails BadRecord { reason: "a= is badly quoted" }
expect Fields.parse(`a="x"b=2`) fails BadRecord { reason: "a= is badly quoted" }

test "half of a surrogate pair is refused in any field" {
  half = each(`\ud83d`, `\uDCE9`, `\ude00\ud83d`, `\ud83d\ud83d\ude00`, `\ud83d\u0041`, `\\\udce9`)
  expect Fields.parse("a=1 b=\"{each("", "x")}{half}{each("", "y")}\"") fails BadRecord {
    reason: "b= escapes half of a surrogate pair",
  }
}
