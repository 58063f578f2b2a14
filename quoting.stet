// How a message shows what it was given. Any of it may come from outside, so none of it can add a
// line to the message, or hide in it.

part of shapes

// Shows an id or a text value as a JSON string.
fn quoted(text: Str) -> Text {
  // JSON leaves some characters as they are, such as Unicode's line separator.
  escaped(json.encode(text))
}

fn quoted_list(ids: [Text]) -> Text {
  claim every id in ids { result.contains(quoted(id)) }

  ids.map(id => quoted(id)).join(", ")
}

// Shows the name of a shape, a field or a label, in quotes only if it could be misread without.
fn named(name: Str) -> Text {
  is_plain = not name.is_empty()
    and unicode.trim(name) == name
    and not name.chars.any(char => char == '"' or needs_escape(char))
  if is_plain { name } else { quoted(name) }
}

fn escaped(text: Str) -> Text {
  var safe = ""
  for char in text.chars {
    if needs_escape(char) {
      // An escape has just four digits, so a character above U+FFFF takes two, as it does in JSON.
      for unit in "{char}".to_utf16() { safe.add("\\u{Int(unit).hex(4)}") }
    } else {
      safe.push_char(char)
    }
  }

  safe
}

// Whether the character could disturb a terminal, pass for a plain space, or not be seen at all.
fn needs_escape(char: Char) -> Bool {
  char.is_unsafe_to_print()
    or (char.is_space() and char != ' ')
    or unicode.is_default_ignorable(char)
}
