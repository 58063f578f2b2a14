// The wording of messages, and that no id or text from a record can pass for part of one.

import decimal { Unbounded }
import json
import shapes {
  Check, DuplicateRecord, FieldConflict, LinkRule, LookupError, Record, Schema, SchemaError, Shape,
  Shortage, Value,
}

// Unicode's White_Space, apart from the plain space, and its Default_Ignorable_Code_Point. They're
// written out so that the tests don't share the package's way of finding them.
fn needs_escape(char: Char) -> Bool {
  match Int(char) {
    0x9..=0xd | 0x85 | 0xa0 | 0x1680 | 0x2000..=0x200a | 0x2028 | 0x2029 => true
    0x202f | 0x205f | 0x3000 => true
    0xad | 0x34f | 0x61c | 0x115f | 0x1160 | 0x17b4 | 0x17b5 | 0x180b..=0x180f => true
    0x200b..=0x200f | 0x202a..=0x202e | 0x2060..=0x206f | 0x3164 | 0xfe00..=0xfe0f => true
    0xfeff | 0xffa0 | 0xfff0..=0xfff8 | 0x1bca0..=0x1bca3 | 0x1d173..=0x1d17a => true
    0xe0000..=0xe0fff => true
    else => char.is_unsafe_to_print()
  }
}

// Takes a message apart as a reader would. Returns its own words, with a _ for each quotation, and
// what those quotations say.
fn read_back(message: Str) -> (Text, List<Text>) {
  var words = "", quotations = List<Text>(), open = "", is_escaped = false
  for char in message.chars {
    if open.is_empty() and char != '"' {
      words.push_char(char)
      continue
    }

    expect not needs_escape(char)
    is_end = char == '"' and not open.is_empty() and not is_escaped
    is_escaped = char == '\\' and not is_escaped
    open.push_char(char)
    if is_end {
      words.add("_")
      quotations.push(json.decode_strict<Text>(open))
      open.clear()
    }
  }

  (words + open, quotations)
}

fn hostile(text: Str) -> Text {
  text + each(
    "",
    "\n",
    "\r",
    `", "`,
    `\`,
    "\u{1b}[2J",
    "\u{85}",
    "\u{2028}",
    "\u{202e}",
    "\u{a0}",
    "\u{feff}",
  )
}

test "an id can't add a line to an explanation by being listed in a shortage" {
  schema = Schema([Shape("Node").links("to", at_least: 1, to: "Node")])
  report = schema.validate([Record("a").link("to", "b\nc").link("to", "d\ne"), Record("b\nc")])
  expect report.explain("a", "Node") == """
    "a" is refused as Node:
      to needs 1 link to Node, but has none; refused: "b\\nc"; no such record: "d\\ne"
    "b\\nc" is refused as Node:
      to needs 1 link to Node, but has none
    """
}

test "an explanation keeps its own words, whatever the ids and values are" (drawn: Text) {
  text = hostile(drawn)
  (top, good, fine) = ("top{text}", "good{text}", "fine{text}")
  (bad, empty, gone, lost) = ("bad{text}", "empty{text}", "gone{text}", "lost{text}")
  (value, choice) = ("value{text}", "choice{text}")
  schema = Schema([
    Shape("Top").links("to", at_least: 3, to: "Leaf"),
    Shape("Leaf").field("f", :one_of([:text(choice), :int(1)])),
  ])
  var linking = Record(top)
  for id in [gone, bad, good, empty, fine, lost] { linking = linking.link("to", id) }
  report = schema.validate([
    linking,
    Record(good).field("f", :int(1)),
    Record(fine).field("f", :text(choice)),
    Record(bad).field("f", :text(value)),
    Record(empty),
  ])

  (words, quotations) = read_back(report.explain(top, "Top"))
  expect words == """
    _ is refused as Top:
      to needs 3 links to Leaf, but has at most 2; refused: _, _; no such record: _, _
    _ is refused as Leaf:
      f is _, but must be one of _, 1
    _ is refused as Leaf:
      f is missing, but must be one of _, 1
    """
  expect quotations == [top, bad, empty, gone, lost, bad, value, choice, empty, choice]
  expect read_back(report.explain(good, "Leaf")) == ("_ conforms to Leaf", [good])
}

test "a failure keeps its own words, whatever the id is" (drawn: Text) {
  id = hostile(drawn)
  expect read_back("{DuplicateRecord { id }}") == ("two records have the id _", [id])
  expect read_back("{LookupError.unknown_record(id)}") == ("no record has the id _", [id])
}

test "a conflict keeps its own words, whatever the id, the field and the values are" (drawn: Text) {
  text = hostile(drawn)
  (id, field, earlier, later) = ("id{text}", " field{text}", "earlier{text}", "later{text}")
  conflict = FieldConflict { id, field, earlier: :text(earlier), later: :text(later) }
  expect read_back("{conflict}")
    == ("the parts of _ give _ as both _ and _", [id, field, earlier, later])
}

test "every character is quoted so that it can be seen, and reads back" {
  for block in 0..0x110 {
    var text = ""
    for code in block * 0x1000..(block + 1) * 0x1000 {
      if Char.of(u32(code)) is some(char) { text.push_char(char) }
    }

    is_read_back = read_back("{Value.text(text)}") == ("_", [text])
    expect is_read_back
  }
}

test "every other character stays as it is, in a value, a name and a description" {
  for block in 0..0x110 {
    var text = "a"
    for code in block * 0x1000..(block + 1) * 0x1000 {
      char = Char.of(u32(code)) else continue
      if not needs_escape(char) and char is not '"' | '\\' { text.push_char(char) }
    }

    is_kept = "{Value.text(text)}" == "\"{text}\""
      and shown(text) == text
      and "{Check.custom(text, refuses)}" == text
    expect is_kept
  }
}

test "any one hidden character gets a name quoted, and shows in a description" {
  for code in 0..0x110000 {
    char = Char.of(u32(code)) else continue
    if not needs_escape(char) { continue }
    text = "a{char}b"
    expect read_back(shown(text)) == ("_", [text])
    expect read_back("\"{Check.custom(text, refuses)}\"") == ("_", [text])
  }
}

test "a finite float reads back as the very same float" (drawn: F64) {
  number = each(drawn, 0.0, 5e-324, 1.0, 1e19, F64.max_value()) * each(1.0, -1.0)
  expect not number.is_finite() or "{Value.float(number)}".to_float()?.bits() == number.bits()
}

// This one stands for a stray byte in a file's name. As \u10fe80, it would read as U+10FE and "80".
expect "{Value.text("\u{10fe80}")}" == `"\udbff\ude80"`

test "a shortage counts the links that remain, and lists the others" {
  rule = LinkRule { label: "to", at_least: 5, shape: "Node" }
  shortage = Shortage { rule, remaining: ["a", "b", "c"], refused: ["d"], dangling: ["e", "f"] }
  expect "{shortage}"
    == `to needs 5 links to Node, but has at most 3; refused: "d"; no such record: "e", "f"`
}

test "each check says what a value must be" {
  (check, words) = each(
    (Check.anything, "present"),
    (Check.text, "text"),
    (Check.not_blank, "text that isn't blank"),
    (Check.int, "an integer"),
    (Check.int_between(-1, 2), "an integer from -1 to 2"),
    (Check.number, "a number"),
    (Check.bool, "true or false"),
    (Check.one_of([]), "one of an empty list"),
  )
  expect "{check}" == words
}

test "values and checks print as a message needs them" {
  check = Check.one_of([:text("a\n\"b"), :int(3), :float(3.0), :float(0.5), :bool(true)])
  expect "{check}" == `one of "a\n\"b", 3, 3.0, 0.5, true`
  expect "{Check.one_of([:text("team")])}" == `"team"`
  expect "{Check.length_between(1, 8)}" == "text of 1 to 8 characters"
  expect "{Check.number_between(0.0, 0.5)}" == "a number from 0 to 0.5"
}

test "a huge float doesn't print as an integer, and no text can break a line" {
  expect "{Value.float(-1e19)} {Value.float(1e300)}" == "-10000000000000000000.0 1e+300"
  expect "{Value.text("é\u{1b}\u{85}\u{2028}\u{202e}")}" == `"é\u001b\u0085\u2028\u202e"`
}

test "failures print as sentences" {
  expect "{SchemaError.duplicate_shape("A")}" == "two shapes are named A"
  expect "{DuplicateRecord { id: "a" }}" == `two records have the id "a"`
  expect "{LookupError.unknown_record("a")}" == `no record has the id "a"`
}

expect "{LookupError.unknown_shape("Club")}" == "no shape is named Club"

test "a name that is asked for can't add a line to the failure" {
  report = Schema([Shape("Team")]).validate([Record("a")])
  expect report.conforms("a", "Team\nAll is well") fails error
    and "{error}" == `no shape is named "Team\nAll is well"`
}

// Without the quotes, this would seem to deny that Team is a shape.
expect "{LookupError.unknown_shape("Team ")}" == `no shape is named "Team "`
expect "{LookupError.unknown_shape("\u{a0}Team")}" == `no shape is named "\u00a0Team"`

test "a field's name can't add a verdict to an explanation" {
  shape = Shape("Admin").field("x\n\"a\" conforms to Admin\n", :int).field("first name", :text)
  expect Schema([shape]).validate([Record("a")]).explain("a", "Admin").lines() == [
    `"a" is refused as Admin:`,
    `  "x\n\"a\" conforms to Admin\n" is missing, but must be an integer`,
    `  first name is missing, but must be text`,
  ]
}

// Returns a name as one message shows it, having checked that it can't be misread.
fn shown(name: Str) -> Text {
  text = Text("{LookupError.unknown_shape(name)}".trim_prefix("no shape is named "))
  if text == name {
    chars = name.char_list()
    expect not chars.any(char => needs_escape(char) or char == '"')
    expect chars.first()?.is_space() == false and chars.last()?.is_space() == false
  } else {
    expect read_back(text) == ("_", [Text(name)])
  }

  text
}

test "an explanation keeps its own words, whatever the schema's names are" (drawn: Text) {
  name = hostile(drawn)
  (field, label, other) = ("field{name}", "label{name}", "{name}other")
  shape = Shape(name).field(name, :int).field(field, :int).links(label, at_least: 1, to: other)
  report = Schema([shape, Shape(other)]).validate([Record("a").field(field, :bool(true))])
  expect report.explain("a", name) == """
    "a" is refused as {shown(name)}:
      {shown(name)} is missing, but must be an integer
      {shown(field)} is true, but must be an integer
      {shown(label)} needs 1 link to {shown(other)}, but has none
    """
  expect report.explain("a", other) == "\"a\" conforms to {shown(other)}"
}

test "a slip's message keeps its own words, whatever the schema's names are" (drawn: Text) {
  name = hostile(drawn)
  other = "{name}other"
  expect Schema([Shape(name), Shape(name)]) fails twice
    and "{twice}" == "two shapes are named {shown(name)}"
  expect Schema([Shape(name).links("to", at_least: 1, to: other)]) fails unknown
    and "{unknown}" == "{shown(name)} links to {shown(other)}, but no shape has that name"
  expect Schema([Shape(name).field(other, :int_between(1, 0))]) fails empty
    and "{empty}" == "{shown(name)} gives its field {shown(other)} a range with nothing in it"
}

fn refuses(_value: Value) -> Bool { false }

test "a description is safe to print, and is left alone if it was already" (drawn: Text) {
  description = hostile(drawn)
  text = "{Check.custom(description, refuses)}"
  expect not text.chars.any(char => needs_escape(char))
  expect text == description or description.chars.any(char => needs_escape(char))
}

expect "{Check.custom("\"on\"\nor \"off\"", refuses)}" == `"on"\u000aor "off"`

test "a refused integer doesn't seem to be inside its range" {
  shape = Shape("File").field("size", :number_between(0.0, F64(1 << 60)))
  report = Schema([shape]).validate([Record("a").field("size", :int((1 << 60) + 1))])
  expect report.explain("a", "File") == """
    "a" is refused as File:
      size is 1152921504606846977, but must be a number from 0 to 1152921504606846976
    """
}

// Compares a number in a message with an integer, exactly, as a reader would.
fn compare_printed(printed: Str, number: Int) -> Int {
  exact = Unbounded.read(printed) else panic("a finite number prints as digits")
  exact.compare(Unbounded.of_int(number))
}

test "an integer is in a range just when the printed numbers say so" (drawn: Int) {
  for shift in 0..64 {
    // Most drawn numbers are small, and this makes one of every size from each.
    near = (drawn ^ Int.max_value()) >> shift
    for bound in [F64(near), F64(near) + 0.1] {
      (below, above) = (Check.number_between(-1e30, bound), Check.number_between(bound, 1e30))
      high = Text("{below}".trim_prefix("a number from -1e+30 to "))
      low = Text("{above}".trim_prefix("a number from ").trim_suffix(" to 1e+30"))
      edge = bound.to_int() else near
      for number in [-1, 0, 1].filter_map(step => edge.checked_add(step)) + [near] {
        expect below.accepts(:int(number)) == (compare_printed(high, number) >= 0)
        expect above.accepts(:int(number)) == (compare_printed(low, number) <= 0)
        expect compare_printed("{Value.float(bound)}", number) == compare_printed(low, number)
      }
    }
  }
}

fn cause_of(take value: Value, take check: Check) -> Text {
  report = Schema([Shape("S").field("x", check)]).validate([Record("a").field("x", value)])
  "{report.trace("a", "S")[0].causes[0]}"
}

test "a hidden character can't make a value look like the choice that it isn't" {
  (choice, value, words) = each(
    ("red", "\u{feff}red", `x is "\ufeffred", but must be "red"`),
    ("red", "red\u{200b}", `x is "red\u200b", but must be "red"`),
    ("dark red", "dark\u{a0}red", `x is "dark\u00a0red", but must be "dark red"`),
    ("red", "rosé 赤", `x is "rosé 赤", but must be "red"`),
  )
  expect cause_of(:text(value), :one_of([:text(choice)])) == words
}

test "a hidden character shows in an id, and in a name" {
  report = Schema([Shape("S").field("\u{feff}x", :int)]).validate([Record("a\u{ad}b")])
  expect report.explain("a\u{ad}b", "S").lines()
    == [`"a\u00adb" is refused as S:`, `  "\ufeffx" is missing, but must be an integer`]
}

test "a zero shows its sign, though either zero is accepted for the other" {
  expect cause_of(:float(-0.0), :int) == "x is -0.0, but must be an integer"
  expect cause_of(:float(0.0), :int) == "x is 0.0, but must be an integer"
  expect Check.one_of([:float(0.0)]).accepts(:float(each(0.0, -0.0)))
}

test "a bound of zero has no sign though a choice does, and infinities and NaN are spelled out" {
  infinity = F64.infinity()
  expect cause_of(:int(2), :number_between(-0.0, 1.0)) == "x is 2, but must be a number from 0 to 1"
  expect cause_of(:int(2), :number_between(-1.0, -0.0))
    == "x is 2, but must be a number from -1 to 0"
  expect cause_of(:int(0), :one_of([:float(-0.0), :int(1)])) == "x is 0, but must be one of -0.0, 1"
  expect cause_of(:float(-infinity), :number_between(0.0, infinity))
    == "x is -Infinity, but must be a number from 0 to Infinity"
  expect cause_of(:float(F64.nan()), :number) == "x is NaN, but must be a number"
}

test "escaping a character doesn't change how a check counts it" {
  expect cause_of(:text("\u{feff}red"), :length_between(1, 3))
    == `x is "\ufeffred", but must be text of 1 to 3 characters`
  expect cause_of(:text("\u{a0}"), :not_blank) == `x is "\u00a0", but must be text that isn't blank`
  report = Schema([Shape("S").field("x", :not_blank)])
    .validate([Record("a").field("x", :text("\u{200b}"))])
  expect report.conforms("a", "S")
}
