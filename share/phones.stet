// The one rule for how a phone may be written, which README.md gives. What's accepted, the links,
// the check for a second case and the searches all go by what's here.

// ## What's accepted

const max_phone_chars = 40

// This is blank for someone who has no phone. It only asks for seven digits, since a phone may have
// been saved before there was a rule. One that's entered now also has to pass `follows_the_rule`.
pub type Phone = Text
  where it.char_count() <= max_phone_chars and (it.is_blank() or digits(it).size >= 7),
    "Type a phone like “207-555-0123 x4 or 207-555-0156”, in up to 40 characters, or leave it blank."

// Phone has to spell this out too, since a `where` can't take its message from a constant.
pub const how_to_write_a_phone =
  "Type a phone like “207-555-0123 x4 or 207-555-0156”, in up to 40 characters, or leave it blank."

pub fn follows_the_rule(phone: Phone) -> Bool {
  phone.is_blank() or not phone_numbers(phone).is_empty()
}

pub fn digits(phone: Str) -> Text { phone.bytes.filter(byte => byte.is_digit()).utf8_lossy() }

// Each number as it's dialed. There are none unless the whole phone follows the rule.
pub fn phone_numbers(phone: Str) -> List<Text> {
  var reader = Reader(phone), numbers = List<Text>()
  loop {
    numbers.push(reader.number() else return [])
    reader.skip_extension()
    gap = reader.read_all(between_parts)
    if reader.at == reader.text.size { return numbers }
    if not reader.skip("or") and gap.bytes.find_in(separators) is none { return [] }
  }
}

expect phone_numbers("+1 (207) 555/0100, #12") == ["+12075550100"] and phone_numbers("") == []
expect phone_numbers("555-0100/555-0199") == ["5550100", "5550199"]
expect phone_numbers("+52 1234 56") == ["+52123456"] and phone_numbers("+52 1234 5") == []
expect phone_numbers("+521234567890123").size == 1 and phone_numbers("+5212345678901234") == []
expect phone_numbers("+44 (0)20 7946 0958") == [] and phone_numbers("+52 55 1234 5678 (9-5)") == []

expect ["555-010", "1-555-0100", "+1 555-0100", "+0 207 555 0100", "555-0100 x", "555-0100 or"].all(
  phone => phone_numbers(phone) == []
)

// ## Which are the same

// A number is the same with or without its area code, however it's punctuated.
pub fn share_a_number(first: [Text], second: [Text]) -> Bool {
  first.any(a => second.any(b => a.ends_with(b) or b.ends_with(a)))
}

pub fn is_same_phone(first: Str, second: Str) -> Bool {
  share_a_number(phone_numbers(first), phone_numbers(second))
}

expect is_same_phone("(207) 555-0101", "555 0101") and is_same_phone("5550101", "+1 207 555 0101")
expect not is_same_phone("207-555-0101", "603-555-0101") and not is_same_phone("", "")
expect is_same_phone("555-0101 x12, 555-0199", "207-555-0199")

// ## Phones in a search

// The words from `start` up to `end` are a phone that has these numbers.
pub data PhoneInWords { start: Size, end: Size, numbers: List<Text> }

// A phone may have spaces in it, so this tries each run of words that's short enough to be one.
pub fn phones_among(words: [Text]) -> List<PhoneInWords> {
  var found = List<PhoneInWords>()
  for start in 0..words.size {
    for end in start + 1..=words.size {
      written = words[start..end].join(" ")
      if written.char_count() > max_phone_chars { break }
      numbers = phone_numbers(written)
      if not numbers.is_empty() { found.push(PhoneInWords { start, end, numbers }) }
    }
  }

  found
}

// Whether the word is a piece of one of the numbers, however it's punctuated, as "555-01" is.
pub fn is_part_of_a_number(word: Str, numbers: [Text]) -> Bool {
  word.bytes.all(byte => "0123456789+-./()".has(byte))
    and numbers.any(number => number.contains(digits(word)))
}

// ## Reading

const any_digit = ascii_set("0123456789")
const between_groups = ascii_set(" -.()/")
const between_parts = ascii_set(" -.()/,;")
const separators = ascii_set("/,;")
const opening = ascii_set(" (")
const in_number_abroad = ascii_set("0123456789 -.")
const before_extension_digits = ascii_set(" .:#")

// Pasted text often has these for a dash or a space.
const look_alikes: [(Str, Str); 8] = [
  ("\u{2010}", "-"), ("\u{2011}", "-"), ("\u{2012}", "-"), ("–", "-"), ("—", "-"),
  ("\t", " "), ("\u{a0}", " "), ("\u{202f}", " "),
]

type Reader { text: Text, at: Size = 0 }

fn Reader.new(phone: Str) -> Reader {
  var text = phone.lower_ascii()
  for (written, plain) in look_alikes { text = text.replace(written, plain) }
  Reader { text }
}

fn Reader.number(edit self) -> Text? {
  _ = @read_all(opening)
  if @skip("+1") { return "+1{try @groups([3, 3, 4])}" }
  if @skip("+") { return @number_abroad() }
  if @text[@at..].starts_with("1") and @groups([1, 3, 3, 4]) is some(dialed) { return dialed }
  @groups([3, 3, 4]) else @groups([3, 4])
}

fn Reader.number_abroad(edit self) -> Text? {
  var written = @read_all(in_number_abroad)

  // Parentheses only go around the country's code or the area's. A (0) isn't meant to be dialed.
  if digits(written).size <= 3 {
    if @skip("(0") { return none }
    if @skip("(") { written += @read_all(any_digit) }
    if @skip(")") { written += @read_all(in_number_abroad) }
  }

  dialed = digits(written)
  if 8 <= dialed.size <= 15 and dialed[0] >= '2' { "+{dialed}" } else { none }
}

// Reads groups of just these many digits, or else nothing.
fn Reader.groups(edit self, sizes: [Size]) -> Text? {
  var at = @at, dialed: Text = ""
  for size in sizes {
    at = @text.bytes.skip(at, between_groups)
    if @text.bytes.skip(at, any_digit) < at + size { return none }
    dialed += @text[at..at + size]
    at += size
  }

  @at = at
  dialed
}

fn Reader.skip_extension(edit self) {
  start = @at
  _ = @read_all(between_parts)
  if @skip("extension") or @skip("ext") or @skip("x") or @skip("#") {
    _ = @read_all(before_extension_digits)
    if not @read_all(any_digit).is_empty() { return }
  }

  @at = start
}

fn Reader.skip(edit self, word: Str) -> Bool {
  if not @text[@at..].starts_with(word) { return false }
  @at += word.size
  true
}

fn Reader.read_all(edit self, allowed: AsciiSet) -> Text {
  start = @at
  @at = @text.bytes.skip(start, allowed)
  @text[start..@at]
}
