// Who a case is for. A form shows the message that follows each `where`.
import json { Json }
import text_search

pub type Name = Text
  where not it.is_blank() and it.char_count() <= 100, "Enter a name of up to 100 characters."

// This is blank for someone who has no phone.
pub type Phone = Text
  where it.char_count() <= 40 and (it.is_blank() or digits(it).size >= 7),
    "Enter a whole phone number, or leave it blank."

pub type Address = Text where it.char_count() <= 200, "Keep the address to 200 characters."

pub type Note = Text
  where not it.is_blank() and it.char_count() <= 1_000, "Enter a note of up to 1,000 characters."

// `is_vulnerable` says that someone there is elderly, very young or ill.
pub data Household {
  name: Name,
  phone: Phone = "",
  address: Address = "",
  is_vulnerable: Bool = false,
}

pub Household is Json

pub fn digits(phone: Str) -> Text { phone.bytes.filter(byte => byte.is_digit()).utf8_lossy() }

// The digits of each whole phone number in `text`. A word, such as the x before an extension, ends
// a number. So does a mark that may also be inside one, if the number is whole by then.
pub fn phone_numbers(text: Str) -> List<Text> {
  var runs = List<Text>(), run: Text = ""
  for byte in text.bytes {
    is_whole = run.size >= if run.starts_with("1") { 11 } else { 7 }
    if byte is '0'..='9' {
      run.push(byte)
    } else if byte is 'a'..='z' | 'A'..='Z' or (is_whole and byte is '/' | '(' | ',' | ';' | '#') {
      runs.push(replace(edit run, ""))
    }
  }

  runs.push(run)
  runs.filter(number => number.size >= 7)
}

expect phone_numbers("+1 (207) 555/0100, #12") == ["12075550100"] and phone_numbers("") == []
expect phone_numbers("555-0100/555-0199 after 5") == ["5550100", "5550199"]

// A number is the same with or without its area code, however it's punctuated.
pub fn is_same_phone(first: Str, second: Str) -> Bool {
  others = phone_numbers(second)
  phone_numbers(first).any(a => others.any(b => a.ends_with(b) or b.ends_with(a)))
}

expect is_same_phone("(207) 555-0101", "555 0101") and is_same_phone("5550101", "+1 207 555 0101")
expect not is_same_phone("207-555-0101", "603-555-0101") and not is_same_phone("", "")
expect is_same_phone("555-0101 or 555-0199", "555-0199")

// Whether it has every word of a search.
pub fn Household.matches(self, words: [Text]) -> Bool {
  (written, has_phone) = ("{@name} {@address} {@phone}", is_same_phone(@phone, words.join(" ")))
  numbers = phone_numbers(@phone)
  words.all(word => {
    text_search.contains(written, word)
      or (could_be_phone(word)
        and (has_phone or numbers.any(number => number.contains(digits(word)))))
  })
}

fn could_be_phone(word: Str) -> Bool { word.bytes.all(byte => "0123456789+-./()".has(byte)) }

expect Household { name: "Ames", phone: "5550101" }.matches(["555-01"])
expect not Household { name: "Ames", phone: "207-555-0101" }.matches(["603", "555-0101"])
expect not Household { name: "Ames", phone: "5550000 x123" }.matches(["555", "0001"])
