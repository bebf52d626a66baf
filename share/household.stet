// Who a case is for. A form shows the message that follows each `where`.
import json { Json }
import text_search
import ./phones { digits, phone_numbers, share_a_number }

pub type Name = Text
  where not it.is_blank() and it.char_count() <= 100, "Enter a name of up to 100 characters."

const max_phone_chars = 40

// This is blank for someone who has no phone. It allows more than the rule in phones.stet, since a
// phone may have been saved before there was one.
pub type Phone = Text
  where it.char_count() <= max_phone_chars and (it.is_blank() or digits(it).size >= 7),
    "Type a phone like “207-555-0123 x4 or 207-555-0156”, in up to 40 characters, or leave it blank."

// Phone has to spell this out too, since a `where` can't take its message from a constant.
pub const how_to_write_a_phone =
  "Type a phone like “207-555-0123 x4 or 207-555-0156”, in up to 40 characters, or leave it blank."

pub type Address = Text where it.char_count() <= 200, "Keep the address to 200 characters."

pub type Note = Text
  where not it.is_blank() and it.char_count() <= 1_000, "Enter a note of up to 1,000 characters."

// `is_vulnerable` says that someone there is elderly, very young or ill.
pub data Household {
  name: Name,
  phone: Phone = "",
  address: Address = "",
  is_vulnerable: Bool = false,
}

pub Household is Json

// ## Searching

pub type Search { terms: List<Term> }

// `numbers` are those of each phone that the word makes, alone or with the words beside it.
type Term { word: Text, numbers: List<Text> = [] }

pub fn Search.new(words: [Text]) -> Search {
  var terms = words.map(word => Term { word })
  for start in 0..words.size {
    for end in start + 1..=words.size {
      written = words[start..end].join(" ")
      if written.char_count() > max_phone_chars { break }
      numbers = phone_numbers(written)
      for i in start..end { terms[i].numbers.extend(numbers) }
    }
  }

  Search { terms }
}

// Whether it has every word of the search. With a `case_number`, a word may be that instead.
pub fn Household.matches(self, search: Search, case_number: Int? = none) -> Bool {
  (written, numbers) = ("{@name} {@address} {@phone}", phone_numbers(@phone))
  search.terms.all(term => {
    text_search.contains(written, term.word)
      or share_a_number(numbers, term.numbers)
      or (could_be_phone(term.word) and numbers.any(number => number.contains(digits(term.word))))
      or (case_number is some(number) and term.word == "{number}")
  })
}

fn could_be_phone(word: Str) -> Bool { word.bytes.all(byte => "0123456789+-./()".has(byte)) }

expect Household { name: "Ames", phone: "5550101" }.matches(Search(["555-01"]))
expect not Household { name: "Ames", phone: "207-555-0101" }.matches(Search(["603", "555-0101"]))
expect not Household { name: "Ames", phone: "5550000 x123" }.matches(Search(["555", "0001"]))
