// Finds a household by what a worker types, on the waiting list or under Cases.
import text_search
import ./household { Household }
import ./phones { is_part_of_a_number, phone_numbers, phones_among, share_a_number }

pub type Search { terms: List<Term> }

// `numbers` are those of each phone that the word makes, alone or with the words beside it. So all
// of "(207) 555-0101 x12" finds a household whose phone was saved as "555-0101".
type Term { word: Text, numbers: List<Text> = [] }

pub fn Search.new(words: [Text]) -> Search {
  var terms = words.map(word => Term { word })
  for phone in phones_among(words) {
    for i in phone.start..phone.end { terms[i].numbers.extend(phone.numbers) }
  }

  Search { terms }
}

// Every word has to be in the household's details as they were written, or else to fit its phone as
// that's dialed. With a `case_number`, a word may be that instead.
pub fn Search.finds(self, household: Household, case_number: Int? = none) -> Bool {
  details = "{household.name} {household.address} {household.phone}"
  numbers = phone_numbers(household.phone)
  @terms.all(term => {
    text_search.contains(details, term.word)
      or term.fits_phone(numbers)
      or (case_number is some(number) and term.word == "{number}")
  })
}

// A worker may have typed a whole phone, or only as much as they remember.
fn Term.fits_phone(self, numbers: [Text]) -> Bool {
  share_a_number(numbers, @numbers) or is_part_of_a_number(@word, numbers)
}

expect Search(["555-01"]).finds(Household { name: "Ames", phone: "5550101" })
expect not Search(["603", "555-0101"]).finds(Household { name: "Ames", phone: "207-555-0101" })
expect not Search(["555", "0001"]).finds(Household { name: "Ames", phone: "5550000 x123" })
