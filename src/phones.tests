// How a phone may be written, and what the links, the check for a second case and the searches make
// of it.
import calls { Seen }
import test_tabs { css }
import extra/data_table { Query }
import server/rules
import server/saved_state
import server/scenarios { wait }
import ../share/household { Household }
import ../share/phones { Phone, how_to_write_a_phone, is_same_phone, phone_numbers }
import ../share/search { Search }
import ./access
import ./account { supervisor, worker }
import ./cases
import ./directory
import ./helpers { booking, closing_of, edit_to, fuel_for, open_case, open_one, refusal, reopening }
import ./main { play, play_after }
import ./state { Case, Event, database }

with scenarios

const unreadable: List<Text> = [
  "207-555-0101 & 207-555-0199",
  "207-555-0101 207-555-0199",
  "207-555-0101 - 207-555-0199",
  "207-555-0101 | 207-555-0199",
  "207-555-0101 *12",
  "after 5, 207-555-0101",
  "Apt 2: 555-0101",
  "(9-5) 555-0101",
]

test "intake and Edit details refuse a phone that they can't read, keep it and give an example"
    with test_tabs {
  (address, opener, saver) =
    each(("/", "New case", "Open the case"), ("/cases/1", "Edit details", "Save"))
  play(() => {
    ann = worker("ann")
    ames = open_case(ann, "Ames", 4)
    tab = ann.open_tab(address)
    tab.click(opener)
    tab.type("Name", "Bell")
    if opener == "New case" {
      for field in ["Fuel left (gal)", "Daily use (gal)"] { tab.type(field, "5") }
    }

    for phone in unreadable {
      tab.type("Phone", phone)
      tab.click(saver)
      expect tab.has_text(css(".field-error"), "207-555-0123 x4 or 207-555-0156")
      expect tab.value("Phone") == phone
    }

    expect ann.send(Server.cases.get(ames)).household.phone == "555-0100"
    expect refusal(ann, Server.cases.get(2)) is not none
    tab.type("Phone", "207-555-0123 x4 or 207-555-0156")
    tab.click(saver)
    expect tab.attribute(css("a.phone"), "href") == "tel:2075550123"
  })
}

const readable: List<(Text, Text, Text)> = [
  ("Ames", "(207) 555-0101", "tel:2075550101"),
  ("Bell", "207-555-0101 ext. 12", "tel:2075550101"),
  ("Cole", "207-555-0101 or 207-555-0199", "tel:2075550101"),
  ("Díaz", "+52 55 1234 5678", "tel:+525512345678"),
]

test "a link dials the first number with its +, and that household can't have a second case"
    with test_tabs {
  play(() => {
    ann = worker("ann")
    for (name, phone, link) in readable {
      number = ann.send(Server.cases.open(Household { name, phone }, fuel_for(4)))
      expect ann.open_tab("/cases/{number}").attribute(css("a.phone"), "href") == link
      again = Household { name, phone: link.replace("tel:", "") }
      expect refusal(ann, Server.cases.open(again, fuel_for(4)))
        == "{name} already has an open case, number {number}."
    }
  })
}

test "a phone's link doesn't dial its extension as part of the number" with test_tabs {
  play(() => {
    ann = worker("ann")
    _ = ann.send(Server.cases.open(Household { name: "Ames", phone: "555-0100 x123" }, fuel_for(4)))
    expect ann.open_tab("/cases/1").attribute(css("a.phone"), "href") == "tel:5550100"
  })
}

test "an extension doesn't get a household a second case" {
  play(() => {
    ann = worker("ann")
    _ = open_case(ann, "Mary Ames", 10)
    again = Household { name: "Mary Ames", phone: "555-0100 x123" }
    expect refusal(ann, Server.cases.open(again, fuel_for(3)))
      == "Mary Ames already has an open case, number 1."
  })
}

test "a household that calls back is found by its phone, however that's typed" with test_tabs {
  play(() => {
    sue = supervisor()
    _ = open_case(sue, "Ames", 5)
    (address, field, typed) =
      each(("/cases", "Search", "(207) 555-0100"), ("/", "Find a name or phone", "5550100"))
    tab = sue.open_tab(address)
    tab.type(field, typed)
    wait(1s)
    expect tab.texts(css(".name")) == ["Ames"]
  })
}

test "both searches find a phone whatever extension or mark is typed after it" with test_tabs {
  (address, field) = each(("/cases", "Search"), ("/", "Find a name or phone"))
  play(() => {
    ann = worker("ann")
    for (name, phone, _) in readable {
      _ = ann.send(Server.cases.open(Household { name, phone }, fuel_for(4)))
    }

    tab = ann.open_tab(address)
    searches: List<(Text, List<Text>)> = [
      ("207-555-0101 x12", ["Ames", "Bell", "Cole"]),
      ("+525512345678", ["Díaz"]),
      ("207-555-0101,", ["Ames", "Bell", "Cole"]),
      ("(207) 555-0101 EXT. 12 cole", ["Cole"]),
    ]
    for (typed, names) in searches {
      tab.type(field, typed)
      wait(1s)
      expect tab.texts(css(".name")).sorted() == names
    }
  })
}

// ## A phone that was saved before there was a rule

const old_phone = "Apt 2: 555-0101"

// No call can save such a phone now, so this writes the rows itself.
fn save_an_old_case() {
  {
    with saved_state.Store = database.open(state.store_options) {
      database.change(rules.no_caller(), (db, tx) => {
        opened = Event { at: tx.now, author_id: "", kind: :change, text: "Opened the case." }
        db.cases.insert(1, Case { reading: fuel_for(4) })
        db.households.insert(1, access.seal(Household { name: "Ames", phone: old_phone }))
        db.history.insert((1, "0"), access.seal(opened))
      })

      database.close()
    }
  } catch e {
    panic("the old case wasn't saved: {e}")
  }
}

test "a saved phone that can't be read is shown with no link, and blocks no other change"
    with test_tabs {
  play_after(save_an_old_case, () => {
    sue = supervisor()
    tab = sue.open_tab("/cases/1")
    expect tab.is_visible(old_phone) and tab.count(css("a.phone")) == 0
    tab.click("Edit details")
    tab.type("Address", "4 Elm St")
    tab.click("Save")
    expect sue.send(Server.cases.get(1)).household
      == Household { name: "Ames", phone: old_phone, address: "4 Elm St" }

    sue.send(Server.cases.add_reading(1, Seen.of(fuel_for(4)), fuel_for(3)))
    open_one(sue, 2)
    sue.send(booking(sue, 1, 2, 9))
    sue.send(closing_of(sue, 1, :withdrew))
    sue.send(reopening(sue, 1, fuel_for(2)))
    expect sue.send(Server.directory.search(Query { search: "555-0101" })).total == 1

    expect refusal(sue, edit_to(sue, 1, Household { name: "Ames", phone: "Apt 3: 555-0101" }))
      == how_to_write_a_phone
    _ = sue.send(edit_to(sue, 1, Household { name: "Ames", phone: "555-0101" }))
  })
}

// ## Any phone

type Choice = Int where 0 <= it <= 59
type FourDigits = Int where 0 <= it <= 9_999

fn pick(choices: [Text], choice: Choice) -> Text { choices[choice % choices.size] }

// What may come before a number's last seven digits.
table Start                  | written: Str | dialed: Str | is_abroad: Bool {
  local                      | ""           | ""          | false
  area                       | "207"        | "207"       | false
  area_in_parentheses        | "(207) "     | "207"       | false
  area_and_slash             | "207/"       | "207"       | false
  one                        | "1-207-"     | "1207"      | false
  plus_one                   | "+1 207-"    | "+1207"     | false
  plus_one_and_parentheses   | "+1 (207) "  | "+1207"     | false
  abroad                     | "+52 207 "   | "+52207"    | true
  abroad_area_in_parentheses | "+52 (207) " | "+52207"    | true
  abroad_code_in_parentheses | "(+44) 20-"  | "+4420"     | true
}

const gaps: List<Text> = ["", "-", " ", ".", " - ", "–", "\u{a0}", "\u{2011}"]

const extensions: List<Text> = [
  "", "x1", " x123", " X 12", " ext. 12", ", Ext 1234", " #7", " (extension 3)",
]

// One number, in a way that the rule allows.
data Written { start: Start, gap: Choice, line: FourDigits, extension: Choice }

fn Written.dialed(self) -> Text { "{@start.dialed}555{@line.zero_pad(4)}" }

fn Written.text(self) -> Text {
  gap = pick(if @start.is_abroad { gaps } else { gaps + ["/"] }, @gap)
  "{@start.written}555{gap}{@line.zero_pad(4)}{pick(extensions, @extension)}"
}

const joiners: List<Text> = [" or ", " OR ", ", ", ", or ", "/", " / ", ";"]

test "a phone that follows the rule has just the numbers that were written, and is found by each" (
  first: Written,
  second: Written?,
  joiner: Choice,
  retyped: Written,
) {
  phone = first.text() + (second.map(it => pick(joiners, joiner) + it.text()) else "")
  written = [some(first), second].filter_map(it => it)
  expect phone_numbers(phone) == written.map(it => it.dialed())

  ames = Household { name: "Ames", phone: Phone.of(phone) else return }
  for number in written {
    same = Written { ..retyped, start: number.start, line: number.line }.text()
    expect is_same_phone(phone, same) and is_found(ames, "{same}, ames")
    expect not is_found(ames, "{same} bell")
  }

  if written.all(it => it.line != retyped.line) {
    expect not is_same_phone(phone, retyped.text()) and not is_found(ames, retyped.dialed())
  }
}

fn is_found(household: Household, typed: Str) -> Bool {
  Search(typed.words().list().map(word => Text(word))).finds(household)
}

// `line` is below 256, so that a search can't also find it in an extension or an area code.
test "a phone is known by its number, however it was saved and however it's typed" (
  line: u8,
  spelling: Written,
  joiner: Choice?,
  gap: Choice,
) {
  set_time_limit(2m)
  saved = Written { ..spelling, line }
  other = joiner.map(choice => pick(joiners, choice) + "555-9999") else ""

  // The second number is left off if there's no room for it.
  ames = Household { name: "Ames", phone: Phone.of(saved.text() + other) else saved.text() }
  play(() => {
    sue = supervisor()
    _ = sue.send(Server.cases.open(ames, fuel_for(5)))
    for start in saved.start.alike() {
      for typed_line in [line, line +% 1] {
        phone = Written { start, gap, line: typed_line, extension: 0 }.text()
        is_theirs = typed_line == line
        expect (sue.send(Server.directory.search(Query { search: "ames {phone}" })).total == 1)
          == is_theirs
        expect sue.send(Server.directory.search(Query { search: "bell {phone}" })).total == 0
        expect (sue.send(Server.cases.open_with_phone(phone)).size == 1) == is_theirs
        if is_theirs {
          expect refusal(sue, Server.cases.open(Household { name: "Ames", phone }, fuel_for(5)))
            == "Ames already has an open case, number 1."
        }
      }
    }
  })
}

// The starts that make the same number as this one.
fn Start.alike(self) -> List<Start> {
  Start.all.filter(other => if @is_abroad { other.dialed == @dialed } else { not other.is_abroad })
}

test "words before a phone or after it get it refused, however its number is written" (
  number: Written,
) {
  (before, after) = ("apt 2, cell ", " (9 to 5)")
  play(() => {
    sue = supervisor()
    for text in [before + number.text(), number.text() + after, before + number.text() + after] {
      // One that's too long for a Phone can't be sent at all.
      phone = Phone.of(text) else continue
      expect refusal(sue, Server.cases.open(Household { name: "Ames", phone }, fuel_for(5)))
        == how_to_write_a_phone
    }
  })
}

// Nothing could tell an area code from three other digits in its place, or a 1 from the country's.
const stray_digits: List<Text> = ["2", "95", "9-5", "9-10", "8 to 5", "4417", "30-9-1", "11 4"]
const stray_starts: List<Text> = ["", "(", "Apt ", "after ", "#", "*", "x"]
const stray_gaps: List<Text> = [" ", ": ", ", ", ") ", " - ", " & ", " | ", " *", "/", " to ", "."]

// Something that isn't a phone number, and the gap between it and one.
data Stray { start: Choice, digits: Choice, gap: Choice }

test "whatever else is in a phone, no number is read in it that wasn't written there" (
  before: Stray?,
  first: Written,
  second: (Choice, Written)?,
  after: Stray?,
) {
  var phone: Text = first.text(), written = [first.dialed()].list(), last = copy first
  if before is some(Stray { start, digits, gap }) {
    phone = pick(stray_starts, start) + pick(stray_digits, digits) + pick(stray_gaps, gap) + phone
  }

  if second is some((gap, number)) {
    phone += pick(stray_gaps, gap) + number.text()
    written.push(number.dialed())
    last = number
  }

  if after is some(Stray { start, digits, gap }) {
    between = pick(stray_gaps, gap) + pick(stray_starts, start)

    // Numbers abroad have no one length, so nothing could tell such digits from their own.
    if last.start.is_abroad and between.bytes.all(byte => " -.".has(byte)) { return }
    phone += between + pick(stray_digits, digits)
  }

  expect phone_numbers(phone).is_empty() or phone_numbers(phone) == written
}
