// How a phone may be written, and what the links, the check for a second case and the searches make
// of it.
import test_tabs { css }
import server/scenarios { wait }
import ../share/household { Household }
import ./account { worker }
import ./cases
import ./helpers { fuel_for, open_case, refusal }
import ./main { play }

with scenarios

const unreadable: List<Text> = [
  "207-555-0101 & 207-555-0199",
  "207-555-0101 207-555-0199",
  "207-555-0101 - 207-555-0199",
  "207-555-0101 | 207-555-0199",
  "207-555-0101 *12",
  "after 5, 207-555-0101",
  "Apt 2: 555-0101",
  "(9-5) 555-0101",
]

test "intake and Edit details refuse a phone that they can't read, keep it and give an example"
    with test_tabs {
  (address, opener, saver) =
    each(("/", "New case", "Open the case"), ("/cases/1", "Edit details", "Save"))
  play(() => {
    ann = worker("ann")
    ames = open_case(ann, "Ames", 4)
    tab = ann.open_tab(address)
    tab.click(opener)
    tab.type("Name", "Bell")
    if opener == "New case" {
      for field in ["Fuel left (gal)", "Daily use (gal)"] { tab.type(field, "5") }
    }

    for phone in unreadable {
      tab.type("Phone", phone)
      tab.click(saver)
      expect tab.has_text(css(".field-error"), "207-555-0101 x12 or 207-555-0199")
      expect tab.value("Phone") == phone
    }

    expect ann.send(Server.cases.get(ames)).household.phone == "555-0100"
    expect refusal(ann, Server.cases.get(2)) is not none
    tab.type("Phone", "207-555-0101 x12 or 207-555-0199")
    tab.click(saver)
    expect tab.attribute(css("a.phone"), "href") == "tel:2075550101"
  })
}

const readable: List<(Text, Text, Text)> = [
  ("Ames", "(207) 555-0101", "tel:2075550101"),
  ("Bell", "207-555-0101 ext. 12", "tel:2075550101"),
  ("Cole", "207-555-0101 or 207-555-0199", "tel:2075550101"),
  ("Díaz", "+52 55 1234 5678", "tel:+525512345678"),
]

test "a link dials the first number with its +, and that household can't have a second case"
    with test_tabs {
  play(() => {
    ann = worker("ann")
    for (name, phone, link) in readable {
      number = ann.send(Server.cases.open(Household { name, phone }, fuel_for(4)))
      expect ann.open_tab("/cases/{number}").attribute(css("a.phone"), "href") == link
      again = Household { name, phone: link.replace("tel:", "") }
      expect refusal(ann, Server.cases.open(again, fuel_for(4)))
        == "{name} already has an open case, number {number}."
    }
  })
}

test "both searches find a phone whatever extension or mark is typed after it" with test_tabs {
  (address, field) = each(("/cases", "Search"), ("/", "Find a name or phone"))
  play(() => {
    ann = worker("ann")
    for (name, phone, _) in readable {
      _ = ann.send(Server.cases.open(Household { name, phone }, fuel_for(4)))
    }

    tab = ann.open_tab(address)
    searches: List<(Text, List<Text>)> = [
      ("207-555-0101 x12", ["Ames", "Bell", "Cole"]),
      ("+525512345678", ["Díaz"]),
      ("207-555-0101,", ["Ames", "Bell", "Cole"]),
      ("(207) 555-0101 EXT. 12 cole", ["Cole"]),
    ]
    for (typed, names) in searches {
      tab.type(field, typed)
      wait(1s)
      expect tab.texts(css(".name")).sorted() == names
    }
  })
}
