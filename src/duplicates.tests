import calls { Edit }
import server/scenarios
import ./account { worker }
import ./cases
import ./helpers { edit_to, fuel_for, open_case, refusal }
import ./main { play }

with scenarios

test "a household that calls again doesn't get a second case, but a neighbor does" {
  play(() => {
    ann = worker("ann")
    (_, neighbor) = (open_case(ann, "Ames", 10), open_case(ann, "Bell", 10))
    again = Household { name: " AMES", phone: "(207) 555 0100" }
    told = "Ames already has an open case, number 1."
    expect refusal(ann, Server.cases.open(again, fuel_for(3))) == told

    renaming = Edit.of(ann.send(Server.cases.get(neighbor)).household, again)
    expect refusal(ann, Server.cases.change_household(neighbor, renaming)) == told
  })
}

test "a second space doesn't get a household a second case" {
  play(() => {
    ann = worker("ann")
    _ = open_case(ann, "Mary Ames", 10)
    again = Household { name: "Mary  Ames", phone: "555-0100" }
    expect refusal(ann, Server.cases.open(again, fuel_for(3)))
      == "Mary Ames already has an open case, number 1."
  })
}

test "a household is known by its name and address, whatever its phone" {
  play(() => {
    ann = worker("ann")
    al = Household { name: "Al Dunn", address: "4 Pine Rd" }
    expect ann.send(Server.cases.open(al, fuel_for(3))) == 1
    told = "Al Dunn already has an open case, number 1."
    for phone in ["", "555-0142"] {
      again = Household { name: "al  dunn", phone, address: "4 PINE  RD" }
      expect refusal(ann, Server.cases.open(again, fuel_for(3))) == told
    }

    expect ann.send(Server.cases.open(Household { ..al, address: "6 Pine Rd" }, fuel_for(3))) == 2
    expect ann.send(Server.cases.open(Household { ..al, name: "Bea Dunn" }, fuel_for(3))) == 3
    expect refusal(ann, edit_to(ann, 2, al)) == told
    for number in [4, 5] {
      expect ann.send(Server.cases.open(Household { name: "Cy Fox" }, fuel_for(3))) == number
    }
  })
}
