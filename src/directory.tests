import test_tabs { css }
import server/scenarios { TestClient, wait }
import ./account { supervisor }
import ./cases
import ./helpers { booking, closing_of, fuel_for, mornings, open_case, open_slots, refusal }
import ./main { play }

with scenarios

fn add_one_of_each(sue: TestClient) {
  open_slots(sue, mornings(1, 1))
  sue.send(booking(sue, open_case(sue, "Côté", 5), 1, 9))
  sue.send(closing_of(sue, open_case(sue, "ames", 5), :withdrew))
  _ = open_case(sue, "Bell", 5)
}

test "every case is listed with where it stands, and can be found by name" with test_tabs {
  play(() => {
    sue = supervisor()
    tab = sue.open_tab("/cases")
    expect tab.is_visible("No case has been opened yet.")
    add_one_of_each(sue)
    wait(3s)
    expect tab.texts(css(".name")) == ["Bell", "ames", "Côté"]
    expect tab.texts(css(".standing .badge")) == ["Waiting", "Closed", "Booked"]
    expect tab.texts(css(".standing small")) == ["Ranked 1", "Withdrew", "Mon, Mar 1 at 9:00 AM"]
    tab.type("Search", "cote")
    wait(1s)
    expect tab.texts(css(".name")) == ["Côté"]
  })
}

test "cases can be filtered, sorted by name, and found by a phone's digits" {
  play(() => {
    sue = supervisor()
    add_one_of_each(sue)
    searches: List<(Query, List<Int>)> = [
      (Query { filter: "standing:booked,standing:closed" }, [2, 1]),
      (Query { sort: "household.name" }, [2, 3, 1]),
      (Query { search: "5550100 bell" }, [3]),
    ]
    for (query, numbers) in searches {
      expect sue.send(Server.directory.search(query)).rows.map(row => row.number) == numbers
    }
  })
}

test "a case is found by its number under Cases, but not on the waiting list" with test_tabs {
  play(() => {
    sue = supervisor()
    for name in ["Ames", "Bell"] { _ = open_case(sue, name, 4) }
    (all, waiting) = (sue.open_tab("/cases"), sue.open_tab("/"))
    all.type("Search", "2")
    waiting.type("Find a name or phone", "2")
    wait(1s)
    expect all.texts(css(".name")) == ["Bell"] and waiting.count(css(".name")) == 0
    expect waiting.is_visible("Nobody who is waiting matches that.")
  })
}

test "a search may have all of a household's details, but no part of it may be far longer"
    with test_tabs {
  play(() => {
    sue = supervisor()
    longest = Household {
      name: "é".repeat(100),
      phone: "555-5555 x" + "5".repeat(30),
      address: "ü".repeat(200),
    }

    _ = sue.send(Server.cases.open(longest, fuel_for(5)))
    search: Text = "1 {longest.name} {longest.phone} {longest.address}"
    (long, told) = ("5".repeat(501), "Keep the search to 500 characters.")
    for query in [Query { search: long }, Query { filter: long }, Query { sort: long }] {
      expect refusal(sue, Server.directory.search(query)) == told
    }

    tab = sue.open_tab("/cases")
    for typed in [long, search] {
      tab.type("Search", typed)
      wait(1s)
      expect tab.has_text(css("body"), told) == (typed == long)
    }

    expect tab.texts(css(".name")) == [longest.name]
  })
}
