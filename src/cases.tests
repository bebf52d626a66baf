import server/scenarios { kill, start, wait }
import ../share/dates
import ./account { supervisor, worker }
import ./helpers { fuel_for, open_case, refusal }
import ./main { play }
import ./outlook { march }
import ./weather

with scenarios

test "a case is opened once, even if it's sent again after the server is killed" {
  play(() => {
    ann = worker("ann")
    same_call = ann.with_header("idempotency-key", "k1")
    expect open_case(same_call, "Ames", 10) == 1
    kill()
    start([])
    expect open_case(same_call, "Ames", 10) == 1
    expect refusal(ann, Server.cases.get(2)) == "There's no case with that number."
  })
}

test "a household that calls again doesn't get a second case, but a neighbor does" {
  play(() => {
    ann = worker("ann")
    (_, neighbor) = (open_case(ann, "Ames", 10), open_case(ann, "Bell", 10))
    again = Household { name: " AMES", phone: "(207) 555 0100" }
    told = "Ames already has an open case, number 1."
    expect refusal(ann, Server.cases.open(again, fuel_for(3))) == told

    renaming = Edit.of(ann.send(Server.cases.get(neighbor)).household, again)
    expect refusal(ann, Server.cases.change_household(neighbor, renaming)) == told
  })
}

test "a reading has to be recent, and doesn't replace one that the worker hasn't seen" {
  play(() => {
    ann = worker("ann")
    (ames, seen) = (open_case(ann, "Ames", 10), Seen.of(fuel_for(10)))
    early = Reading { ..fuel_for(3), read_on: march(2) }
    stale = Reading { ..fuel_for(3), read_on: dates.days_after(march(1), -61) }
    expect refusal(ann, Server.cases.add_reading(ames, seen, early))
      == "A reading can't be from the future."
    expect refusal(ann, Server.cases.add_reading(ames, seen, stale))
      == "Ask for a reading from the last 60 days."

    ann.send(Server.cases.add_reading(ames, seen, fuel_for(4)))
    expect ann.send(Server.cases.add_reading(ames, seen, fuel_for(20))) fails e
      and e.code == "changed_elsewhere"
    expect ann.send(Server.cases.get(ames)).outlook.last_useful == march(3)
  })
}

test "cold brings the last useful date forward, and a thaw doesn't give back what was burned" {
  play(() => {
    sue = supervisor()
    get_ames = Server.cases.get(open_case(sue, "Ames", 10))
    expect sue.send(get_ames).outlook.last_useful == march(9)
    sue.send(Server.weather.set(100, march(1), march(31)))
    expect sue.send(get_ames).outlook.last_useful == march(4)

    wait(48h)
    sue.send(Server.weather.set(0, march(3), march(31)))
    expect sue.send(get_ames).outlook.last_useful == march(7)
  })
}
