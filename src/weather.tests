import test_tabs { css }
import server/scenarios { wait }
import ./account { supervisor, worker }
import ./helpers { march }
import ./main { play }

with scenarios

test "the supervisor sets a cold spell and clears part of it, and a worker sees it" with test_tabs {
  play(() => {
    (sue, ann) = (supervisor(), worker("ann").open_tab("/weather"))
    tab = sue.open_tab("/weather")
    tab.type("Extra fuel burned (%)", "40")
    tab.type("First day", "2027-03-02")
    tab.type("Last day", "2027-03-04")
    tab.click("Set the weather")
    sue.send(Server.weather.set(0, march(3), march(3)))
    wait(3s)
    expect ann.texts(css(".cold small")) == ["Tue Mar 2", "Thu Mar 4"]
    expect ann.texts(css(".cold strong")) == ["+40%", "+40%"]
    expect ann.count(css(".calendar li")) == 28 and not ann.is_visible("Set the weather")
  })
}

test "a worker can't set the weather" {
  play(() => {
    expect worker("ann").send(Server.weather.set(10, march(1), march(2))) fails e
      and e.kind is :forbidden
  })
}

test "the weather can be set from today until half a year ahead" {
  play(() => {
    sue = supervisor()
    expect sue.send(Server.weather.set(10, dates.days_after(march(1), -1), march(2))) fails e
      and e.message == "That day has passed."
    expect sue.send(Server.weather.set(10, march(3), march(2))) fails e
      and e.message == "The last day can't be before the first."
    expect sue.send(Server.weather.set(10, march(1), dates.days_after(march(1), 181))) fails e
      and e.message == "Choose a day within the next 180 days."

    sue.send(Server.weather.set(10, march(1), dates.days_after(march(1), 180)))
    expect sue.send(Server.weather.calendar()).days.count(day => day.extra == 10) == 181
  })
}
