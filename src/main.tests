// Scenes run the real main on a simulated network, disk and clock.
import test_tabs { css }
import server/scenarios { TestClient, kill, start, wait }
import ./account { supervisor, worker }
import ./board
import ./bookings
import ./diary
import ./helpers {
  booking, closing_of, fuel_for, march, mornings, open_case, open_slots, reopening, seen_booking,
}
import ./weather

// Starts the server and runs a scene.
pub fn play(scene: fn()) { play_on(main, scene) }

// The server starts on what `prepare` has saved, as if an earlier release had.
pub fn play_after(prepare: concurrent fn(), scene: fn()) {
  play_on(() => {
    prepare()
    main()
  }, scene)
}

fn play_on(program: concurrent fn() -> u8, scene: fn()) {
  settings: [Str] = [
    "ADMIN_EMAIL=sue@example.com",
    "ADMIN_PASSWORD=a-password",
    "SMTP={scenarios.mail_relay_address("smtp")}",
    "MAIL_FROM=app@example.com",
    "SITE_URL=https://app.example",
  ]

  scenarios.run(program, settings: settings, scene)
}

test "each item in the menu leads to its screen, and every link there has an address"
    with scenarios, test_tabs {
  set_time_limit(2m)
  play(() => {
    sue = supervisor()
    open_slots(sue, mornings(1, 5))
    _ = open_case(sue, "Ames", 3)
    for (name, day) in [("Bell", 1), ("Cole", 5)] {
      sue.send(booking(sue, open_case(sue, name, 3), day, 9))
    }

    (tab, dead_link) = (sue.open_tab(each("/cases/1", "/intake", "/account")), css("a:not([href])"))
    expect tab.texts(dead_link) == []
    for position in 1..=tab.count(css("header nav a")) {
      item = css("header nav a:nth-child({position})")
      tab.click(item)
      expect tab.attribute(item, "aria-current") == "page" and tab.texts(dead_link) == []
    }
  })
}

// ## Any week at the office

type CaseNumber = Int where 1 <= it <= 3

type Step =
  | book(CaseNumber, u8)
  | cancel(CaseNumber)
  | miss(CaseNumber)
  | close(CaseNumber)
  | reopen(CaseNumber)
  | freeze
  | pass_time
  | restart_server

test "whatever happens, each open case is either ranked or in the book, once" (steps: [Step; 12])
    with scenarios {
  set_time_limit(5m)
  play(() => {
    (sue, ann) = (supervisor(), worker("ann"))
    open_slots(sue, mornings(1, 5, held: 1))
    var open = Set.of(["Ames", "Bell", "Cole"].map(name => open_case(ann, name, 5)))
    for step in steps {
      take_step(sue, ann, step)
      if step is :close(number) { _ = open.swap_remove(number) }
      if step is :reopen(number) { open.add(number) }
      expect listed_cases(ann).sorted() == [1, 2, 3].filter(number => open.has(number))
    }
  })
}

fn take_step(sue: TestClient, ann: TestClient, step: Step) {
  call = match step {
    :book(number, choice) => {
      free = ann.send(Server.bookings.free_slots())
      if free.is_empty() { return }
      Server.bookings.book(number, seen_booking(ann, number), free[choice % free.size].id)
    }
    :cancel(number) => Server.bookings.cancel(number, seen_booking(ann, number))
    :miss(number) => Server.bookings.mark_missed(number, seen_booking(ann, number))
    :close(number) => closing_of(ann, number, :interviewed)
    :reopen(number) => reopening(ann, number, fuel_for(5))
    :freeze =>
      return sue.send(Server.weather.set(200, sue.send(Server.board.get()).today, march(31)))
    :pass_time => return wait(10h)
    :restart_server => {
      kill()
      return start([])
    }
  }

  // A step may make no sense by now. It's then explained, and never left to break a rule.
  ann.send(call) catch refusal { expect refusal.kind is :invalid | :forbidden }
}

fn listed_cases(staff: TestClient) -> List<Int> {
  lists = staff.send(Server.board.get())
  lines = lists.today.through(march(5)).flat_map(day => staff.send(Server.diary.page(day)).lines)
  booked = lines.filter(line => line.status is :booked).filter_map(line => line.case?.number)
  expect booked.size == lists.booked
  lists.waiting.map(row => row.case.number) + booked
}
