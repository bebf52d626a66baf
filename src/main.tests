// Scenes run the real main on a simulated network, disk and clock.
import test_tabs { css, open_tab }
import server/scenarios
import ./account { sign_in_by_form, supervisor }
import ./helpers { booking, dates_on, mornings, open_case, open_slots }

// Starts the server and runs a scene.
pub fn play(scene: fn()) { play_on(main, scene) }

// The server starts on what `prepare` has saved, as if an earlier release had.
pub fn play_after(prepare: concurrent fn(), scene: fn()) {
  play_on(() => {
    prepare()
    main()
  }, scene)
}

fn play_on(program: concurrent fn() -> u8, scene: fn()) {
  settings: [Str] = [
    "ADMIN_EMAIL=sue@example.com",
    "ADMIN_PASSWORD=a-password",
    "SMTP={scenarios.mail_relay_address("smtp")}",
    "MAIL_FROM=app@example.com",
    "SITE_URL=https://app.example",
  ]

  scenarios.run(program, settings: settings, scene)
}

test "each item in the menu leads to its screen, and every link there has an address"
    with scenarios, test_tabs {
  set_time_limit(2m)
  play(() => {
    sue = supervisor()
    open_slots(sue, mornings(1, 5))
    _ = open_case(sue, "Ames", 3)
    for (name, day) in [("Bell", 1), ("Cole", 5)] {
      sue.send(booking(sue, open_case(sue, name, 3), day, 9))
    }

    (tab, dead_link) = (sue.open_tab(each("/cases/1", "/intake", "/account")), css("a:not([href])"))
    expect tab.texts(dead_link) == []
    for position in 1..=tab.count(css("header nav a")) {
      item = css("header nav a:nth-child({position})")
      tab.click(item)
      expect tab.attribute(item, "aria-current") == "page" and tab.texts(dead_link) == []
    }
  })
}

test "the example in README.md runs as it's shown" with scenarios, test_tabs {
  set_time_limit(2m)
  play(() => {
    tab = open_tab("/")
    sign_in_by_form(tab, "sue", "a-password")
    tab.click("Interviews")
    tab.click("Open slots")
    for field in ["First day", "Last day"] { tab.type(field, "2027-03-02") }
    tab.click("Include weekends")
    tab.click("Open them")
    expect tab.is_visible("Opened 6 slots.")

    tab.click("Waiting")
    tab.click("New case")
    entries = [
      ("Name", "Ames"), ("Phone", "555-0100"), ("Fuel left (gal)", "20"), ("Daily use (gal)", "5"),
    ]
    for (field, text) in entries { tab.type(field, text) }
    expect dates_on(tab) == ["Wed, Mar 3", "Fri, Mar 5"]
    tab.click("Open the case")
    expect tab.texts(css(".suggestion :is(.when, .status)")) == ["Tue, Mar 2 at 9:00 AM", "In time"]
    tab.click("Book Ames for Tue, Mar 2 at 9:00 AM")
    tab.click("Book it")
    expect tab.is_visible("Tue, Mar 2 at 9:00 AM, desk 1") and tab.count(css("nav .badge")) == 0

    tab.click("Weather")
    tab.type("Extra fuel burned (%)", "100")
    tab.type("First day", "2027-03-01")
    tab.type("Last day", "2027-03-02")
    tab.click("Set the weather")
    tab.click(css("nav a[href='/phone']"))
    tab.click("Ames")
    expect dates_on(tab) == ["Mon, Mar 1", "Wed, Mar 3"]
  })
}
