// Scenes run the real main on a simulated network, disk and clock.
import test_tabs { css }
import server/scenarios
import ./account { supervisor }
import ./helpers { booking, mornings, open_case, open_slots }

// Starts the server and runs a scene.
pub fn play(scene: fn()) { play_on(main, scene) }

// The server starts on what `prepare` has saved, as if an earlier release had.
pub fn play_after(prepare: concurrent fn(), scene: fn()) {
  play_on(() => {
    prepare()
    main()
  }, scene)
}

fn play_on(program: concurrent fn() -> u8, scene: fn()) {
  settings: [Str] = [
    "ADMIN_EMAIL=sue@example.com",
    "ADMIN_PASSWORD=a-password",
    "SMTP={scenarios.mail_relay_address("smtp")}",
    "MAIL_FROM=app@example.com",
    "SITE_URL=https://app.example",
  ]

  scenarios.run(program, settings: settings, scene)
}

test "each item in the menu leads to its screen, and every link there has an address"
    with scenarios, test_tabs {
  set_time_limit(2m)
  play(() => {
    sue = supervisor()
    open_slots(sue, mornings(1, 5))
    _ = open_case(sue, "Ames", 3)
    for (name, day) in [("Bell", 1), ("Cole", 5)] {
      sue.send(booking(sue, open_case(sue, name, 3), day, 9))
    }

    (tab, dead_link) = (sue.open_tab(each("/cases/1", "/intake", "/account")), css("a:not([href])"))
    expect tab.texts(dead_link) == []
    for position in 1..=tab.count(css("header nav a")) {
      item = css("header nav a:nth-child({position})")
      tab.click(item)
      expect tab.attribute(item, "aria-current") == "page" and tab.texts(dead_link) == []
    }
  })
}
