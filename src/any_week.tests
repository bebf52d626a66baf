// Weeks of steps, most of them generated, which week.tests takes on both the server and the plain
// office. Those have to accept the same ones, and then show the same cases, lists, suggestions and
// book.
import server/scenarios
import ./main { play }
import ./plain_office { Details }
import ./week { Few, Pick, Step, Tank, Week, Who }

with scenarios

// The steps end before March 14, when the clocks change.
test "whatever happens, the server agrees with a plain office" (
  tanks: [Tank; 4],
  steps: [Step; 28],
) {
  set_time_limit(5m)
  play(() => {
    var week = Week(tanks)
    for step in steps { _ = week.take_step(step) }
  })
}

// Generated steps are often refused, so this makes sure that each kind is also seen to work.
test "the server agrees with a plain office through a week in which every kind of step works" {
  play(() => {
    var week = Week([Tank { left: 9 }, Tank { left: 3 }, Tank { left: 2 }, Tank { left: 20 }])
    steps: List<Step> = [
      :set_weather(0, 4, 2),
      :set_weekdays_only(true),
      :phone(0, true),
      :add_note(0),
      :open_case(Tank { fuel: :coal, left: 14, extra_use: 2, days_ago: 2 }, Details { name: 1 }),
      :switch_risk(4),
      :edit_details(:ann, 4, Details { name: 1, phone: 1, address: 1 }),
      :switch_held(:sue, 0),
      :take_suggestion(:sue, 4),
      :switch_held(:sue, 1),
      :book(:ann, 2, 1),
      :remove_slot(:sue, 2),
      :pass_time(:morning),
      :pass_time(:short),
      :miss(4),
      :take_reading(0, Tank { fuel: :propane, left: 5, size: 20 }),
      :restart_server,
      :change_settings(0, :far),
      :pass_time(:long),
      :close(2, true),
      :reopen(2, Tank { fuel: :kerosene, left: 12, extra_use: 1, days_ago: 1, size: 48 }),
      :set_weekdays_only(false),
      :cancel(1),
      :take_suggestion(:ann, 4),
      :close(0, false),
    ]
    for step in steps { expect week.take_step(step) }
  })
}

test "the server agrees with a plain office when one household walks out, and another is forgotten" {
  play(() => {
    var week = Week([Tank { left: 9 }, Tank { left: 6 }])
    steps: List<Step> = [
      :book(:ann, 0, 0),
      :book(:sue, 1, 1),
      :switch_risk(1),
      :pass_time(:morning),
      :pass_time(:short),
      :close(0, false),
      :pass_time(:long),
      :pass_time(:long),
      :take_suggestion(:ann, 1),
    ]
    for step in steps { expect week.take_step(step) }
  })
}

// Few generated weeks move a household's dates just after it has declined, so these all do.
test "the server agrees with a plain office when dates move after households can't come sooner" (
  changes: [(Few, Few, Bool); 3],
) {
  set_time_limit(5m)
  play(() => {
    var week = Week([Tank { left: 5 }, Tank { left: 6 }])
    for step in [Step.set_weather(0, 4, 1), :phone(0, true), :phone(1, true)] {
      expect week.take_step(step)
    }

    for (halves_extra, delivery_days, is_weekdays_only) in changes {
      expect week.take_step(:set_weather(0, 4, halves_extra))
      expect week.take_step(:change_settings(delivery_days, :east))
      expect week.take_step(:set_weekdays_only(is_weekdays_only))
    }
  })
}

// Few generated weeks reach a weekend with dealers who don't work it, so these all do. They start
// at noon on Thursday, with slots until Monday.
test "the server agrees with a plain office over a weekend that the dealers don't work" (
  tanks: [Tank; 3],
  rounds: [(Step, Step); 5],
) {
  set_time_limit(5m)
  play(() => {
    var week = Week([Tank { left: 7 }, Tank { left: 8 }])
    expect week.send(:set_weekdays_only(true))
    for _ in 0..8 { expect week.send(:pass_time(:long)) }
    for day in 2..=4 { expect week.send(:open_slots(day, 0, false, 1)) }
    for tank in tanks {
      expect week.take_step(:open_case(tank, Details { phone: 1 }))
    }

    for (first, second) in rounds {
      for step in [first, second, :pass_time(:long)] { _ = week.take_step(step) }
    }
  })
}

// Few generated weeks have late households and helpers on both sides of a weekend, so these all do.
// They start at noon on Thursday, with slots from Friday to Tuesday.
test "the server agrees with a plain office on which moves around a weekend are worth offering" (
  callers: [(Bool, Pick); 5],
  delivery_days: Few,
  steps: [Step; 3],
) {
  set_time_limit(5m)
  play(() => {
    var week = Week([Tank { left: 4 }, Tank { left: 5 }])
    expect week.send(:set_weekdays_only(true)) and week.send(:change_settings(delivery_days, :east))
    for _ in 0..8 { expect week.send(:pass_time(:long)) }
    for day in 2..=4 { expect week.send(:open_slots(day, 0, false, 1)) }
    expect week.open_slots(9, 9 * 60, 1, 1)
    for (can_help, pick) in callers {
      expect week.send(
        :open_case(Tank { left: if can_help { 24 } else { 2 } }, Details { phone: 1 })
      )
      coming = week.plain.book.count(place => place.day() > 4)
      _ = week.book(:sue, week.plain.callers.size, week.plain.book.size - 1 - pick % coming)
      week.compare_lists()
    }

    for step in steps { _ = week.take_step(step) }
  })
}

// Few generated weeks edit a household that has an emergency slot, so these all do.
test "the server agrees with a plain office when households with emergency slots are edited" (
  rounds: [(Who, Details, Step); 5],
) {
  set_time_limit(5m)
  play(() => {
    var week = Week([Tank { left: 5 }, Tank { left: 6 }])
    for step in [Step.book(:sue, 0, 1), :book(:sue, 1, 3), :pass_time(:morning)] {
      expect week.take_step(step)
    }

    for (who, details, step) in rounds {
      for case in 0..2 { _ = week.take_step(:edit_details(who, case, details)) }
      _ = week.take_step(step)
    }
  })
}

// Few generated weeks have a full book and households to spare, so these all do. Something happens
// while each trade is open, and then it's confirmed or its helper is phoned.
test "the server agrees with a plain office when the book is full" (
  needs: [Few; 3],
  spares: [Few; 5],
  rounds: [(Pick, Step, Few); 5],
  is_weekdays_only: Bool,
) {
  set_time_limit(5m)
  play(() => {
    var week = Week.full(needs, spares)
    expect week.send(:set_weekdays_only(is_weekdays_only))
    endings: List<Step> = [
      :confirm_trade(:ann), :confirm_trade(:sue), :phone_helper(true), :phone_helper(false),
    ]
    for (pick, meanwhile, ending) in rounds {
      _ = week.send(:open_trade(pick))
      for step in [meanwhile, endings[ending % 4]] { _ = week.take_step(step) }
    }
  })
}

test "the server agrees with a plain office through a full week in which every step of a trade works" {
  play(() => {
    var week = Week.full([1, 2, 1], [4, 3, 4, 1, 0])
    steps: List<Step> = [
      :open_trade(0),
      :phone_helper(true),
      :open_trade(0),
      :phone_helper(false),
      :pass_time(:long),
      :change_settings(2, :far),
      :change_settings(2, :east),
      :open_trade(1),
      :confirm_trade(:ann),
      :open_trade(0),
      :restart_server,
      :confirm_trade(:sue),
    ]
    for step in steps { expect week.take_step(step) }
  })
}

// Few generated weeks have two households that are alike, so this tries every way to differ.
test "the server agrees with a plain office on which households are the same" {
  set_time_limit(5m)
  first = Details { name: 1, phone: each(0, 1), address: each(0, 1), is_sloppy: each(false, true) }
  play(() => {
    tank = Tank { left: 5 }
    var week = Week([tank, tank])
    expect week.take_step(:edit_details(:ann, 0, first))
    for n in 0..36 {
      other = Details { name: 1 + n % 2, phone: n / 2 % 3, address: n / 6 % 3, is_sloppy: n >= 18 }

      // This edits and reopens the second case as that household, and then puts it back.
      steps: List<Step> = [
        :edit_details(:ann, 1, other),
        :close(1, false),
        :edit_details(:ann, 1, other),
        :reopen(1, tank),
        :edit_details(:ann, 1, Details {}),
        :reopen(1, tank),
      ]
      for step in steps { _ = week.send(step) }
      if week.send(:open_case(tank, other)) { expect week.close(week.plain.callers.size, false) }
    }
  })
}
