// These tests break each rule in `State.rules` on purpose. The mutations never do, so nothing else
// would notice if a rule were weakened or removed.
import time { Date }
import ./access
import ./helpers { o_clock }

const today = Date { year: 2027, month: 3, day: 1 }
const yesterday = Date { year: 2027, month: 2, day: 28 }
const last_week = Date { year: 2027, month: 2, day: 22 }
const open_case = Case { reading: Reading { left: 40, daily_use: 5, read_on: today } }

fn note(text: Str) -> Private<Event> {
  access.seal(Event { at: Moment.epoch(), author_id: "ann", kind: :note, text })
}

fn slot_at(hour: Int) -> Slot {
  Slot { at: SlotTime { day: today, start: o_clock(hour), minutes: 60, desk: 1 } }
}

fn add_case(edit current: State, number: Int) {
  current.cases.insert(number, open_case)
  current.households.insert(number, access.seal(Household { name: "Ames" }))
}

// Case 1 is waiting, after two earlier interviews. Case 2 is booked, case 3 is booked in an
// emergency slot, and case 4 in one that's over. Case 6 is closed. Case 4 has helped in a trade.
fn sample_state() -> State {
  var sample = State {}
  for number in 1..=4 { add_case(edit sample, number) }
  add_case(edit sample, 6)
  sample.cases.put(6, Case { ..open_case, outcome: :interviewed })
  sample.weather.insert(last_week, 50)
  sample.history.insert((1, "a"), note("Has a dog."))
  sample.slots.insert("missed", Slot { ..slot_at(8), use: :missed(1) })
  sample.slots.insert("attended", Slot { ..slot_at(9), use: :attended(1) })
  sample.slots.insert("lapsed", Slot { ..slot_at(10), is_held: true, use: :booked(4) })
  sample.slots.insert("over", slot_at(11))
  sample.slots.insert("free", slot_at(12))
  sample.slots.insert("held", Slot { ..slot_at(13), is_held: true })
  sample.slots.insert("booked", Slot { ..slot_at(14), use: :booked(2) })
  sample.slots.insert("emergency", Slot { ..slot_at(15), is_held: true, use: :booked(3) })
  sample.trades.insert(4, MadeTrade { number: 1, slot_id: "attended", fallback_id: "over" })
  sample
}

fn set_use(edit current: State, id: Str, use: SlotUse) {
  expect current.slots.update(id, slot => { slot.use = use })
}

fn set_held(edit current: State, id: Str, is_held: Bool) {
  expect current.slots.update(id, slot => { slot.is_held = is_held })
}

// Returns the name of the rule that stops `user_id` from making this edit to the sample, at noon.
// The change also adds to the history of every case but `unrecorded`.
fn broken_rule(user_id: Str, make_edit: fn(edit State), unrecorded: Int? = none) -> Text? {
  role = if user_id == "sue" { Role.supervisor } else { Role.worker }
  before = sample_state()
  var after = copy before
  var tx = saved_state.fake_tx(user_id, today.start_of_day() + 17h, role.rank())
  make_edit(edit after)
  for number in 1..=9 {
    if unrecorded != number { after.history.insert((number, "z"), note("Changed.")) }
  }

  saved_state.run_rules(before, after, edit tx)
  tx.broken_rule.map(rule => "{rule.text()}")
}

fn is_allowed(make_edit: fn(edit State)) -> Bool { broken_rule("ann", make_edit) is none }

// These name the rule, since an edit that another rule refused would say nothing about this one.
fn is_refused_to_all(rule: Str, make_edit: fn(edit State)) -> Bool {
  broken_rule("sue", make_edit) == rule and broken_rule("ann", make_edit) is not none
}

fn needs_supervisor(rule: Str, make_edit: fn(edit State)) -> Bool {
  broken_rule("sue", make_edit) is none and broken_rule("ann", make_edit) == rule
}

fn needs_history(rule: Str, number: Int, make_edit: fn(edit State)) -> Bool {
  is_allowed(make_edit) and broken_rule("sue", make_edit, unrecorded: number) == rule
}

test "only a supervisor can set someone else's name" {
  rule = "only a supervisor can set someone else's name"
  expect is_allowed(current => current.names.put("ann", "Ann"))
  expect needs_supervisor(rule, current => current.names.put("bo", "Bo"))
}

test "an open invitation's sender is an enabled supervisor" {
  (role, is_disabled) = (each(Role.worker, Role.supervisor), each(false, true))
  var tx = saved_state.fake_tx("sue", today.start_of_day(), Role.supervisor.rank())
  max = members.add_account(edit tx, "max@example.com", members.no_password(), database).id
  members.set_role(edit tx, max, role.rank(), members.allowed_by_app(), database)
  if is_disabled {
    members.disable(edit tx, max, members.allowed_by_app(), database)
  }

  var current = State {}
  current.invited_by.put("pat", max)
  saved_state.run_rules(current, current, edit tx)
  expect tx.broken_rule.map(rule => "{rule.text()}")
    == if role is :supervisor and not is_disabled {
      none
    } else {
      some("an open invitation's sender is an enabled supervisor")
    }
}

test "a case is never deleted, and its history is never rewritten" {
  rule = "a case is never deleted, and its history is never rewritten"
  expect is_allowed(current => add_case(edit current, 5))
  expect is_refused_to_all(rule, current => current.cases.remove(1))
  expect is_refused_to_all(rule, current => current.households.remove(1))

  expect is_allowed(current => current.history.put((1, "b"), note("Has a cat.")))
  expect is_refused_to_all(rule, current => current.history.put((1, "a"), note("Has a cat.")))
  expect is_refused_to_all(rule, current => current.history.remove((1, "a")))
}

test "a case that's given a reading is left open" {
  rule = "a case that's given a reading is left open"
  (number, reading) = (each(1, 5, 6), Reading { ..open_case.reading, left: 1 })
  closed = Case { reading, outcome: :interviewed }
  expect is_allowed(current => current.cases.put(number, Case { reading }))
  expect is_refused_to_all(rule, current => current.cases.put(number, closed))
}

test "a change to a case or its household adds to its history" {
  rule = "a change to a case or its household adds to its history"
  (closed, renamed) = (Case { ..open_case, outcome: :withdrew }, Household { name: "Bell" })
  expect needs_history(rule, 5, current => add_case(edit current, 5))
  expect needs_history(rule, 1, current => current.cases.put(1, closed))
  expect needs_history(rule, 1, current => current.households.put(1, access.seal(renamed)))
}

test "a change to a household's slot adds to its history" {
  rule = "a change to a household's slot adds to its history"
  expect needs_history(rule, 1, current => set_use(edit current, "free", :booked(1)))
  expect needs_history(rule, 2, current => set_use(edit current, "booked", :free))
}

test "only a supervisor changes the settings" {
  rule = "only a supervisor changes the settings"
  expect needs_supervisor(rule, current => { current.delivery_days = 5 })
  expect needs_supervisor(rule, current => { current.is_weekdays_only = true })
  expect needs_supervisor(rule, current => { current.time_zone = "UTC" })
}

test "only a supervisor sets the weather, and not for a day that has passed" {
  expect needs_supervisor(
    "only a supervisor sets the weather",
    current => current.weather.put(today, 20),
  )
  rule = "the weather of a day that has passed never changes"
  expect is_refused_to_all(rule, current => current.weather.put(yesterday, 20))
  expect is_refused_to_all(rule, current => current.weather.put(last_week, 20))
  expect is_refused_to_all(rule, current => current.weather.remove(last_week))
}

test "only a supervisor opens, holds, releases or removes a slot" {
  rule = "only a supervisor opens, holds, releases or removes a slot"
  expect needs_supervisor(rule, current => current.slots.put("new", slot_at(16)))
  expect needs_supervisor(rule, current => set_held(edit current, "free", true))
  expect needs_supervisor(rule, current => set_held(edit current, "held", false))
  expect needs_supervisor(rule, current => set_held(edit current, "emergency", false))
  expect needs_supervisor(rule, current => current.slots.remove("held"))
}

test "only a supervisor gives away an emergency slot" {
  rule = "only a supervisor gives away an emergency slot"
  expect needs_supervisor(rule, current => set_use(edit current, "held", :booked(1)))
  expect is_allowed(current => set_use(edit current, "emergency", :free))
}

test "only a supervisor renames a household that has an emergency slot" {
  rule = "only a supervisor renames a household that has an emergency slot"
  renamed = access.seal(Household { name: each("Bell", "AMES") })
  moved = access.seal(Household {
    name: "Ames",
    phone: "555-0199",
    address: "1 Elm St",
    is_vulnerable: true,
  })

  expect needs_supervisor(rule, current => current.households.put(3, renamed))
  expect is_allowed(current => current.households.put(3, moved))
  for number in [1, 2, 4] {
    expect is_allowed(current => current.households.put(number, renamed))
  }
}

test "a household's slot is never given to another, moved or removed" {
  rule = "a household's slot is never given to another, moved or removed"
  moved = Slot { ..slot_at(16), use: :booked(2) }
  expect is_allowed(current => set_use(edit current, "booked", :free))
  expect is_refused_to_all(rule, current => set_use(edit current, "booked", :booked(1)))
  expect is_refused_to_all(rule, current => current.slots.put("booked", moved))
  expect is_refused_to_all(rule, current => current.slots.remove("booked"))
}

test "booking one household never ends another's booking" {
  expect is_allowed(current => {
    set_use(edit current, "booked", :free)
    set_use(edit current, "free", :booked(2))
  })

  expect is_refused_to_all("booking one household never ends another's booking", current => {
    set_use(edit current, "booked", :free)
    set_use(edit current, "free", :booked(1))
  })
}

// Case `number` takes the slot `slot_id` from `helper`, who is booked in `fallback_id`.
fn trade(edit current: State, number: Int, helper: Int, slot_id: Str, fallback_id: Str) {
  set_use(edit current, slot_id, :booked(number))
  set_use(edit current, fallback_id, :booked(helper))
  current.trades.put(helper, MadeTrade { number, slot_id, fallback_id })
}

const whole_trades = "a trade books its two households in ordinary slots, and moves nobody else"

test "only a trade that's saved as one passes a slot straight to another household" {
  expect is_allowed(current => trade(edit current, 1, 2, "booked", "free"))
  expect is_refused_to_all(
    "a household's slot is never given to another, moved or removed",
    current => {
      set_use(edit current, "booked", :booked(1))
      set_use(edit current, "free", :booked(2))
    },
  )
}

test "a trade books both of its households" {
  made = MadeTrade { number: 1, slot_id: "booked", fallback_id: "free" }
  expect is_refused_to_all(whole_trades, current => current.trades.put(2, made))
  expect is_refused_to_all(whole_trades, current => trade(edit current, 2, 2, "booked", "booked"))

  unbooked = each("booked", "free")
  expect is_refused_to_all(whole_trades, current => {
    trade(edit current, 1, 2, "booked", "free")
    set_use(edit current, unbooked, :free)
  })
}

test "a trade gives nobody an emergency slot, though its household may give one up" {
  expect is_refused_to_all(whole_trades, current => trade(edit current, 1, 2, "booked", "held"))
  expect is_refused_to_all(whole_trades, current => trade(edit current, 1, 3, "emergency", "free"))
  expect is_allowed(current => {
    set_use(edit current, "emergency", :free)
    trade(edit current, 3, 2, "booked", "free")
  })
}

test "a trade moves nobody else, and changes no slot's time" {
  expect is_refused_to_all(whole_trades, current => trade(edit current, 1, 5, "booked", "free"))

  (id, slot) = each(
    ("emergency", Slot { ..slot_at(15), is_held: true }),
    ("emergency", Slot { ..slot_at(15), is_held: true, use: :booked(5) }),
    ("booked", Slot { ..slot_at(16), use: :booked(1) }),
    ("booked", Slot { ..slot_at(14), is_held: true, use: :booked(1) }),
  )
  expect is_refused_to_all(whole_trades, current => {
    trade(edit current, 1, 2, "booked", "free")
    current.slots.put(id, slot)
  })
}

test "a case helps in one trade at most" {
  expect is_refused_to_all("a case helps in one trade at most", current => current.trades.remove(4))
}

test "an interview that was attended or missed stays in the book as it is" {
  rule = "an interview that was attended or missed stays in the book as it is"
  (id, use) = (each("attended", "missed"), each(SlotUse.free, SlotUse.booked(1)))
  expect is_refused_to_all(rule, current => set_use(edit current, id, use))
  expect is_refused_to_all(rule, current => set_use(edit current, "attended", :missed(1)))
}

test "only a booked interview that has begun is attended or missed" {
  rule = "only a booked interview that has begun is attended or missed"
  expect is_allowed(current => set_use(edit current, "lapsed", :attended(4)))
  expect is_allowed(current => set_use(edit current, "lapsed", :missed(4)))
  expect is_refused_to_all(rule, current => set_use(edit current, "booked", :attended(2)))
  expect is_refused_to_all(rule, current => set_use(edit current, "booked", :missed(2)))
  expect is_refused_to_all(rule, current => set_use(edit current, "over", :attended(1)))
}

test "a slot that's over is never set free" {
  rule = "a slot that's over is never set free"
  expect is_refused_to_all(rule, current => set_use(edit current, "lapsed", :free))
}

test "nobody is booked into a slot that's over" {
  rule = "nobody is booked into a slot that's over"
  expect is_allowed(current => set_use(edit current, "free", :booked(1)))
  expect is_refused_to_all(rule, current => set_use(edit current, "over", :booked(1)))
}

test "no two slots at one desk overlap" {
  rule = "no two slots at one desk overlap"
  expect is_refused_to_all(rule, current => current.slots.put("new", slot_at(12)))

  runs_over = Slot { at: SlotTime { ..slot_at(7).at, minutes: 61 } }
  next_desk = Slot { at: SlotTime { ..slot_at(12).at, desk: 2 } }
  expect is_refused_to_all(rule, current => current.slots.put("new", runs_over))
  expect is_refused_to_all(rule, current => current.slots.put("free", slot_at(13)))
  expect broken_rule("sue", current => current.slots.put("new", next_desk)) is none
}

test "a closed case has no booking" {
  (rule, closed) = ("only an open case is booked", Case { ..open_case, outcome: :withdrew })
  expect is_allowed(current => current.cases.put(1, closed))
  expect is_refused_to_all(rule, current => current.cases.put(2, closed))
  expect is_refused_to_all(rule, current => set_use(edit current, "free", :booked(9)))
}
