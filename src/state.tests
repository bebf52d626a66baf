// These tests break each rule in `State.rules` on purpose. The mutations never do, so nothing else
// would notice if a rule were weakened or removed.
import time { Date }
import ./access
import ./helpers { o_clock }

const today = Date { year: 2027, month: 3, day: 1 }
const yesterday = Date { year: 2027, month: 2, day: 28 }
const open_case = Case { reading: Reading { left: 40, daily_use: 5, read_on: today } }

fn note(text: Str) -> Private<Event> {
  access.seal(Event { at: Moment.epoch(), author_id: "ann", kind: :note, text })
}

fn slot_at(hour: Int) -> Slot {
  Slot { at: SlotTime { day: today, start: o_clock(hour), minutes: 60, desk: 1 } }
}

// Case 1 is waiting, case 2 is booked, and case 3 is booked in an emergency slot.
fn sample_state() -> State {
  var sample = State {}
  for number in 1..=3 { sample.cases.insert(number, open_case) }
  sample.history.insert((1, "a"), note("Has a dog."))
  sample.slots.insert("over", slot_at(11))
  sample.slots.insert("free", slot_at(12))
  sample.slots.insert("held", Slot { ..slot_at(13), is_held: true })
  sample.slots.insert("booked", Slot { ..slot_at(14), use: :booked(2) })
  sample.slots.insert("emergency", Slot { ..slot_at(15), is_held: true, use: :booked(3) })
  sample
}

fn set_use(edit current: State, id: Str, use: SlotUse) {
  expect current.slots.update(id, slot => { slot.use = use })
}

fn set_held(edit current: State, id: Str, is_held: Bool) {
  expect current.slots.update(id, slot => { slot.is_held = is_held })
}

// Returns whether the rules let `user_id` make this edit to the sample, at noon.
fn is_allowed(user_id: Str, role: Int = 0, make_edit: fn(edit State)) -> Bool {
  before = sample_state()
  var after = copy before, tx = saved_state.fake_tx(user_id, today.start_of_day() + 17h, role)
  make_edit(edit after)
  saved_state.run_rules(before, after, edit tx)
  tx.broken_rule is none  // It's an Error, whose text() is the rule's message, or else its name.
}

test "only a supervisor can set someone else's name" {
  expect is_allowed("ann", current => current.names.put("ann", "Ann"))
  expect not is_allowed("bo", current => current.names.put("ann", "Ann"))
  expect is_allowed("bo", Role.supervisor.rank(), current => current.names.put("ann", "Ann"))
}

test "a case is never deleted" {
  expect is_allowed("ann", current => current.cases.put(4, open_case))
  expect not is_allowed("ann", current => current.cases.remove(1))
}

fn is_refused_to_all(make_edit: fn(edit State)) -> Bool {
  not is_allowed("sue", Role.supervisor.rank(), make_edit) and not is_allowed("ann", make_edit)
}

fn needs_supervisor(make_edit: fn(edit State)) -> Bool {
  is_allowed("sue", Role.supervisor.rank(), make_edit) and not is_allowed("ann", make_edit)
}

test "only a supervisor changes the settings" {
  expect needs_supervisor(current => { current.delivery_days = 5 })
}

test "only a supervisor sets the weather, and not for a day that has passed" {
  expect needs_supervisor(current => current.weather.put(today, 20))
  expect is_refused_to_all(current => current.weather.put(yesterday, 20))
}

test "a case's history is never rewritten" {
  expect is_allowed("ann", current => current.history.put((1, "b"), note("Has a cat.")))
  expect is_refused_to_all(current => current.history.put((1, "a"), note("Has a cat.")))
  expect is_refused_to_all(current => current.history.remove((1, "a")))
}

test "only a supervisor opens, holds, releases or removes a slot" {
  expect needs_supervisor(current => current.slots.put("new", slot_at(16)))
  expect needs_supervisor(current => set_held(edit current, "free", true))
  expect needs_supervisor(current => set_held(edit current, "held", false))
  expect needs_supervisor(current => set_held(edit current, "emergency", false))
  expect needs_supervisor(current => current.slots.remove("held"))
}

test "only a supervisor gives away an emergency slot" {
  expect needs_supervisor(current => set_use(edit current, "held", :booked(1)))
  expect is_allowed("ann", current => set_use(edit current, "emergency", :free))
}

test "a household's slot is never given to another, moved or removed" {
  expect is_allowed("ann", current => set_use(edit current, "booked", :free))
  expect is_refused_to_all(current => set_use(edit current, "booked", :booked(1)))
  expect is_refused_to_all(current => current.slots.put("booked", Slot {
    ..slot_at(16),
    use: :booked(2),
  }))

  expect is_refused_to_all(current => current.slots.remove("booked"))
}

test "nobody is booked into a slot that's over" {
  expect is_allowed("ann", current => set_use(edit current, "free", :booked(1)))
  expect is_refused_to_all(current => set_use(edit current, "over", :booked(1)))
}

test "no two slots at one desk overlap" {
  expect is_refused_to_all(current => current.slots.put("new", slot_at(12)))
}

test "a closed case has no booking" {
  closed = Case { ..open_case, outcome: :withdrew }
  expect is_allowed("ann", current => current.cases.put(1, closed))
  expect is_refused_to_all(current => current.cases.put(2, closed))
  expect is_refused_to_all(current => set_use(edit current, "free", :booked(9)))
}
