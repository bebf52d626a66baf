// These tests break each rule in `State.rules` on purpose. The mutations never do, so nothing else
// would notice if a rule were weakened or removed.
import time { Date }
import ./access

const today = Date { year: 2027, month: 3, day: 1 }
const yesterday = Date { year: 2027, month: 2, day: 28 }
const open_case = Case { reading: Reading { left: 40, daily_use: 5, read_on: today } }

fn note(text: Str) -> Private<Event> {
  access.seal(Event { at: Moment.epoch(), author_id: "ann", kind: :note, text })
}

// Returns whether the rules let `user_id` make this edit at noon, in an office that has one case.
fn is_allowed(user_id: Str, role: Int = 0, make_edit: fn(edit State)) -> Bool {
  var before = State {}
  before.cases.insert(1, open_case)
  before.history.insert((1, "a"), note("Has a dog."))
  var after = copy before, tx = saved_state.fake_tx(user_id, today.start_of_day() + 17h, role)
  make_edit(edit after)
  saved_state.run_rules(before, after, edit tx)
  tx.broken_rule is none  // It's an Error, whose text() is the rule's message, or else its name.
}

test "only a supervisor can set someone else's name" {
  expect is_allowed("ann", current => current.names.put("ann", "Ann"))
  expect not is_allowed("bo", current => current.names.put("ann", "Ann"))
  expect is_allowed("bo", Role.supervisor.rank(), current => current.names.put("ann", "Ann"))
}

test "a case is never deleted" {
  expect is_allowed("ann", current => current.cases.put(2, open_case))
  expect not is_allowed("ann", current => current.cases.remove(1))
}

fn is_refused_to_all(make_edit: fn(edit State)) -> Bool {
  not is_allowed("sue", Role.supervisor.rank(), make_edit) and not is_allowed("ann", make_edit)
}

fn needs_supervisor(make_edit: fn(edit State)) -> Bool {
  is_allowed("sue", Role.supervisor.rank(), make_edit) and not is_allowed("ann", make_edit)
}

test "only a supervisor changes the settings" {
  expect needs_supervisor(current => { current.delivery_days = 5 })
}

test "only a supervisor sets the weather, and not for a day that has passed" {
  expect needs_supervisor(current => current.weather.put(today, 20))
  expect is_refused_to_all(current => current.weather.put(yesterday, 20))
}

test "a case's history is never rewritten" {
  expect is_allowed("ann", current => current.history.put((1, "b"), note("Has a cat.")))
  expect is_refused_to_all(current => current.history.put((1, "a"), note("Has a cat.")))
  expect is_refused_to_all(current => current.history.remove((1, "a")))
}
