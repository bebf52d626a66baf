// What the server saves, and the rules that it follows. Rows are held in memory, and each change is
// synced to a log on disk before the reply is sent.
import time { Date }
import server/members
import server/private_rows { Private }
import server/saved_state
import server/store
import ../share/outcomes { CallResult, Outcome }
import ../share/slot_time { SlotTime }
import ../share/household { Household }
import ./office
import ../share/forecast { DeliveryDays, ExtraBurn }
import ../share/fuel { Reading }
import ../share/roles { Role }

// A form shows the message that follows each `where`.
pub type UserName = Text
  where not it.is_blank() and it.char_count() <= 100, "Enter a name of up to 100 characters."

// One household's request for help. It's open until it has an outcome.
pub data Case { reading: Reading, outcome: Outcome? = none }

pub type EventKind = change | note | call(CallResult)
pub data Event { at: Moment, author_id: Text, kind: EventKind, text: Text }

// Each case but `free` has the number of the case that the slot was given to.
pub type SlotUse = free | booked(Int) | attended(Int) | missed(Int)

// An emergency slot stays held while it's booked, so that canceling doesn't release it.
pub data Slot { at: SlotTime, is_held: Bool = false, use: SlotUse = :free }

pub fn Slot.given_to(self) -> Int? {
  match @use {
    :free => none
    :booked(number) | :attended(number) | :missed(number) => number
  }
}

pub data SlotIndexes { day: store.Index<Date>, booked_case: store.Index<Int> }

pub SlotIndexes is store.Indexes<Text, Slot> {
  fn add_keys(edit self, _id: Text, slot: Slot) {
    @day.add(slot.at.day)

    // Since this is unique, no change can give a case a second booking.
    if slot.use is :booked(number) { @booked_case.add_unique(number) }
  }
}

pub type State {
  // By user id. Show these to others, and not email addresses.
  pub names: store.Table<Text, UserName> = store.Table(),
  pub delivery_days: DeliveryDays = 2,
  pub time_zone: Text = "America/New_York",
  pub weather: store.Table<Date, ExtraBurn> = store.Table(),  // only the cold days
  pub cases: store.Table<Int, Case> = store.Table(),  // by number, counting from 1
  pub slots: store.Table<Text, Slot, store.InMemory, SlotIndexes> = store.Table(),  // by id

  // These say who the households are, so they're private. Their keys start with a case's number.
  pub households: store.Table<Int, Private<Household>> = store.Table(),
  pub history: store.Table<(Int, Text), Private<Event>> = store.Table(),
}

pub State is store.Tables

fn State.is_open(self, number: Int) -> Bool {
  @cases.get(number) is some(case) and case.outcome is none
}

pub fn State.count_overlapping(self, at: SlotTime) -> Int {
  @slots.all_with_key(it => it.day, at.day).values().count(slot => slot.at.overlaps(at))
}

pub const database = saved_state.Database<State>.new()

// Users sign in with an email address that they've shown is theirs. Their session is in a cookie.
pub const store_options: saved_state.Options = saved_state.Options {
  members: members.Options {
    token_transport: :cookie,
    names: :confirmed_emails,
    // This lets one supervisor remove another who has left.
    top_role: Role.supervisor.rank(),
  },
}

pub State is saved_state.Stored {
  keeps_members = true
  keeps_jobs = true
  staff_role = Role.supervisor.rank()  // The lowest rank for an export that takes `Staff`.

  // This runs after every change, whichever mutation, job or sign-up made it. If a rule is broken,
  // nothing is saved.
  fn rules(before: State, after: State, edit tx: saved_state.Tx) {
    // A new table won't compile until it's listed here. Give it a rule, or write `name: _`.
    State { names, delivery_days, time_zone, weather, cases, slots, households: _, history } = after
    clock = office.clock(before, tx.now)
    is_supervisor = tx.role >= Role.supervisor.rank()

    only_own_name = names.all_changes(before.names, (member_id, _, _) => member_id == tx.user_id)
    tx.guard_rule("only a supervisor can set someone else's name", only_own_name or is_supervisor)

    same_settings = delivery_days == before.delivery_days and time_zone == before.time_zone
    tx.guard_rule("only a supervisor changes the settings", is_supervisor or same_settings)

    same_weather = weather.all_changes(before.weather, (_, _, _) => false)
    tx.guard_rule("only a supervisor sets the weather", is_supervisor or same_weather)

    past_is_fixed = weather.all_changes(before.weather, (day, _, _) => day >= clock.date)
    tx.guard_rule("the weather of a day that has passed never changes", past_is_fixed)

    same_schedule = slots.all_changes(before.slots, (_, was, slot) => {
      was?.at == slot?.at and was?.is_held == slot?.is_held
    })

    tx.guard_rule(
      "only a supervisor opens, holds, releases or removes a slot",
      is_supervisor or same_schedule,
    )

    no_held_slot_given = slots.all_changes(before.slots, (_, was, slot) => {
      was?.is_held != true or slot?.given_to() is none or slot?.given_to() == was?.given_to()
    })

    tx.guard_rule(
      "only a supervisor gives away an emergency slot",
      is_supervisor or no_held_slot_given,
    )

    given_once = slots.all_changes(before.slots, (_, was, slot) => {
      number = was?.given_to() else return true
      slot?.at == was?.at and (slot?.given_to() is none or slot?.given_to() == number)
    })

    tx.guard_rule("a household's slot is never given to another, moved or removed", given_once)

    not_over = slots.all_new_values(
      before.slots,
      slot => (slot.use, slot.at),
      ((use, at)) => { use is not :booked(_) or not at.is_over(clock) },
    )
    tx.guard_rule("nobody is booked into a slot that's over", not_over)

    are_apart =
      slots.all_new_values(before.slots, slot => slot.at, at => after.count_overlapping(at) == 1)
    tx.guard_rule("no two slots at one desk overlap", are_apart)

    cases_stay = cases.all_changes(before.cases, (_, _, case) => case is not none)
    tx.guard_rule("a case is never deleted", cases_stay)

    history_is_fixed = history.all_old_rows(before.history, _ => false)
    tx.guard_rule("a case's history is never rewritten", history_is_fixed)
  }

  // These run after every change too, and a new release tests them on the rows that it starts with.
  fn invariants(before: State, after: State, edit checks: saved_state.Checks) {
    State { cases, slots, .. } = after

    bookings_are_open = slots.all_new_values(
      before.slots,
      slot => slot.use,
      use => {
        if use is :booked(number) { after.is_open(number) } else { true }
      },
    )
    checks.guard_rule("only an open case is booked", bookings_are_open)

    closed_are_unbooked = cases.all_changes(before.cases, (number, _, _) => {
      after.is_open(number) or slots.find(it => it.booked_case, number) is none
    })

    checks.guard_rule("a closed case has no booking", closed_are_unbooked)
  }
}
