// What the server saves, and the rules that it follows. Rows are held in memory, and each change is
// synced to a log on disk before the reply is sent.
import time { Date }
import server/members
import server/private_rows { Private }
import server/saved_state
import server/store
import ../share/forecast { DeliveryDays, ExtraBurn }
import ../share/fuel { Reading, TankSize }
import ../share/household { Household }
import ../share/outcomes { CallResult, HelperCallResult, Outcome }
import ../share/roles { Role }
import ../share/slot_time { SlotTime }
import ./access
import ./rules

// A form shows the message that follows each `where`.
pub type UserName = Text
  where not it.is_blank() and it.char_count() <= 100, "Enter a name of up to 100 characters."

// One household's request for help. It's open until it has an outcome. `tank_size` is the last one
// that a saved amount was worked out from.
pub data Case { reading: Reading, outcome: Outcome? = none, tank_size: TankSize? = none }

// `booked` is a change that gave the household a slot. Before there were trades, it was a `change`.
pub type EventKind = change | note | call(CallResult) | booked | helper_call(HelperCallResult)

// A `call` has the household's last useful date as it was then.
pub data Event {
  at: Moment,
  author_id: Text,
  kind: EventKind,
  text: Text,
  last_useful: Date? = none,
}

// The number is that of the case that the slot was given to.
pub type SlotUse = free | booked(Int) | attended(Int) | missed(Int)

// An emergency slot stays held while it's booked, so that canceling doesn't release it.
pub data Slot { at: SlotTime, is_held: Bool = false, use: SlotUse = :free }

pub fn Slot.given_to(self) -> Int? {
  match @use {
    :free => none
    :booked(number) | :attended(number) | :missed(number) => number
  }
}

// A day is indexed by its number, since a proof can't follow a range of dates.
pub data SlotIndexes { day: store.Index<Int>, booked_case: store.Index<Int> }

pub SlotIndexes is store.Indexes<Text, Slot> {
  fn add_keys(edit self, _id: Text, slot: Slot) {
    @day.add(slot.at.day.day_number())

    // Since this is unique, no change can give a case a second booking.
    if slot.use is :booked(number) { @booked_case.add_unique(number) }
  }
}

// Case `number` took the helper's slot, and the helper moved to the fallback.
pub data MadeTrade { number: Int, slot_id: Text, fallback_id: Text }

pub type State {
  // By user id. Show these to others, and not email addresses.
  pub names: store.Table<Text, UserName> = store.Table(),

  // The id of whoever last sent each invitation that hasn't been accepted, by the invitee's id.
  pub invited_by: store.Table<Text, Text> = store.Table(),
  pub delivery_days: DeliveryDays = 2,
  pub is_weekdays_only: Bool = false,  // whether the dealers skip Saturday and Sunday
  pub time_zone: Text = "America/New_York",
  pub weather: store.Table<Date, ExtraBurn> = store.Table(),  // only the cold days
  pub cases: store.Table<Int, Case> = store.Table(),  // by number, counting from 1
  pub slots: store.Table<Text, Slot, store.InMemory, SlotIndexes> = store.Table(),  // by id
  pub trades: store.Table<Int, MadeTrade> = store.Table(),  // by the helper's case number

  // These say who the households are, so they're private. Their keys start with a case's number.
  pub households: store.Table<Int, Private<Household>> = store.Table(),
  pub history: store.Table<(Int, Text), Private<Event>> = store.Table(),
}

pub State is store.Tables

pub fn State.count_overlapping(self, at: SlotTime) -> Int {
  @slots
    .all_with_key(it => it.day, Int(at.day.day_number()))
    .values()
    .count(slot => slot.at.overlaps(at))
}

pub const database = saved_state.Database<State>.new()

// Users sign in with an email address that they've shown is theirs. Their session is in a cookie.
pub const store_options: saved_state.Options = saved_state.Options {
  members: members.Options {
    token_transport: :cookie,
    names: :confirmed_emails,
    // This lets one supervisor remove another who has left.
    top_role: Role.supervisor.rank(),
  },
}

pub State is saved_state.Stored {
  keeps_members = true
  keeps_jobs = true
  staff_role = Role.supervisor.rank()  // The lowest rank for an export that takes `Staff`.

  // This runs after every change, whichever mutation, job or sign-up made it. If a rule is broken,
  // nothing is saved. Those with a `proved require` are also proved never to be broken.
  fn rules(before: State, after: State, edit tx: saved_state.Tx) {
    is_supervisor = tx.role >= Role.supervisor.rank()

    // A trade is let off the next two rules, since the rule for trades covers each slot that
    // changes.
    is_trade = after.trades.size() > before.trades.size()

    kept_given_once = tx.keeps_rule(
      "a household's slot is never given to another, moved or removed",
      is_trade or rules.no_slot_taken_away(before, after),
    )
    proved require kept_given_once

    kept_unbumped = tx.keeps_rule(
      "booking one household never ends another's booking",
      is_trade or rules.nobody_is_bumped(before, after),
    )
    proved require kept_unbumped

    kept_trades_whole = tx.keeps_rule(
      "a trade books its two households in ordinary slots, and moves nobody else",
      rules.trades_are_whole(before, after),
    )
    proved require kept_trades_whole

    kept_helping_once =
      tx.keeps_rule("a case helps in one trade at most", rules.trades_are_kept(before, after))
    proved require kept_helping_once

    kept_attendance = tx.keeps_rule(
      "an interview that was attended or missed stays in the book as it is",
      rules.attendance_is_kept(before, after),
    )
    proved require kept_attendance

    kept_begun = tx.keeps_rule(
      "only a booked interview that has begun is attended or missed",
      rules.attendance_follows_booking(before, after, tx.now),
    )
    proved require kept_begun

    kept_past_bookings = tx.keeps_rule(
      "a slot that's over is never set free",
      rules.no_past_slot_freed(before, after, tx.now),
    )
    proved require kept_past_bookings

    kept_schedule = tx.keeps_rule(
      "only a supervisor opens, holds, releases or removes a slot",
      is_supervisor or rules.same_schedule(before, after),
    )
    proved require kept_schedule

    kept_held = tx.keeps_rule(
      "only a supervisor gives away an emergency slot",
      is_supervisor or rules.no_held_slot_given(before, after),
    )
    proved require kept_held

    kept_held_name = tx.keeps_rule(
      "only a supervisor renames a household that has an emergency slot",
      is_supervisor
        or rules.no_held_slot_renamed(before, after, tx.now, private_rows.read_as(access.owner)),
    )
    proved require kept_held_name

    kept_settings = tx.keeps_rule(
      "only a supervisor changes the settings",
      is_supervisor or rules.same_settings(before, after),
    )
    proved require kept_settings

    kept_weather = tx.keeps_rule(
      "only a supervisor sets the weather",
      is_supervisor or rules.same_weather(before, after),
    )
    proved require kept_weather

    kept_past = tx.keeps_rule(
      "the weather of a day that has passed never changes",
      rules.same_past_weather(before, after, tx.now),
    )
    proved require kept_past

    kept_records = tx.keeps_rule(
      "a case is never deleted, and its history is never rewritten",
      rules.records_are_kept(before, after),
    )
    proved require kept_records

    kept_readings_listed = tx.keeps_rule(
      "a case that's given a reading is left open",
      rules.new_readings_are_open(before, after),
    )
    proved require kept_readings_listed

    kept_case_history = tx.keeps_rule(
      "a change to a case or its household adds to its history",
      rules.case_changes_are_recorded(before, after),
    )
    proved require kept_case_history

    kept_slot_history = tx.keeps_rule(
      "a change to a household's slot adds to its history",
      rules.slot_changes_are_recorded(before, after),
    )
    proved require kept_slot_history

    kept_in_time = tx.keeps_rule(
      "nobody is booked into a slot that's over",
      rules.no_past_slot_booked(before, after, tx.now),
    )
    proved require kept_in_time

    tx.guard_rule("no two slots at one desk overlap", rules.slots_are_apart(before, after))

    only_own_name = after.names.all_changes(before.names, (id, _, _) => id == tx.user_id)
    tx.guard_rule("only a supervisor can set someone else's name", only_own_name or is_supervisor)

    tx.guard_rule(
      "an open invitation's sender is an enabled supervisor",
      rules.senders_are_supervisors(after, tx.members),
    )
  }

  // This runs after every change too, and a new release tests it on the rows that it starts with.
  fn invariants(before: State, after: State, edit checks: saved_state.Checks) {
    kept_open =
      checks.keeps_rule("only an open case is booked", rules.only_open_cases_booked(before, after))
    proved require kept_open
  }
}
