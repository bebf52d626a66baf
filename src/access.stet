// Who may see and do what. Queries and mutations get their rows from these functions, and don't
// test the user themselves. Everyone who has an account works on the same cases, and an export
// that takes `Staff` is for supervisors alone.
import calls
import time { Date }
import server/backend { Tx, User }
import server/private_rows { Private }
import ../share/household { Household }
import ../share/outcomes { Outcome }
import ../share/roles
import ./office
import ./state { Case, Event, Slot, State }

pub fn is_supervisor(user: User) -> Bool { roles.with_rank(user.role) is :supervisor }

// ## Private rows

pub const owner = "office"

pub fn seal<T>(take row: T) -> Private<T> { Private(owner, row) }

// Only the server's sign-in can make a User, so no query for visitors can call this.
pub fn unseal<T: Copy + Owned>(_user: User, stored: Private<T>) -> T {
  stored.read(private_rows.read_as(owner)) else panic("every private row is the office's")
}

// ## Cases

pub fn case(db: State, _user: User, number: Int) -> Case {
  db.cases.get(number) else fail calls.not_found("There's no case with that number.")
}

pub fn open_case(db: State, user: User, number: Int) -> Case {
  found = case(db, user, number)
  if found.outcome is not none { fail calls.invalid("This case has been closed.") }
  found
}

// The open cases with their numbers, in the order that they were opened.
pub fn open_cases(db: State, _user: User) -> List<(Int, Case)> {
  db.cases.all().to_list().filter(((_, found)) => found.outcome is none)
}

pub fn closed_cases(db: State, _user: User) -> List<(Int, Outcome)> {
  db.cases.all()
    .to_list()
    .filter_map(((number, found)) => found.outcome.map(outcome => (number, outcome)))
}

pub fn household_of(db: State, user: User, number: Int) -> Household {
  unseal(user, db.households.get(number) else panic("every case has a household"))
}

// The newest event comes first.
pub fn history_of(db: State, user: User, number: Int) -> List<Event> {
  db.history.all().under(number).reversed().map(row => unseal(user, row.value()))
}

// Whatever is done to a case adds to its history, so this goes up each time.
pub fn revision_of(db: State, _user: User, number: Int) -> Int { db.history.count_under(number) }

// ## Slots

pub fn slot(db: State, _user: User, id: Str) -> Slot {
  db.slots.get(id) else fail calls.not_found("That slot has been removed.")
}

pub fn booked_slot(db: State, _user: User, number: Int) -> (Text, Slot)? {
  db.slots.find(it => it.booked_case, number)
}

// The slots with their ids, soonest first.
pub fn slots_from(
  db: State,
  _user: User,
  first_day: Date,
  before: Date? = none,
) -> List<(Text, Slot)> {
  claim every (id, found) in result { db.slots.row(id) == found }
  claim result.all_distinct(entry => entry.0)
  claim every id: Text {
    if db.slots.row(id) is some(saved) and saved.at.day >= first_day and before is none {
      result.has((id, saved))
    }
  }

  (start, end) = (Int(first_day.day_number()), before.map(day => Int(day.day_number())))

  // A proof knows that a Map has no id twice, which it can't tell of a walk by an index.
  found = db.slots.all_by(it => it.day).from(start).before(end).to_map()
  found
    .map((id, slot) => (id, slot))
    .sorted_by(((_, slot)) => (slot.at.day, slot.at.start, slot.at.desk))
}

pub fn check_may_give(tx: Tx, wanted: Slot) {
  if wanted.is_held and roles.with_rank(tx.role) is not :supervisor {
    fail calls.forbidden("That slot is held for emergencies. Ask the supervisor to release it.")
  }
}

// A new name would pass the household's emergency slot to someone else.
pub fn check_may_rename(db: State, user: User, tx: Tx, number: Int) {
  (_, booked) = booked_slot(db, user, number) else return
  if booked.is_held
      and not booked.at.is_over(office.clock(db, tx.now))
      and roles.with_rank(tx.role) is not :supervisor {
    fail calls.forbidden(
      "This household has an emergency slot. Ask the supervisor to change its name."
    )
  }
}
