// Each case's record of who did what.
import calls { Seen }
import time { Date }
import zone { LocalTime }
import server/backend { Tx, User }
import ../share/household { Note }
import ../share/outcomes { CallResult }
import ./access
import ./account
import ./office { Conditions }
import ./slots { ShownSlot }
import ./state { Event, EventKind, State }
import ./summary { Summary }

pub data Entry { at: LocalTime, author: Text, text: Text, is_note: Bool }

pub fn record(
  edit db: State,
  edit tx: Tx,
  number: Int,
  text: Str,
  kind: EventKind = :change,
  last_useful: Date? = none,
) {
  event = Event { at: tx.now, author_id: tx.user_id, kind, text, last_useful }
  db.history.insert((number, tx.new_id()), access.seal(event))
}

fn Entry.new(db: State, event: Event) -> Entry {
  Entry {
    at: office.clock(db, event.at),
    author: account.name_of(db, event.author_id),
    text: event.text,
    is_note: event.kind is :note,
  }
}

export query of_case(user: User, db: State, number: Int) -> List<Entry> {
  access.history_of(db, user, number).map(event => Entry(db, event))
}

export mutation add_note(user: User, edit db: State, edit tx: Tx, number: Int, note: Note) {
  _ = access.case(db, user, number)
  record(edit db, edit tx, number, note, kind: :note)
}

// ## Phone calls

pub data Call { at: Moment, author: Text, outcome: CallResult, last_useful: Date? }

// What a worker tells a household when asking it to come sooner.
pub data Situation { booking: ShownSlot?, last_useful: Date }

export mutation add_call(
  user: User,
  edit db: State,
  edit tx: Tx,
  number: Int,
  seen: Seen<Situation>,
  outcome: CallResult,
) {
  reading = access.case(db, user, number).reading
  last_useful = Conditions(db, tx.now).outlook(reading).last_useful
  seen.check_unchanged(
    Situation { booking: slots.booking_of(db, user, number), last_useful },
    message: "This household's dates or interview have just changed. Check them, and try again.",
  )
  record(edit db, edit tx, number, "Phoned. {outcome.label}.", :call(outcome), last_useful)
}

// A call stops counting once the case changes, since there's then something new to ask. So does
// "Can't come sooner" while the last useful date is earlier than it was when they said that.
pub fn last_call(db: State, user: User, case: Summary) -> Call? {
  event = try access.history_of(db, user, case.number).first_where(it => it.kind is not :note)
  :call(outcome) = event.kind else return none
  if outcome is :declined and case.outlook.last_useful < (try event.last_useful) { return none }

  author = account.name_of(db, event.author_id)
  Call { at: event.at, author, outcome, last_useful: event.last_useful }
}

// "Can't come later" stands until the household's booking changes. `events` has the newest first.
pub fn has_declined_to_move(events: [Event]) -> Bool {
  events.first_where(it => it.kind is :booked | :helper_call(:declined))?.kind
    == :helper_call(:declined)
}

// It doesn't matter what the call was about.
pub fn has_unanswered_call(db: State, events: [Event], day: Date) -> Bool {
  events.any(event => {
    event.kind is :call(:no_answer | :left_message) | :helper_call(:no_answer | :left_message)
      and office.clock(db, event.at).date == day
  })
}
