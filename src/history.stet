// Each case's record of who did what.
import zone { LocalTime }
import server/backend { Tx, User }
import ../share/household { Note }
import ../share/outcomes { CallResult }
import ./access
import ./account
import ./office
import ./state { Event, EventKind, State }

pub data Entry { at: LocalTime, author: Text, text: Text, is_note: Bool }

pub fn record(edit db: State, edit tx: Tx, number: Int, text: Str, kind: EventKind = :change) {
  event = Event { at: tx.now, author_id: tx.user_id, kind, text }
  db.history.insert((number, tx.new_id()), access.seal(event))
}

fn Entry.new(db: State, event: Event) -> Entry {
  Entry {
    at: office.clock(db, event.at),
    author: account.name_of(db, event.author_id),
    text: event.text,
    is_note: event.kind is :note,
  }
}

export query of_case(user: User, db: State, number: Int) -> List<Entry> {
  access.history_of(db, user, number).map(event => Entry(db, event))
}

export mutation add_note(user: User, edit db: State, edit tx: Tx, number: Int, note: Note) {
  _ = access.case(db, user, number)
  record(edit db, edit tx, number, note, kind: :note)
}

// ## Phone calls

pub data Call { at: Moment, author: Text, outcome: CallResult }

export mutation add_call(
  user: User,
  edit db: State,
  edit tx: Tx,
  number: Int,
  outcome: CallResult,
) {
  _ = access.case(db, user, number)
  record(edit db, edit tx, number, "Phoned. {outcome.label}.", kind: :call(outcome))
}

// A call stops counting once the case changes, since there's then something new to ask.
pub fn last_call(db: State, user: User, number: Int) -> Call? {
  event = try access.history_of(db, user, number).first_where(it => it.kind is not :note)
  :call(outcome) = event.kind else return none
  Call { at: event.at, author: account.name_of(db, event.author_id), outcome }
}
