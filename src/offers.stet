// What to offer each household that needs a slot.
import time { Date }
import zone { LocalTime }
import server/backend { User }
import ./matching { Need }
import ./slots { ShownSlot }
import ./state { State }
import ./summary { Summary }
import ./trade_offers { Trade }
import ./trade_rules

// `emergency` and `trade` are only there if `open` is too late or missing, and they bring fuel
// sooner.
pub data Offer { open: ShownSlot? = none, emergency: ShownSlot? = none, trade: Trade? = none }

// A household needs this long to get to the office.
pub const minutes_of_notice = 30

// Returns an offer for each case in `queue`, by its number. The most urgent comes first there, and
// the helpers for trades are found among `booked`.
pub fn plan(
  db: State,
  user: User,
  queue: [Summary],
  booked: [Summary],
  free: [ShownSlot],
  clock: LocalTime,
) -> Map<Int, Offer> {
  proved require queue.all_distinct(case => case.number)
  proved require every case in queue {
    case.is_true_to(db) and is_unbooked_or_late(case, clock.date)
  }

  proved require every case in booked { case.is_true_to(db) }
  claim every _, offer in result { offer.is_drawn_from(free, clock) }
  claim if free.all_distinct(slot => slot.id) { are_apart(result) }
  claim are_useful(result, queue, clock.date)
  claim are_fair(result, queue, free, clock)
  claim trade_rules.is_sound_plan(result, db, clock)

  open = ordinary_slots(queue, free, clock)
  emergency = emergency_slots(queue, open, free, clock)
  trades = trade_offers.plan(db, user, queue, open, booked, clock)
  by_number(queue, List.filled_by(queue.size, i => Offer {
    open: open[i],
    emergency: emergency[i],
    trade: trades[i],
  }))
}

fn by_number(queue: [Summary], offers: [Offer]) -> Map<Int, Offer> {
  proved require offers.size == queue.size and queue.all_distinct(case => case.number)
  claim every i, case in queue { result.get(case.number) == offers[i] }
  claim every number, offer in result {
    any i in 0..queue.size { queue[i].number == number and offers[i] == offer }
  }

  var found = Map<Int, Offer>()
  for i, case in queue { found[case.number] = offers[i] }
  found
}

// ## Suggestions
// Each of these returns a slot or none for each case in `queue`, in the same order.

fn ordinary_slots(queue: [Summary], free: [ShownSlot], clock: LocalTime) -> List<ShownSlot?> {
  proved require every case in queue { is_unbooked_or_late(case, clock.date) }
  claim result.size == queue.size and are_drawn_from(result, free, clock, is_held: false)
  claim every i, case in queue {
    is_sooner_for(case, result[i], than: coming_interview(case, clock.date))
  }

  claim every i, case in queue {
    is_in_time(result[i], case.outlook.last_useful) or every slot in free {
      if would_do(slot, case, clock) {
        any j in 0..i { result[j] == slot }
      }
    }
  }

  needs = queue.map(case => some(need_to_beat(case, case.standing_booking(clock.date))))
  share_out(needs, free, clock, is_held: false)
}

// `open` has the ordinary suggestions.
fn emergency_slots(
  queue: [Summary],
  open: [ShownSlot?],
  free: [ShownSlot],
  clock: LocalTime,
) -> List<ShownSlot?> {
  proved require open.size == queue.size
  claim result.size == queue.size and are_drawn_from(result, free, clock, is_held: true)
  claim every i, case in queue {
    is_sooner_for(case, result[i], than: open[i] else coming_interview(case, clock.date))
  }

  needs = List.filled_by(queue.size, i => emergency_need(queue[i], open[i], clock.date))
  share_out(needs, free, clock, is_held: true)
}

// Returns none if the open slot is in time, or if the household can wait for more to be opened.
fn emergency_need(case: Summary, open: ShownSlot?, today: Date) -> Need? {
  if open is some(slot) and slot.at.day <= case.outlook.last_useful { return none }
  need = need_to_beat(case, open else case.standing_booking(today))
  if need.can_wait(today) { none } else { need }
}

// `rival` is the best slot that the household has without this one.
fn need_to_beat(case: Summary, rival: ShownSlot?) -> Need {
  Need {
    last_useful: case.outlook.last_useful,
    before: rival.map(slot => case.outlook.delivery.first_day_no_sooner(than: slot.at.day)),
  }
}

// Shares out either the held slots or the others, of those that a household could get to.
fn share_out(
  needs: [Need?],
  free: [ShownSlot],
  clock: LocalTime,
  is_held: Bool,
) -> List<ShownSlot?> {
  claim result.size == needs.size and are_drawn_from(result, free, clock, is_held)
  claim every i, need in needs {
    result[i] is not some(slot)
      or (need is not none and (need?.before is not some(limit) or slot.at.day < limit))
  }

  claim every i in 0..needs.size {
    needs[i] is not some(need) or is_in_time(result[i], need.last_useful) or every slot in free {
      if can_be_suggested(slot, clock, is_held) and matching.would_do(slot.at.day, need) {
        any j in 0..i { result[j] == slot }
      }
    }
  }

  usable = free.filter(
    slot => slot.is_held == is_held and slot.at.minutes_away(clock) >= minutes_of_notice
  )
  choices = matching.assign(needs, usable.map(slot => slot.at.day), clock.date)
  choices.map(choice => choice.map(position => copy usable[position]))
}

// ## Proofs

// The ordinary suggestion isn't held, the emergency one is, and each is at least 30 minutes ahead.
pub spec fn Offer.is_drawn_from(self, free: [ShownSlot], clock: LocalTime) -> Bool {
  (@open is not some(open)
      or (free.has(open) and not open.is_held and open.at.minutes_away(clock) >= 30))
    and (@emergency is not some(held)
      or (free.has(held) and held.is_held and held.at.minutes_away(clock) >= 30))
}

// Each slot on offer brings fuel on an earlier day than the interview that the household has. So
// does an emergency slot than the ordinary suggestion, and a helper's slot than the fallback.
pub spec fn Offer.brings_fuel_forward(self, case: Summary, today: Date) -> Bool {
  kept = coming_interview(case, today)
  is_sooner_for(case, @open, than: kept)
    and is_sooner_for(case, @emergency, than: kept)
    and is_sooner_for(case, @emergency, than: @open)
    and is_sooner_for(case, @trade?.helper.slot, than: kept)
    and is_sooner_for(case, @trade?.helper.slot, than: @trade?.fallback)
}

pub spec fn coming_interview(case: Summary, today: Date) -> ShownSlot? {
  if case.booking is some(slot) and slot.at.day >= today { slot } else { none }
}

pub spec fn is_sooner_for(case: Summary, offered: ShownSlot?, than: ShownSlot?) -> Bool {
  offered is not some(early)
    or than is not some(late)
    or case.outlook.delivery.is_sooner(early.at.day, than: late.at.day)
}

pub spec fn Offer.is_apart_from(self, other: Offer) -> Bool {
  (@open is none or @open?.id != other.open?.id)
    and (@emergency is none or @emergency?.id != other.emergency?.id)
}

pub spec fn are_apart(planned: Map<Int, Offer>) -> Bool {
  every number, offer in planned {
    every other_number, other in planned { number == other_number or offer.is_apart_from(other) }
  }
}

pub spec fn is_in_time(choice: ShownSlot?, last_useful: Date) -> Bool {
  choice is some(slot) and slot.at.day <= last_useful
}

// It's an ordinary slot that's in time, and is sooner than any interview that they still have.
pub spec fn would_do(slot: ShownSlot, case: Summary, clock: LocalTime) -> Bool {
  not slot.is_held
    and slot.at.minutes_away(clock) >= 30
    and slot.at.day <= case.outlook.last_useful
    and (case.booking is not some(booked)
      or booked.at.day < clock.date
      or slot.at.day < booked.at.day)
}

// ## What the functions above tell each other and the board

// Any slot that's in time would bring its fuel sooner than the interview that it has.
pub spec fn is_unbooked_or_late(case: Summary, today: Date) -> Bool {
  coming_interview(case, today) is not some(slot)
    or case.outlook.delivery.is_sooner(case.outlook.last_useful, than: slot.at.day)
}

// Each offer is for a case in `queue`, and brings its fuel forward.
pub spec fn are_useful(planned: Map<Int, Offer>, queue: [Summary], today: Date) -> Bool {
  opaque

  every number, offer in planned {
    any case in queue {
      case.number == number and offer.brings_fuel_forward(case, today)
    }
  }
}

// Nobody is left too late while an ordinary slot that would do is spare, or goes to someone who is
// behind them in `queue`.
pub spec fn are_fair(
  planned: Map<Int, Offer>,
  queue: [Summary],
  free: [ShownSlot],
  clock: LocalTime,
) -> Bool {
  opaque

  every i, case in queue {
    is_in_time(planned.get(case.number)?.open, case.outlook.last_useful) or every slot in free {
      if would_do(slot, case, clock) {
        any j in 0..i { planned.get(queue[j].number)?.open == slot }
      }
    }
  }
}

spec fn can_be_suggested(slot: ShownSlot, clock: LocalTime, is_held: Bool) -> Bool {
  slot.is_held == is_held and slot.at.minutes_away(clock) >= 30
}

// Each choice is one of `free`, and no two are the same.
spec fn are_drawn_from(
  choices: [ShownSlot?],
  free: [ShownSlot],
  clock: LocalTime,
  is_held: Bool,
) -> Bool {
  (every choice in choices {
    choice is not some(slot) or (free.has(slot) and can_be_suggested(slot, clock, is_held))
  }) and if free.all_distinct(slot => slot.id) { has_no_repeats(choices) }
}

spec fn has_no_repeats(choices: [ShownSlot?]) -> Bool {
  every i in 0..choices.size {
    every j in 0..choices.size {
      i == j or choices[i] is none or choices[i]?.id != choices[j]?.id
    }
  }
}
