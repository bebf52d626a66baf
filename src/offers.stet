// The slots to suggest to each household.
import time { Date }
import zone { LocalTime }
import ./delivery_time { Delivery }
import ./matching { Need }
import ./slots { ShownSlot }
import ./summary { Summary }
import ./trade_offers { Trade }

// `emergency` is only there if `open` is too late, and a held slot brings fuel sooner. `trade`
// is planned afterward, in trade_offers.stet.
pub data Offer { open: ShownSlot? = none, emergency: ShownSlot? = none, trade: Trade? = none }

// A household needs this long to get to the office.
pub const minutes_of_notice = 30

// Returns an offer for each case, by its number. The most urgent case comes first.
pub fn plan(cases: [Summary], free: [ShownSlot], clock: LocalTime) -> Map<Int, Offer> {
  proved require every case in cases { is_unbooked_or_late(case, clock.date) }
  claim every number, _ in result {
    any case in cases { case.number == number }
  }

  claim every _, offer in result { offer.is_drawn_from(free, clock) }
  claim if free.all_distinct(slot => slot.id) { are_apart(result) }

  claim if cases.all_distinct(case => case.number) {
    every case in cases {
      (result.get(case.number) else Offer {}).brings_fuel_forward(case, clock.date)
    }
  }

  // Nobody is left too late while an ordinary slot that would do is spare, or goes to someone less
  // urgent.
  claim if cases.all_distinct(case => case.number) {
    every i, case in cases {
      is_in_time(result.get(case.number)?.open, case.outlook.last_useful) or every slot in free {
        if would_do(slot, case, clock) {
          any j in 0..i { result.get(cases[j].number)?.open == slot }
        }
      }
    }
  }

  reachable = free.filter(slot => slot.at.minutes_away(clock) >= minutes_of_notice)
  spec are_distinct = free.all_distinct(slot => slot.id)
  prove if are_distinct {
    reachable.filter(slot => slot.is_held).all_distinct(slot => slot.id)
  }

  needs = cases.map(case => Need {
    last_useful: case.outlook.last_useful,
    before: case.standing_booking(clock.date)
      .map(slot => case.outlook.delivery.first_day_no_sooner(slot.at.day)),
  })

  open = share_out(needs, reachable.filter(slot => not slot.is_held), clock)

  prove if are_distinct { has_no_repeats(open) }
  prove every i, case in cases {
    is_in_time(open[i], case.outlook.last_useful) or every slot in free {
      if would_do(slot, case, clock) {
        any j in 0..i { open[j] == slot }
      }
    }
  }

  prove every i, case in cases {
    is_sooner_for(case, open[i], coming_interview(case, clock.date))
  }

  var offers = Map<Int, Offer>(), unmet = Map<Int, Need>()
  for i, case in cases {
    invariant every number, offer in offers {
      offer.emergency is none
        and any j in 0..i { cases[j].number == number and offer.open == open[j] }
    }

    invariant if cases.all_distinct(it => it.number) {
      every j in 0..i { offers.get(cases[j].number)?.open == open[j] }
    }

    invariant every number, _ in unmet { offers.has(number) }

    offers[case.number] = Offer { open: open[i] }
    if emergency_need(needs[i], open[i], case.outlook.delivery, clock.date) is some(need) {
      unmet[case.number] = need
    }
  }

  held = share_out(unmet.values(), reachable.filter(slot => slot.is_held), clock)
  prove if are_distinct { has_no_repeats(held) }
  prove every i, number in unmet.keys() {
    any j in 0..cases.size {
      cases[j].number == number
        and is_sooner_for(cases[j], held[i], open[j])
        and is_sooner_for(cases[j], held[i], coming_interview(cases[j], clock.date))
    }
  }

  for i, number in unmet.keys() {
    invariant every waiting, _ in unmet { offers.has(waiting) }
    invariant every given_to, offer in offers {
      any j in 0..cases.size { cases[j].number == given_to and offer.open == open[j] }
    }

    invariant every given_to, offer in offers {
      offer.emergency is none
        or any j in 0..i { unmet.keys()[j] == given_to and offer.emergency == held[j] }
    }

    invariant if cases.all_distinct(it => it.number) {
      every j, case in cases { offers.get(case.number)?.open == open[j] }
    }

    offers.get_or_insert(number, Offer {}).emergency = held[i]
  }

  offers
}

// Returns none if the open slot is in time, or if the household can wait for more to be opened.
fn emergency_need(need: Need, open: ShownSlot?, delivery: Delivery, today: Date) -> Need? {
  if need.can_wait(today) { return none }
  day = open?.at.day else return need
  if day <= need.last_useful {
    none
  } else {
    Need { ..need, before: delivery.first_day_no_sooner(day) }
  }
}

fn share_out(needs: [Need], free: [ShownSlot], clock: LocalTime) -> List<ShownSlot?> {
  claim result.size == needs.size
  claim every choice in result { choice is not some(slot) or free.has(slot) }
  claim if free.all_distinct(slot => slot.id) { has_no_repeats(result) }
  claim every i, need in needs {
    result[i] is not some(slot) or need.before is not some(limit) or slot.at.day < limit
  }

  claim every i, need in needs {
    is_in_time(result[i], need.last_useful) or every slot in free {
      if matching.would_do(slot.at.day, need) {
        any j in 0..i { result[j] == slot }
      }
    }
  }

  choices = matching.assign(needs, free.map(slot => slot.at.day), clock.date)
  choices.map(choice => choice.map(position => copy free[position]))
}

// ## Proofs

// The ordinary suggestion isn't held, the emergency one is, and each is at least 30 minutes ahead.
pub spec fn Offer.is_drawn_from(self, free: [ShownSlot], clock: LocalTime) -> Bool {
  (@open is not some(open)
      or (free.has(open) and not open.is_held and open.at.minutes_away(clock) >= 30))
    and (@emergency is not some(held)
      or (free.has(held) and held.is_held and held.at.minutes_away(clock) >= 30))
}

// Each slot on offer brings fuel on an earlier day than the interview that the household has. So
// does an emergency slot than the ordinary suggestion, and a helper's slot than the fallback.
pub spec fn Offer.brings_fuel_forward(self, case: Summary, today: Date) -> Bool {
  kept = coming_interview(case, today)
  is_sooner_for(case, @open, than: kept)
    and is_sooner_for(case, @emergency, than: kept)
    and is_sooner_for(case, @emergency, than: @open)
    and is_sooner_for(case, @trade?.helper.slot, than: kept)
    and is_sooner_for(case, @trade?.helper.slot, than: @trade?.fallback)
}

pub spec fn coming_interview(case: Summary, today: Date) -> ShownSlot? {
  if case.booking is some(slot) and slot.at.day >= today { slot } else { none }
}

pub spec fn is_sooner_for(case: Summary, offered: ShownSlot?, than: ShownSlot?) -> Bool {
  offered is not some(early)
    or than is not some(late)
    or case.outlook.delivery.is_sooner(early.at.day, than: late.at.day)
}

pub spec fn Offer.is_apart_from(self, other: Offer) -> Bool {
  (@open is none or @open?.id != other.open?.id)
    and (@emergency is none or @emergency?.id != other.emergency?.id)
}

pub spec fn are_apart(planned: Map<Int, Offer>) -> Bool {
  every number, offer in planned {
    every other_number, other in planned { number == other_number or offer.is_apart_from(other) }
  }
}

spec fn has_no_repeats(choices: [ShownSlot?]) -> Bool {
  every i in 0..choices.size {
    every j in 0..choices.size {
      i == j or choices[i] is none or choices[i]?.id != choices[j]?.id
    }
  }
}

pub spec fn is_in_time(choice: ShownSlot?, last_useful: Date) -> Bool {
  choice is some(slot) and slot.at.day <= last_useful
}

// It's an ordinary slot that's in time, and is sooner than any interview that they still have.
pub spec fn would_do(slot: ShownSlot, case: Summary, clock: LocalTime) -> Bool {
  not slot.is_held
    and slot.at.minutes_away(clock) >= 30
    and slot.at.day <= case.outlook.last_useful
    and (case.booking is not some(booked)
      or booked.at.day < clock.date
      or slot.at.day < booked.at.day)
}

// ## Lemmas

// Any slot that's in time would bring its fuel sooner than the interview that it has.
pub spec fn is_unbooked_or_late(case: Summary, today: Date) -> Bool {
  coming_interview(case, today) is not some(slot)
    or case.outlook.delivery.is_sooner(case.outlook.last_useful, than: slot.at.day)
}
