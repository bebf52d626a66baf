// The slots to suggest to each household.
import time { Date }
import zone { LocalTime }
import ./matching { Need }
import ./slots { ShownSlot }
import ./summary { Summary }

// `emergency` is only there if `open` is too late, and a held slot is on an earlier day.
pub data Offer { open: ShownSlot? = none, emergency: ShownSlot? = none }

// A household needs this long to get to the office.
const minutes_of_notice = 30

// Returns an offer for each case, by its number. The most urgent case comes first.
pub fn plan(cases: [Summary], free: [ShownSlot], clock: LocalTime) -> Map<Int, Offer> {
  reachable = free.filter(slot => slot.at.minutes_away(clock) >= minutes_of_notice)
  needs = cases.map(case => Need {
    last_useful: case.outlook.last_useful,
    before: booked_day(case, clock),
  })

  open = share_out(needs, reachable.filter(slot => not slot.is_held), clock)

  var offers = Map<Int, Offer>(), unmet = Map<Int, Need>()
  for i, case in cases {
    offers[case.number] = Offer { open: open[i] }
    if emergency_need(needs[i], open[i], clock.date) is some(need) { unmet[case.number] = need }
  }

  held = share_out(unmet.values(), reachable.filter(slot => slot.is_held), clock)
  for i, number in unmet.keys() { offers.get_or_insert(number, Offer {}).emergency = held[i] }
  offers
}

fn booked_day(case: Summary, clock: LocalTime) -> Date? {
  day = try case.booking?.at.day
  if day >= clock.date { day } else { none }
}

// Returns none if the open slot is in time, or if the household can wait for more to be opened.
fn emergency_need(need: Need, open: ShownSlot?, today: Date) -> Need? {
  if need.can_wait(today) { return none }
  day = open?.at.day else return need
  if day <= need.last_useful { none } else { Need { ..need, before: day } }
}

fn share_out(needs: [Need], free: [ShownSlot], clock: LocalTime) -> List<ShownSlot?> {
  choices = matching.assign(needs, free.map(slot => slot.at.day), clock.date)
  choices.map(choice => choice.map(position => copy free[position]))
}
