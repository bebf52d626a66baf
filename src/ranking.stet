// Puts each open case on one of two lists, with the most urgent first.
import time { Date }
import ./summary { Summary }

pub data Lists { waiting: List<Summary>, booked: List<Summary> }

pub fn split(open_cases: [Summary], today: Date) -> Lists {
  // Every open case appears exactly once.
  claim is_permutation(result.waiting + result.booked, open_cases)

  // It's on the waiting list just when it has no interview today or later.
  claim every case in result.booked { case.booking is some(slot) and slot.at.day >= today }
  claim every case in result.waiting {
    if case.booking is some(slot) { slot.at.day < today }
  }

  // Nobody is behind anyone less urgent, such as one whose fuel will last longer.
  claim is_in_order(result.waiting) and is_in_order(result.booked)

  Lists {
    waiting: by_urgency(open_cases.filter(case => case.standing_booking(today) is none)),
    booked: by_urgency(open_cases.filter(case => case.standing_booking(today) is not none)),
  }
}

// A tie goes to a household that's at risk, and then to the one that called first.
pub fn by_urgency(cases: [Summary]) -> List<Summary> {
  claim is_permutation(result, cases) and is_in_order(result)

  cases.sorted_by(case => (case.outlook.runs_out, not case.household.is_vulnerable, case.number))
}

// Those who are booked for after their last useful date, unless they're already coming today.
pub fn to_phone(booked: [Summary], today: Date) -> List<Summary> {
  claim result == booked.filter(case => is_late(case, today))
  claim if is_in_order(booked) { is_in_order(result) }

  booked.filter(
    case => case.booking is some(slot) and slot.at.day > max(case.outlook.last_useful, today)
  )
}

// ## Proofs

pub spec fn is_more_urgent(case: Summary, other: Summary) -> Bool {
  if case.outlook.runs_out != other.outlook.runs_out {
    return case.outlook.runs_out < other.outlook.runs_out
  }

  if case.household.is_vulnerable != other.household.is_vulnerable {
    return case.household.is_vulnerable
  }

  case.number < other.number
}

pub spec fn is_in_order(cases: [Summary]) -> Bool {
  every behind in 0..cases.size {
    every ahead in 0..behind { not is_more_urgent(cases[behind], cases[ahead]) }
  }
}

pub spec fn is_late(case: Summary, today: Date) -> Bool {
  case.booking is some(slot) and slot.at.day > case.outlook.last_useful and slot.at.day > today
}
