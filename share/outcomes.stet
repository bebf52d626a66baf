// How a phone call or a case can end.

pub table CallResult | label: Str {
  no_answer          | "No answer"
  left_message       | "Left a message"
  declined           | "Can't come sooner"
}

// This call asks a trade's helper to come later.
pub table HelperCallResult | label: Str {
  declined                 | "Can't come later"
  no_answer                | "No answer"
  left_message             | "Left a message"
}

pub table Outcome | label: Str {
  interviewed     | "Interviewed"
  supplied        | "Got fuel elsewhere"
  withdrew        | "Withdrew"
  unreachable     | "Couldn't be reached"
  mistaken        | "Opened by mistake"
}
