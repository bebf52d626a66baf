// How a phone call or a case can end.

pub table CallResult | label: Str {
  no_answer          | "No answer"
  left_message       | "Left a message"
  declined           | "Can't come sooner"
}

pub table Outcome | label: Str {
  interviewed     | "Interviewed"
  supplied        | "Got fuel elsewhere"
  withdrew        | "Withdrew"
  unreachable     | "Couldn't be reached"
  mistaken        | "Opened by mistake"
}
