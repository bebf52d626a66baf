// How a phone call or a case can end.

pub table CallResult | label: Str {
  no_answer          | "No answer"
  left_message       | "Left a message"
  declined           | "Can't come sooner"
}
