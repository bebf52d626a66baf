// Who a case is for. A form shows the message that follows each `where`.
import json { Json }

pub type Name = Text
  where not it.is_blank() and it.char_count() <= 100, "Enter a name of up to 100 characters."

// This is blank for someone who has no phone.
pub type Phone = Text
  where it.char_count() <= 40 and (it.is_blank() or digits(it).size >= 7),
    "Enter a whole phone number, or leave it blank."

pub type Address = Text where it.char_count() <= 200, "Keep the address to 200 characters."

pub type Note = Text
  where not it.is_blank() and it.char_count() <= 1_000, "Enter a note of up to 1,000 characters."

// `is_vulnerable` says that someone there is elderly, very young or ill.
pub data Household {
  name: Name,
  phone: Phone = "",
  address: Address = "",
  is_vulnerable: Bool = false,
}

pub Household is Json

pub fn digits(phone: Str) -> Text { phone.bytes.filter(byte => byte.is_digit()).utf8_lossy() }

// A number is the same with or without its area code, however it's punctuated.
pub fn is_same_phone(first: Str, second: Str) -> Bool {
  (a, b) = (digits(first), digits(second))
  min(a.size, b.size) >= 7 and (a.ends_with(b) or b.ends_with(a))
}

expect is_same_phone("(207) 555-0101", "555 0101") and is_same_phone("5550101", "+1 207 555 0101")
expect not is_same_phone("207-555-0101", "603-555-0101") and not is_same_phone("", "")
