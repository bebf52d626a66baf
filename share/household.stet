// Who a case is for. A form shows the message that follows each `where`.
import json { Json }
import ./phones { Phone }

pub type Name = Text
  where not it.is_blank() and it.char_count() <= 100, "Enter a name of up to 100 characters."

pub type Address = Text where it.char_count() <= 200, "Keep the address to 200 characters."

pub type Note = Text
  where not it.is_blank() and it.char_count() <= 1_000, "Enter a note of up to 1,000 characters."

// `is_vulnerable` says that someone there is elderly, very young or ill.
pub data Household {
  name: Name,
  phone: Phone = "",
  address: Address = "",
  is_vulnerable: Bool = false,
}

pub Household is Json
