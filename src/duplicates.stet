// A household can't have two open cases.
import calls
import unicode
import server/backend { User }
import ../share/household { Household }
import ../share/phones { is_same_phone }
import ./access
import ./state { State }

// Neighbors may share a phone or an address, and strangers a name. So it takes the name and one of
// the others to be the same household.
pub fn check_has_no_other_case(db: State, user: User, number: Int, caller: Household) {
  (name, address) = (text_key(caller.name), text_key(caller.address))
  for (other_number, _) in access.open_cases(db, user) {
    other = access.household_of(db, user, other_number)
    if other_number == number or text_key(other.name) != name { continue }

    is_same_address = not address.is_empty() and text_key(other.address) == address
    if is_same_address or is_same_phone(other.phone, caller.phone) {
      fail calls.invalid("{other.name} already has an open case, number {other_number}.")
    }
  }
}

// Capitals and extra spaces don't count.
fn text_key(text: Str) -> Text { unicode.name_key(unicode.words(text).join(" ")) }
