// The pieces of a case that several screens show.
import icons { Icon }
import time { Date }
import ../../share/dates
import ../../share/household { Household, digits }

pub view PhoneLink(phone: Str) {
  if phone.is_blank() {
    "No phone"
  } else {
    <a class="phone" href="tel:{digits(phone)}">{phone}</a>
  }
}

pub view AtRiskBadge(household: Household) {
  if household.is_vulnerable {
    <span class="badge hue-4" data-tip="Someone here is elderly, very young or ill">
      <Icon name={icons.heart_pulse}/>"At risk"
    </span>
  }
}

// How long is left until a last useful date, colored by how urgent that is.
pub view TimeLeft(last_useful: Date, today: Date) {
  live days = time.days_between(today, last_useful)

  <span class="badge" class.danger={@days <= 0} class.warning={1 <= @days <= 3}>
    {dates.relative_text(last_useful, today)}
  </span>
}
