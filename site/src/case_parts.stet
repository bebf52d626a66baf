// The pieces of a case that several screens show.
import icons { Icon }
import time { Date }
import ../../share/dates
import ../../share/household { Household }
import ../../share/phones { digits, phone_numbers }
import ../../src/summary { Summary }

pub view PhoneLink(phone: Str) {
  if phone.is_blank() {
    "No phone"
  } else if phone_numbers(phone).first() is some(number) {
    // A + in a hole would be written as %2B.
    <a
      class="phone"
      href={if number.starts_with("+") { "tel:+{digits(number)}" } else { "tel:{number}" }}
    >
      {phone}
    </a>
  } else {
    {phone}
  }
}

pub view AtRiskBadge(household: Household) {
  if household.is_vulnerable {
    <span class="badge hue-4" data-tip="Someone here is elderly, very young or ill">
      <Icon name={icons.heart_pulse}/>"At risk"
    </span>
  }
}

// How long is left until a last useful date, colored by how urgent that is.
pub view TimeLeft(last_useful: Date, today: Date) {
  live days = time.days_between(today, last_useful)

  <span class="badge" class.danger={@days <= 0} class.warning={1 <= @days <= 3}>
    {dates.relative_text(last_useful, today)}
  </span>
}

pub view HouseholdCell(case: Summary) {
  <div class="two-lines">
    <span>
      <a class="name" href="/cases/{case.number}">{case.household.name}</a>
      <AtRiskBadge household={case.household}/>
    </span>
    <small><PhoneLink phone={case.household.phone}/></small>
  </div>
}

pub view LastUsefulCell(case: Summary, today: Date) {
  <div class="two-lines">
    <span class="last-useful">{dates.day_text(case.outlook.last_useful)}</span>
    <TimeLeft last_useful={case.outlook.last_useful} today={today}/>
  </div>
}
