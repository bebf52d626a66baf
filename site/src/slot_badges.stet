// What several screens say beside a slot.
import icons { Icon }
import time
import ../../src/slots { ShownSlot }
import ../../src/summary { Summary }

pub view Timeliness(case: Summary, slot: ShownSlot) {
  live days_late = time.days_between(case.outlook.last_useful, slot.at.day)

  if @days_late > 0 {
    <span class="status danger">"{@days_late.with_noun("day", "days")} late"</span>
  } else {
    <span class="status success">"In time"</span>
  }
}

pub view EmergencyBadge() {
  <span class="badge warning"><Icon name={icons.lock}/>"Emergency"</span>
}
