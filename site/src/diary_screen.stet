// The appointment book: a week of days to choose from, and the chosen day's slots.
import icons { Icon }
import router
import time { Date }
import widgets/tabs
import ../../share/dates
import ../../src/account
import ../../src/diary { DayTotals, DiaryPage }
import ./diary_table { DiaryTable }
import ./layout { Shell }
import ./slot_controls { ClearDayButton, OpenSlotsDialog }

view DiaryScreen(day: Date? = none) at "/book" in Shell {
  live page = await Server.diary.page(day)
  live me = await Server.account.me()
  live free_ids = @page.lines.filter(line => line.status is :open | :held).map(line => line.slot.id)
  var is_opening = false

  <title>"Appointment book"</title>
  <header>
    <h1>"Appointment book"</h1>
    <div class="row screen-only">
      <a
        class="button ghost icon"
        href="/book?day={dates.days_after(@page.day, -7)}"
        aria-label="Previous week"
      >
        <Icon name={icons.chevron_left}/>
      </a>
      <a class="button ghost" href="/book">"Today"</a>
      <a
        class="button ghost icon"
        href="/book?day={dates.days_after(@page.day, 7)}"
        aria-label="Next week"
      >
        <Icon name={icons.chevron_right}/>
      </a>
    </div>
    if @me.is_supervisor {
      <button class="primary screen-only" on.click={@is_opening = true}>
        <Icon name={icons.plus}/>"Open slots"
      </button>
    }
  </header>
  <Week page={@page}/>
  <tabs.Panel id="week" class="stack">
    <div class="row">
      <h2>{dates.day_text(@page.day)}</h2>
      if @me.is_supervisor { <ClearDayButton day={@page.day} free_ids={@free_ids}/> }
    </div>
    if @page.lines.is_empty() {
      <p class="empty">"No slots have been opened on this day."</p>
    } else {
      <DiaryTable key={@page.day} page={@page} is_supervisor={@me.is_supervisor}/>
    }
  </tabs.Panel>
  if @is_opening {
    <OpenSlotsDialog day={max(@page.day, @page.today)} on.close={@is_opening = false}/>
  }
}

view Week(page: DiaryPage) {
  <tabs.Tabs
    id="week"
    class="week screen-only"
    aria-label="Days of the week"
    items={page.week.map(totals => totals.date)}
    selected={page.day}
    on.select={router.replace("/book?day={value}")}
  >
    view label(date) {
      <span class.today={date == page.today}>
        "{dates.weekday(date)} "<span class="day-number">"{date.day}"</span>
      </span>
      if page.week.first_where(totals => totals.date == date) is some(totals)
          and totals.booked + totals.open + totals.held > 0 {
        <Load totals={totals}/>
      }
    }
  </tabs.Tabs>
}

view Load(totals: DayTotals) {
  <span class="load" aria-hidden="true">
    <i class="load-booked" style.flex-grow="{totals.booked}"></i>
    <i style.flex-grow="{totals.open}"></i>
    <i class="load-held" style.flex-grow="{totals.held}"></i>
  </span>
  <small class="wide-only">
    <span>"{totals.booked} booked,"</span>" "
    <span>"{totals.open} open,"</span>" "
    <span>"{totals.held} held"</span>
  </small>
}
