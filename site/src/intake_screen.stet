// The form that a worker fills in while a household is on the phone.
import editing { Draft }
import router
import time { Date }
import ../../share/fuel { Reading }
import ../../share/household { Household }
import ../../share/phones { Phone }
import ../../src/cases
import ../../src/office
import ./case_forms { HouseholdFields }
import ./layout { Shell }
import ./reading_forms { ReadingEntry, ReadingFields }
import ./runway { Runway }

data Intake { household: Household, entry: ReadingEntry }

const usual_tank_size = "275"

// The form as it was last left, for Back to return to. The page can't refill it by itself once a
// handler has edited it, and `drafts.Autosave` would keep it on the device.
var unsaved: Draft<Intake>? = none

view IntakeScreen() at "/intake" in Shell {
  live today = await Server.office.today()
  var resumed: Draft<Intake>? = if router.arrival is :back_forward { @unsaved } else { none }
  var draft = Draft<Intake>.blank().preset((edit new) => {
    if @resumed is some(earlier) {
      new = copy earlier
    } else {
      new.entry.reading.read_on.set(@today)
      new.entry.gauge.size.set(usual_tank_size)
    }
  })

  // With a new key at each visit, the page doesn't also put back text that has since been cleared.
  var visit = Clock.now()

  task remember {
    restart on @draft
    @unsaved = @draft
  }

  fn open_case(intake: Intake) {
    number =
      await Server.cases.open(intake.household, intake.entry.reading, intake.entry.tank_size())
    @unsaved = none
    router.push("/cases/{number}")
  }

  <title>"New case"</title>
  <h1>"New case"</h1>
  <div class="case-columns">
    <form
      class="card"
      autocomplete="off"
      edits={edit @draft}
      key={@visit}
      on.submit={await open_case(form)}
    >
      <h2>"Who is calling?"</h2>
      <HouseholdFields household={edit @draft.household}/>
      if @draft.household.phone.value() is some(phone) { <SamePhone phone={phone}/> }
      <h2>"How much fuel do they have?"</h2>
      <ReadingFields entry={edit @draft.entry} first_size={usual_tank_size}/>
      <footer><button class="primary">"Open the case"</button></footer>
    </form>
    <aside class="card stack" aria-live="polite">
      <h2>"How long it will last"</h2>
      if @draft.entry.reading.value() is some(reading) {
        <Estimate reading={reading} today={@today}/>
      } else {
        <p class="muted">
          "Enter the fuel left and the daily use, and their dates will show here."
        </p>
      }
    </aside>
  </div>
}

view Estimate(reading: Reading, today: Date) {
  live estimate = Server.cases.estimate(reading)

  if @estimate is some(outlook) { <Runway outlook={outlook} today={today}/> }
}

view SamePhone(phone: Phone) {
  live matches = Server.cases.open_with_phone(phone)

  for case in @matches else [] {
    <p class="alert warning">
      <span>
        <a href="/cases/{case.number}">{case.household.name}</a>
        " already has an open case with this phone number."
      </span>
    </p>
  }
}
