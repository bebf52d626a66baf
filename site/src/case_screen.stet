// Everything about one case.
import icons { Icon }
import ../../share/dates
import ../../src/account
import ../../src/board
import ../../src/cases
import ../../src/history
import ../../src/office
import ./case_closing { CloseOrReopen }
import ./case_forms { HouseholdDialog }
import ./case_parts { AtRiskBadge, PhoneLink }
import ./interview_card { InterviewCard }
import ./layout { Shell }
import ./reading_forms { NewReadingDialog }
import ./runway { Runway }
import ./trade_dialog { WithTrades }

type Editor = household | reading

view CaseScreen(number: Int) at "/cases/{number}" in Shell {
  live today = await Server.office.today()
  live case = await Server.cases.get(number)
  live entries = await Server.history.of_case(number)
  live offer = await Server.board.offer_for(number)
  live me = await Server.account.me()
  var editor: Editor? = none

  // A name here would stay in the browser's history after a sign-out.
  <title>"Case {number}"</title>
  <header>
    <hgroup>
      <h1>{@case.household.name}</h1>
      <p class="facts">
        <span>"Case {number}"</span>
        <span><PhoneLink phone={@case.household.phone}/></span>
        if not @case.household.address.is_blank() { <span>{@case.household.address}</span> }
        <AtRiskBadge household={@case.household}/>
      </p>
    </hgroup>
    <button on.click={@editor = :household}><Icon name={icons.pencil}/>"Edit details"</button>
    <CloseOrReopen case={@case} today={@today}/>
  </header>
  if @case.outcome is some(outcome) { <p class="alert">"This case is closed. {outcome.label}."</p> }
  <div class="case-columns">
    <div class="stack">
      <section class="card stack">
        <header class="row">
          <hgroup><h2>{@case.reading.fuel.label}</h2><p>{@case.reading.amounts_text()}</p></hgroup>
          if @case.outcome is none {
            <button class="end" on.click={@editor = :reading}>
              <Icon name={icons.gauge}/>"New reading"
            </button>
          }
        </header>
        <Runway outlook={@case.outlook} today={@today}/>
      </section>
      <WithTrades>
        view content(opener) {
          if @case.outcome is none {
            <InterviewCard
              case={@case}
              offer={@offer}
              today={@today}
              is_supervisor={@me.is_supervisor}
              opener={opener}
            />
          }
        }
      </WithTrades>
    </div>
    <History number={number} entries={@entries}/>
  </div>
  match @editor {
    some(:household) => <HouseholdDialog case={@case} on.close={@editor = none}/>
    some(:reading) => <NewReadingDialog case={@case} today={@today} on.close={@editor = none}/>
    none => {}
  }
}

view History(number: Int, entries: List<history.Entry>) {
  <section class="card stack history">
    <h2>"History"</h2>
    <form
      autocomplete="off"
      key={number}
      on.submit={
        await Server.history.add_note(number, form)
        form.reset()
      }
    >
      <textarea
        name="note"
        aria-label="Note"
        placeholder="A note for whoever picks this up next"
        required
      ></textarea>
      <div class="row"><button class="end">"Add note"</button></div>
    </form>
    <ul class="list">
      for i, entry in entries key entries.size - i {
        <li class.note={entry.is_note}>
          <div>
            <p>{entry.text}</p><small>"{entry.author} · {dates.day_and_time(entry.at)}"</small>
          </div>
        </li>
      }
    </ul>
  </section>
}
