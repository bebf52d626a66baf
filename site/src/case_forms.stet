// The fields for a household, and the dialog that changes them.
import editing { Draft }
import widgets/dialog
import ../../share/household { Household }
import ../../src/cases
import ../../src/summary { Summary }
import ./layout { Field }

pub view HouseholdFields(edit household: Draft<Household>) {
  <div class="fields">
    <Field label="Name" value={edit @household.name} required autocomplete="off" autofocus/>
    <Field label="Phone" type="tel" value={edit @household.phone} autocomplete="off"/>
  </div>
  <Field label="Address" value={edit @household.address} autocomplete="off"/>
  <label>
    <input type="checkbox" checked={edit @household.is_vulnerable}/>
    "Someone here is elderly, very young or ill"
  </label>
}

pub view HouseholdDialog(case: Summary, on.close) {
  var draft = Draft.of(case.household)

  <dialog.Dialog aria-label="Edit details" on.close={on.close()}>
    <form
      autocomplete="off"
      edits={edit @draft}
      key={case.number}
      on.submit={
        await Server.cases.change_household(case.number, form)
        on.close()
      }
    >
      <h2>"Edit details"</h2>
      <HouseholdFields household={edit @draft}/>
      <footer>
        <button type="button" on.click={on.close()}>"Cancel"</button>
        <button class="primary">"Save"</button>
      </footer>
    </form>
  </dialog.Dialog>
}
