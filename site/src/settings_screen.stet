// The supervisor's settings for the whole office.
import editing { Draft }
import text_search
import widgets/combobox
import widgets/toasts
import ../../src/office
import ./layout { Field, Shell }

const weekdays_hint =
  "If so, only Monday to Friday count as days for delivery. Otherwise every day does."

view SettingsScreen() at "/settings" in Shell {
  live settings = await Server.office.settings()
  live zones = await Server.office.time_zones()
  var draft = Draft.of(@settings)

  <title>"Settings"</title>
  <h1>"Settings"</h1>
  <form
    class="short-form"
    edits={edit @draft}
    key={1}
    on.submit={
      await Server.office.change_settings(form)
      toasts.show("The settings are saved.", kind: :success)
    }
  >
    <Field
      label="Days for delivery"
      hint="From the interview until the fuel arrives. Add one for a day to spare."
      inputmode="numeric"
      value={edit @draft.delivery_days}
      required
    />
    <div>
      <label>
        <input
          type="checkbox"
          aria-description={weekdays_hint}
          checked={edit @draft.is_weekdays_only}
        />
        "Dealers work weekdays only"
      </label>
      <small class="hint">{weekdays_hint}</small>
    </div>
    <TimeZoneField zones={@zones} zone={edit @draft.time_zone}/>
    <footer><button class="primary">"Save"</button></footer>
  </form>
}

view TimeZoneField(zones: List<Text>, edit zone: Draft<Text>) {
  live typed = @zone.text()
  live matches = zones.filter(name => text_search.contains(name, @typed.replace(" ", "_")))

  <div>
    <label>
      "Time zone"
      <combobox.Combobox
        text={@typed}
        options={@matches}
        form-part={edit @zone}
        on.input={@zone.set(value)}
        on.pick={@zone.set(value)}
      >
        view row(name) { {name} }
      </combobox.Combobox>
    </label>
    <small class="hint">
      "Type the nearest large city. Every time in the app is the office's."
    </small>
  </div>
}
