// Setting up the station, and changing its name or its time zone later.
import editing { Draft }
import locale
import text_search
import widgets/combobox { Option }
import widgets/toasts
import ../../src/account
import ../../src/station { Settings }
import ./layout { Field, Hinted, Shell }

view StationScreen() at "/station" in Shell {
  live settings = await Server.station.settings()

  <title>"Station"</title>
  if @settings is some(settings) {
    <h1>"Station"</h1>
    <SettingsForm settings={settings}/>
  } else {
    <SetUpForm/>
  }
}

// What takes the list's place until the station has been set up.
pub view SetUp() {
  live me = Server.account.me()

  if @me?.is_coordinator == true {
    <SetUpForm/>
  } else if @me is not none {
    <p class="empty">"A coordinator has to set up the station first."</p>
  }
}

view SetUpForm() {
  live zones = Server.station.zone_names()
  var search = ""

  <hgroup>
    <h1>"Set up your station"</h1>
    <p>"After this, add your sponsors and invite your reporters."</p>
  </hgroup>

  // allow(unchecked-edit): nothing is saved yet, and the zone is only a suggestion.
  <form class="card short-form" on.submit={await Server.station.set_up(form)}>
    <Field label="Station name" name="name" placeholder="KTRF 98.5" required/>
    <Hinted label="Time zone" hint="Sponsors' hours and reporters' logs go by this clock.">
      <combobox.SearchableSelect
        name="zone"
        options={matching(@zones, @search)}
        initial={locale.zone_name().map(zone_option)}
        on.search={@search = value}
        required
      />
    </Hinted>
    <Hinted label="First week" hint="Begin earlier if you have logs on paper to enter.">
      <select name="weeks_ago">
        <option value="0">"This week"</option>
        <option value="1">"Last week"</option>
        for weeks in 2..=4 { <option value={weeks}>"{weeks} weeks ago"</option> }
      </select>
    </Hinted>
    <footer><button class="primary">"Set up the station"</button></footer>
  </form>
}

view SettingsForm(settings: Settings) {
  live zones = Server.station.zone_names()
  var draft = Draft.of(settings)
  var search = ""

  <form
    class="card short-form"
    edits={edit @draft}
    key={1}
    on.submit={
      await Server.station.change(form)
      toasts.show("Saved", kind: :success)
    }
  >
    <Field label="Station name" value={edit @draft.name} required/>
    <Hinted label="Time zone" hint="This can only change while the open weeks have no logs.">
      <combobox.SelectField
        value={edit @draft.zone}
        options={matching(@zones, @search)}
        saved={settings.zone.map(zone_option)}
        on.search={@search = value}
        required
      />
    </Hinted>
    <footer><button class="primary">"Save"</button></footer>
  </form>
}

const max_options = 50

fn matching(zones: List<Text>?, search: Str) -> List<Option>? {
  var options = (try zones).map(zone_option).filter(it => text_search.contains(it.label, search))
  options.truncate(max_options)
  options
}

fn zone_option(name: Text) -> Option { Option { value: name, label: name.replace("_", " ") } }
