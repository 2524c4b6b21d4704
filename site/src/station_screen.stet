// Setting up the station, and changing its name or its time zone later.
import editing { Draft }
import locale
import widgets/toasts
import ../../src/account
import ../../src/station { Settings }
import ./layout { Field, Hinted, Shell }

view StationScreen() at "/station" in Shell {
  live settings = await Server.station.settings()
  live zones = await Server.station.zone_names()

  <title>"Station"</title>
  if @settings is some(settings) {
    <h1>"Station"</h1>
    <SettingsForm settings={settings} zones={@zones}/>
  } else {
    <SetUpForm/>
  }
}

// What takes the list's place until the station has been set up.
pub view SetUp() {
  live me = Server.account.me()

  if @me?.is_coordinator == true {
    <SetUpForm/>
  } else if @me is not none {
    <p class="empty">"A coordinator has to set up the station first."</p>
  }
}

view SetUpForm() {
  live zones = Server.station.zone_names()

  <hgroup>
    <h1>"Set up your station"</h1>
    <p>"After this, add your sponsors and invite your reporters."</p>
  </hgroup>

  // allow(unchecked-edit): nothing is saved yet, and the zone is only a suggestion.
  <form class="card short-form" on.submit={await Server.station.set_up(form)}>
    <Field label="Station name" name="name" placeholder="KTRF 98.5" required/>
    if @zones is some(zones) {
      <Hinted label="Time zone" hint="Sponsors' hours and reporters' logs go by this clock.">
        <select name="zone" value={locale.zone_name() else "UTC"} required>
          <ZoneOptions zones={zones}/>
        </select>
      </Hinted>
    }
    <Hinted label="First week" hint="Begin earlier if you have logs on paper to enter.">
      <select name="weeks_ago">
        <option value="0">"This week"</option>
        <option value="1">"Last week"</option>
        for weeks in 2..=4 { <option value={weeks}>"{weeks} weeks ago"</option> }
      </select>
    </Hinted>
    <footer><button class="primary">"Set up the station"</button></footer>
  </form>
}

view SettingsForm(settings: Settings, zones: List<Text>) {
  var draft = Draft.of(settings)

  <form
    class="card short-form"
    edits={edit @draft}
    key={1}
    on.submit={
      await Server.station.change(form)
      toasts.show("Saved", kind: :success)
    }
  >
    <Field label="Station name" value={edit @draft.name} required/>
    <Hinted label="Time zone" hint="This can only change while the open weeks have no logs.">
      <select value={edit @draft.zone}><ZoneOptions zones={zones}/></select>
    </Hinted>
    <footer><button class="primary">"Save"</button></footer>
  </form>
}

view ZoneOptions(zones: List<Text>) {
  for name in zones { <option value={name}>{name.replace("_", " ")}</option> }
}
