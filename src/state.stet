// What the server saves, and the rules that every change has to follow. Rows are held in memory,
// and each change is synced to a log on disk before the reply is sent.
import server/members
import server/saved_state
import server/store
import ../share/calendar { Week }
import ../share/terms { Terms }
import ./roles { Role }

// A form shows the message that follows each `where`.
pub type Name = Text
  where not it.is_blank() and it.char_count() <= 100, "Enter a name of up to 100 characters."

// `zone` is a name such as America/Chicago. Every week before `first_open_week` has been closed.
pub data Station { name: Name, zone: Text, first_week: Week, first_open_week: Week }

pub type Script = Text where it.char_count() <= 1_000, "Keep the message to 1,000 characters."

// `script` is the message that reporters read.
pub data Sponsor { name: Name, script: Script }

pub data Promise { terms: Terms }

pub type State {
  // By user id. Show these to others, and not email addresses.
  pub names: store.Table<Text, Name> = store.Table(),
  pub station: Station? = none,
  pub sponsors: store.Table<Text, Sponsor> = store.Table(),  // by id

  // By sponsor and the week that it starts in. A promise stands until that sponsor's next one.
  pub promises: store.Table<(Text, Week), Promise> = store.Table(),
}

pub fn State.is_open(self, week: Week) -> Bool {
  @station is some(station) and week >= station.first_open_week
}

pub State is store.Tables

pub const database = saved_state.Database<State>.new()

// Users sign in with an email address that they've shown is theirs. Their session is in a cookie.
pub const store_options: saved_state.Options = saved_state.Options {
  members: members.Options {
    token_transport: :cookie,
    names: :confirmed_emails,
    top_role: Role.admin.rank(),  // So that an admin who leaves can be removed by another.
  },
}

pub State is saved_state.Stored {
  keeps_members = true
  keeps_jobs = true
  staff_role = Role.coordinator.rank()  // The lowest rank for an export that takes `Staff`.

  // This runs after every change, whichever mutation, job or sign-up made it. If a rule is broken,
  // nothing is saved. state.tests breaks each one on purpose.
  fn rules(before: State, after: State, edit tx: saved_state.Tx) {
    State { names, station, sponsors, promises } = after
    is_coordinator = tx.role >= Role.coordinator.rank()

    only_own_name = names.all_changes(before.names, (member_id, _, _) => member_id == tx.user_id)
    tx.guard_rule("only a coordinator sets someone else's name", only_own_name or is_coordinator)

    are_terms_untouched = station == before.station
      and sponsors.all_changes(before.sponsors, (_, _, _) => false)
      and promises.all_changes(before.promises, (_, _, _) => false)
    kept_terms = tx.keeps_rule(
      "only a coordinator changes the station, its sponsors or their promises",
      are_terms_untouched or is_coordinator,
    )
    proved require kept_terms

    sponsors_stay = sponsors.all_changes(before.sponsors, (_, _, sponsor) => sponsor is not none)
    kept_sponsors_stay = tx.keeps_rule("a sponsor is never removed", sponsors_stay)
    proved require kept_sponsors_stay

    only_open_promises =
      promises.all_changes(before.promises, ((_, week), _, _) => before.is_open(week))
    kept_only_open_promises =
      tx.keeps_rule("a closed week's promises never change", only_open_promises)
    proved require kept_only_open_promises
  }
}
