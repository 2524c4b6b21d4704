// What the server saves. Rows are held in memory, and each change is synced to a log on disk before
// the reply is sent. rules.stet says how they may change.
part rules

import time { Date }
import tzdata
import zone { Zone }
import server/members
import server/private_rows { Private }
import server/saved_state
import server/store
import ../share/calendar { AirTime, instant_of, Week, week_of }
import ../share/log_status { Status }
import ../share/money { Rate }
import ../share/tally { Count, Tally }
import ../share/terms { Terms }
import ./charges { Bill }
import ./names { key_of }
import ./roles { Role }
import ./standings

// A form shows the message that follows each `where`.
pub type Name = Text
  where not it.is_blank() and it.char_count() <= 100, "Enter a name of up to 100 characters."

// `zone` is a name such as America/Chicago. Every week before `first_open_week` has been closed.
pub data Station { name: Name, zone: Text, first_week: Week, first_open_week: Week }

pub type Script = Text where it.char_count() <= 1_000, "Keep the message to 1,000 characters."

// `script` is the message that reporters read.
pub data Sponsor { name: Name, script: Script }

pub data Promise { terms: Terms }

pub data Price { rate: Rate }

pub type Note = Text where it.char_count() <= 500, "Keep the note to 500 characters."

pub data Mention { id: Text, sponsor_id: Text, time: AirTime }

// A line of a log's history: who gave it this status, and what they said.
pub data Step { status: Status, by: Text, at: Moment, note: Note }

// What one reporter read on one day. `week` is that day's, which saves the rules' proofs from the
// calendar's arithmetic. `revision` goes up with every change.
pub data Log {
  day: Date,
  week: Week,
  status: Status = :draft,
  mentions: List<Mention> = [],
  history: List<Step> = [],
  revision: Int = 1,
}

pub fn Log.new(day: Date) -> Log { Log { day, week: week_of(day) } }

pub data LogIndexes { reporter: store.Index<Text>, week: store.Index<Week> }

pub LogIndexes is store.Indexes<Text, Private<Log>> {
  fn add_keys(edit self, _id: Text, stored: Private<Log>) {
    @reporter.add(stored.owner)
    @week.add(stored.read_for_index(@week).week)
  }
}

// How a week ended for one sponsor. The figures follow from the tally, but are saved too, so that a
// later release can't work them out another way. The next week goes by the last two fields.
pub data Outcome {
  tally: Tally,
  made_up: Int,
  lapsed: Int,
  extra: Int,
  shortfall: Count,
  last_counted: AirTime?,
}

// Each upgrade has the sums that those weeks were closed with, so it mustn't call Tally's methods.
pub Outcome is store.Row {
  version = 3

  fn upgrade(take old: OutcomeV2) -> Outcome {
    OutcomeV2 { tally, shortfall, last_counted } = take old
    TallyV1 { promised, carried_in, counted } = tally
    Outcome {
      tally: Tally { promised, carried_in, counted, paid_first: :make_ups },
      made_up: min(counted, carried_in),
      lapsed: max(0, carried_in - counted),
      extra: max(0, counted - promised - carried_in),
      shortfall,
      last_counted,
    }
  }
}

data OutcomeV2 { tally: TallyV1, shortfall: Count, last_counted: AirTime? }

pub OutcomeV2 is store.Row {
  version = 2

  fn upgrade(take old: OutcomeV1) -> OutcomeV2 {
    OutcomeV1 { tally, last_counted } = take old
    shortfall = max(0, tally.promised - max(0, tally.counted - tally.carried_in))
    OutcomeV2 { tally, shortfall, last_counted }
  }
}

data OutcomeV1 { tally: TallyV1, last_counted: AirTime? }

pub OutcomeV1 is store.Row

data TallyV1 { promised: Count, carried_in: Count, counted: Size }

// `outcomes` is by sponsor.
pub data ClosedWeek { by: Text, at: Moment, outcomes: Map<Text, Outcome> }

pub type VoidReason = Text
  where not it.is_blank() and it.char_count() <= 500, "Say why it's void, in up to 500 characters."

pub data Voiding { by: Text, at: Moment, reason: VoidReason }

// `issued` is the station's date, and `times` has every mention that counted, in order. All that an
// invoice shows is saved in it, so that nothing that happens later can alter it. It stands
// until it has a `voiding`.
pub data Invoice { issued: Date, bill: Bill, times: List<AirTime>, voiding: Voiding? = none }

pub data InvoiceIndexes { standing: store.Index<Text> }

pub InvoiceIndexes is store.Indexes<Int, Private<Invoice>> {
  fn add_keys(edit self, _number: Int, stored: Private<Invoice>) {
    if stored.read_for_index(@standing).voiding is none { @standing.add(stored.owner) }
  }
}

pub type State {
  // By user id. Show these to others, and not email addresses.
  pub names: store.Table<Text, Name> = store.Table(),
  pub station: Station? = none,
  pub sponsors: store.Table<Text, Sponsor> = store.Table(),  // by id

  // By sponsor and the week that it starts in. A promise stands until that sponsor's next one.
  pub promises: store.Table<(Text, Week), Promise> = store.Table(),

  // By id. Each is owned by its reporter, and access.stet says who else may look inside.
  pub logs: store.Table<Text, Private<Log>, store.InMemory, LogIndexes> = store.Table(),
  pub closed_weeks: store.Table<Week, ClosedWeek> = store.Table(),

  // By sponsor and the week that it starts in. Each is owned by its sponsor, who has no account.
  pub prices: store.Table<(Text, Week), Private<Price>> = store.Table(),

  // By number. These are owned by their sponsors too.
  pub invoices: store.Table<Int, Private<Invoice>, store.InMemory, InvoiceIndexes> = store.Table(),
}

// The ids of all that week's logs and no others, once each.
pub fn State.log_ids_in(self, week: Week) -> List<Text> {
  claim every id: Text { result.has(id) == (@log_under(id)?.week == week) }
  claim every i in 0..result.size {
    every j in 0..i { result[i] != result[j] }
  }

  @logs.all_with_key(it => it.week, week).keys()
}

// Claims can look inside any log, since they never run.
pub spec fn State.log_under(self, id: Text) -> Log? {
  stored = try @logs.row(id)
  stored.read(private_rows.read_as(stored.owner))
}

// The rules and the mutations both call these two, so only their claims would notice a mistake.
pub fn State.has_open_logs(self) -> Bool {
  claim result == any id: Text { @log_under(id) is some(log) and @is_open(log.week) }

  station = @station else return false
  ids = @logs.all_by(it => it.week).from(station.first_open_week).keys()
  prove if ids.first() is some(id) { @log_under(id) is some(log) and @is_open(log.week) }
  not ids.is_empty()
}

pub fn State.is_open(self, week: Week) -> Bool {
  claim result == (@station?.first_open_week is some(first) and not (week < first))

  @station is some(station) and week >= station.first_open_week
}

// The numbers of a sponsor's invoices that stand.
pub fn State.standing_invoices(self, sponsor_id: Str) -> List<Int> {
  claim every number: Int { result.has(number) == @stands_for(sponsor_id, number) }

  @invoices.all_with_key(it => it.standing, sponsor_id).keys()
}

pub spec fn State.stands_for(self, sponsor_id: Str, number: Int) -> Bool {
  @invoices.row(number)?.owner == sponsor_id
    and @invoice_under(number) is some(invoice)
    and invoice.voiding is none
}

// True if each of the sponsor's standing invoices, apart from `own`, ends before that week.
pub spec fn State.is_billed_before(self, sponsor_id: Str, week: Week, own: Int?) -> Bool {
  every number: Int {
    if number != own and @stands_for(sponsor_id, number) {
      @invoice_under(number) is some(other) and other.bill.through < week
    }
  }
}

pub spec fn State.invoice_under(self, number: Int) -> Invoice? {
  stored = try @invoices.row(number)
  stored.read(private_rows.read_as(stored.owner))
}

pub spec fn State.rate_under(self, sponsor_id: Text, week: Week) -> Rate? {
  stored = try @prices.row((sponsor_id, week))
  stored.read(private_rows.read_as(stored.owner))?.rate
}

pub fn State.is_anothers_name(self, user_id: Str, name: Str) -> Bool {
  key = key_of(name)
  @names.all().to_map().any((id, other) => id != user_id and key_of(other) == key)
}

pub State is store.Tables

pub const database = saved_state.Database<State>.new()

// Users sign in with an email address that they've shown is theirs. Their session is in a cookie.
pub const store_options: saved_state.Options = saved_state.Options {
  members: members.Options {
    token_transport: :cookie,
    names: :confirmed_emails,
    top_role: Role.admin.rank(),  // So that an admin who leaves can be removed by another.
  },
}
