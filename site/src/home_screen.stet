// This week's list: what reporters have left to read, and what's waiting for this person.
import icons { Icon }
import ../../share/calendar { monday_of, Week }
import ../../share/wording
import ../../src/account
import ../../src/log_lists { Summary }
import ../../src/on_air { WeekList }
import ./layout { Shell }
import ./sponsor_card { SponsorCard }
import ./station_screen { SetUp }

view HomeScreen() at "/" in Shell {
  live me = await Server.account.me()
  live list = await Server.on_air.list()
  live to_do = await Server.log_lists.to_do()

  if @list is some(list) {
    <title>"This week's list"</title>
    <Heading list={list}/>
    <div class="to-do">
      <ToHandIn logs={@to_do.filter(log => log.status is not :handed_in)}/>
      if @me.is_coordinator {
        <ForCoordinator
          waiting={@to_do.count(log => log.status is :handed_in)}
          to_close={list.week_to_close}
        />
      }
    </div>
    if list.items.is_empty() {
      <div class="empty">
        <p>"No sponsor is owed a mention this week."</p>
        if @me.is_coordinator {
          <a class="button primary" href="/sponsors/new">"Add a sponsor"</a>
        }
      </div>
    }
    <ul class="sponsor-cards">
      for item in list.items {
        <SponsorCard item={item} today={list.now.day} may_log={not @me.is_coordinator}/>
      }
    </ul>
    <p class="muted footnote forecast">
      "This list goes by {wording.forecast_logs}. {wording.forecast_skips}"
      if list.week_to_close is not none {
        " What's to be made up may change until last week is closed."
      }
    </p>
  } else {
    <SetUp/>
  }
}

view Heading(list: WeekList) {
  live left = list.items.sum(item => item.tally.left())
  live make_ups = list.items.sum(item => item.tally.make_ups_left())

  <header class="list-heading">
    <hgroup>
      <h1>"This week's list"</h1>
      <p>
        "{wording.week_dates(list.week)} · {@left} left to read"
        if @make_ups > 0 { ", including {@make_ups.with_noun("make-up", "make-ups")}" }
      </p>
    </hgroup>
    <p class="studio-clock">
      <strong>{wording.clock(list.now.minute)}</strong>
      <small>{wording.short_day(list.now.day)}</small>
    </p>
  </header>
}

// A coordinator has these too, if they used to be a reporter.
view ToHandIn(logs: List<Summary>) {
  for log in logs {
    <a href="/logs/{log.id}" class.urgent={log.status is :returned}>
      if log.status is :returned {
        <Icon name={icons.undo_2}/>
        "Correct your returned log for {wording.short_day(log.day)}"
      } else {
        <Icon name={icons.send}/>
        "Hand in {log.mention_count.with_noun("mention", "mentions")} for {wording.short_day(log.day)}"
      }
    </a>
  }
}

view ForCoordinator(waiting: Int, to_close: Week?) {
  if waiting > 0 {
    <a href="/logs">
      <Icon name={icons.clipboard_check}/>"Decide on {waiting.with_noun("log", "logs")}"
    </a>
  }
  if to_close is some(week) {
    <a href="/weeks?of={monday_of(week)}">
      <Icon name={icons.lock}/>"Close {wording.week_dates(week)}"
    </a>
  }
}
