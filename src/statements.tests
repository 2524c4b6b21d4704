import test_tabs { BrowserTab, css }
import server/scenarios { becomes_true }
import ../share/sample_terms { drive_time }
import ./helpers {
  accepted, add_sponsor, add_tires, at_station, drafted, hand_in, handed_in, joined, log_first_week,
  march_1, returned, seen, signed_in,
}
import ./review

// To Ann's mentions of Tires, this adds a Saturday's from Bo, and an earlier one that's waiting.
fn open_statement() -> BrowserTab {
  ((_, tires), bo) = (log_first_week(), joined("bo"))
  _ = accepted(bo, "02-20", tires, ["08:00"])
  _ = handed_in(bo, "02-15", tires, ["06:40"])
  tab = signed_in("admin").open_tab("/weeks?of=2027-02-15")
  tab.click("Tires")
  tab
}

test "a statement explains each mention, as accepted and as forecast" with scenarios, test_tabs {
  at_station(() => {
    tab = open_statement()
    expect tab.texts(css(".stats dd")) == ["5", "0", "2", "3"]
    expect tab.texts(css(".aired tbody td:nth-child(2)"))
      == ["bo", "ann", "ann", "ann", "ann", "bo"]
    expect tab.texts(css(".aired .badge"))
      == ["Not accepted", "Counts", "Too soon", "Counts", "Outside hours", "Wrong day"]
    expect tab.is_visible("Its log is waiting for a decision.")
    expect tab.texts(css(".aired .badge:not(.danger, .primary, .success)")) == ["Not accepted"]

    tab.click("Forecast")
    expect tab.texts(css(".aired .badge"))
      == ["Should count", "Too soon", "Counts", "Counts", "Outside hours", "Wrong day"]
    expect tab.texts(css(".aired .badge.primary")) == ["Should count"]
    expect tab.texts(css(".aired .badge.success:has(svg)")) == ["Counts", "Counts"]
    expect tab.texts(css(".aired .badge.danger")) == ["Too soon", "Outside hours", "Wrong day"]
    expect tab.texts(css(".stats dd")) == ["5", "0", "3", "2"]

    tab.click("Mon, Feb 15, 6:40 am")
    expect tab.is_visible("Accept")
  })
}

fn style_of(tab: BrowserTab, selector: Str) -> Text {
  tab.attribute(css(selector), "style") else ""
}

// The drawing runs from 5 am to 8 pm, so an hour is a fifteenth of its width.
test "the drawing puts each mention at its time" with scenarios, test_tabs {
  at_station(() => {
    tab = open_statement()
    expect tab.texts(css(".timeline b")) == ["Mon", "Tue", "Wed", "Thu", "Fri", "Sat"]
    expect tab.texts(css(".axis span")) == ["6 am", "9 am", "12 pm", "3 pm", "6 pm"]
    expect style_of(tab, ".axis span:first-child").contains("left: 6.67%")
    expect style_of(tab, ".counts[aria-label='8:00 am, ann: Counts']").contains("left: 20%")
    expect style_of(tab, "[aria-label=Saturday] .missed").contains("left: 20%")

    expect style_of(tab, "[aria-label=Monday] .gap:nth-child(4)").contains("width: 3.33%")

    morning = style_of(tab, "[aria-label=Tuesday] .hours:first-child")
    expect morning.contains("left: 6.67%") and morning.contains("width: 26.67%")
    expect [".track .hours", ".track .gap", ".track .counts", ".track .missed", ".track .dot"].map(
      it => tab.count(css(it))
    ) == [10, 2, 2, 3, 6]
  })
}

test "a statement downloads as a spreadsheet" with scenarios, test_tabs {
  at_station(() => {
    tab = open_statement()
    tab.click("Download")
    file = tab.downloads()[0]
    lines = file.text().lines()
    expect file.name == "Tires 2027-02-15.csv" and lines.size == 7
    expect lines[2] == "Tires,2027-02-15,7:00 am,ann,Accepted,Counts,"
    expect lines[6] == "Tires,2027-02-20,8:00 am,bo,Accepted,Wrong day,Their days are Mon–Fri."

    tab.click("Forecast")
    tab.click("Download")
    expect tab.downloads()[1].text().lines()[1]
      == "Tires,2027-02-15,6:40 am,bo,Handed in,Should count,"
  })
}

test "a busy sponsor's statement has every mention, and their card a plain bar"
    with scenarios, test_tabs {
  at_station(() => {
    (ann, admin) = (joined("ann"), signed_in("admin"))
    tires = add_sponsor(admin, "Tires", Terms { ..drive_time(70), gap: 1 }, week: march_1)
    times = List.filled_by(60, minute => "07:{minute.zero_pad(2)}")
    _ = accepted(ann, "03-01", tires, times.map(time => time[..]))
    tab = admin.open_tab("/weeks/2027-03-01/{tires}")
    expect tab.count(css(".aired tbody tr")) == 60
    expect tab.texts(css(".stats dd"))[3..] == ["60", "10"]
    tab.visit("/")
    expect tab.attribute(css("progress"), "aria-label") == "60 of 70"
  })
}

// Bo's 7:10 counts, and would be too soon only if Ann's 7:00 were accepted.
test "a log, a week and a download each say when they go by a log that isn't accepted"
    with scenarios, test_tabs {
  at_station(() => {
    (admin, tires) = (signed_in("admin"), add_tires())
    _ = handed_in(joined("ann"), "02-15", tires, ["07:00"])
    tab = admin.open_tab("/logs/{handed_in(joined("bo"), "02-15", tires, ["07:10"])}")
    match each(0, 1, 2) {
      0 => expect tab.is_visible("Too soon") and tab.screen().contains("forecast")
      1 => {
        tab.visit("/weeks?of=2027-02-15&basis=logged")
        expect tab.texts(css(".stats dd"))[2] == "1" and tab.screen().contains("forecast")
      }
      else => {
        tab.visit("/weeks/2027-02-15/{tires}?basis=logged")
        tab.click("Download")
        expect tab.downloads()[0].name == "Tires 2027-02-15 forecast.csv"
      }
    }
  })
}

test "a forecast stays one from screen to screen, even if it's asked for by basis=logged"
    with scenarios, test_tabs {
  at_station(() => {
    (admin, tires, word) = (signed_in("admin"), add_tires(), each("forecast", "logged"))
    _ = handed_in(joined("ann"), "03-01", tires, ["07:00"])
    expect admin.post("/_calls/weeks/report", "\{\"basis\":\"{word}\"\}").contains(`"counted":1`)
    tab = admin.open_tab("/weeks?basis={word}")
    expect tab.texts(css("[aria-pressed=true]")) == ["Forecast"]
    tab.click("Tires")
    tab.reload()
    expect tab.texts(css(".aired .badge")) == ["Should count"]
    tab.click("All sponsors")
    expect tab.is_visible(css(".forecast"))

    tab.visit("/weeks/2027-03-01/{tires}?basis={word}")
    for (button, badge) in [("Accepted logs", "Not accepted"), ("Forecast", "Should count")] {
      tab.click(button)
      tab.reload()
      expect tab.texts(css(".aired .badge")) == [badge]
    }
  })
}

test "a returned log is judged on its own screen alone, until it's handed in again"
    with scenarios, test_tabs {
  at_station(() => {
    (ann, bo, admin) = (joined("ann"), joined("bo"), signed_in("admin"))
    tires = add_sponsor(admin, "Tires", drive_time(2), week: march_1)
    anns = returned(ann, "03-01", tires, ["07:00", "08:00"])
    bos = handed_in(bo, "03-01", tires, ["07:10"])
    (list, anns_tab, bos_tab) =
      (bo.open_tab("/"), ann.open_tab("/logs/{anns}"), bo.open_tab("/logs/{bos}"))
    expect figures_on(list) == ["1 left of 2"] and figures_on(bos_tab) == ["Should count"]
    expect figures_on(anns_tab) == ["Should count", "Should count"]
    expect anns_tab.has_text(css(".forecast"), "The list leaves these mentions out until they're")
    expect not bos_tab.has_text(css(".forecast"), "leaves these")

    statement = admin.open_tab("/weeks/2027-03-01/{tires}?basis=logged")
    expect statement.texts(css(".aired .badge")) == ["Not accepted", "Should count", "Not accepted"]
    expect statement.count(css("td", text: "Its log was returned.")) == 2

    anns_tab.click("Hand in")
    expect becomes_true(5s, () => list.is_visible("Done for the week"))
    expect becomes_true(5s, () => figures_on(bos_tab) == ["Too soon"])
    expect not anns_tab.has_text(css(".forecast"), "leaves these")
  })
}

fn figures_on(tab: BrowserTab) -> List<Text> {
  tab.texts(css(".stats dd, .figures strong, .mentions .badge"))
}

test "a screen says that it's a forecast exactly when an unaccepted log can change its figures"
    with scenarios, test_tabs {
  set_time_limit(2m)
  at_station(() => {
    (ann, bo, admin, tires) = (joined("ann"), joined("bo"), signed_in("admin"), add_tires())
    (final, waiting) =
      (accepted(bo, "03-01", tires, ["07:10"]), handed_in(bo, "03-01", tires, ["08:10"]))
    var addresses: List<Text> = ["/", "/logs/{final}", "/logs/{waiting}"]
    for basis in Basis.all {
      addresses.push("/weeks?basis={basis.name}")
      addresses.push("/weeks/2027-03-01/{tires}?basis={basis.name}")
    }

    tabs = addresses.map(address => admin.open_tab(address))
    before = tabs.map(figures_on)
    status = each(Status.draft, Status.handed_in)
    anns = drafted(ann, "03-01", tires, ["06:00", "07:00", "08:00"])
    if status is not :draft { hand_in(ann, anns) }
    for i, tab in tabs {
      tab.reload()
      is_forecast = figures_on(tab) != before[i]
      expect tab.count(css(".forecast:not(.screen-only)")) == if is_forecast { 1 } else { 0 }
      if tab.is_visible("Download") {
        tab.click("Download")
        expect tab.downloads().last()?.name.contains("forecast") == is_forecast
      }

      for notice in tab.texts(css(".forecast")) {
        expect notice.contains("goes by accepted logs, handed-in logs and this week's drafts")
      }
    }

    // Once it's returned, it changes none of them.
    if status is :draft { hand_in(ann, anns) }
    admin.send(Server.review.send_back(seen(admin, anns), "No"))
    for tab in tabs { tab.reload() }
    expect tabs.map(figures_on) == before
  })
}
