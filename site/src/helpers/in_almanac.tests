// Working the almanac.
import test_tabs { BrowserTab, css }
import ../rules/calendar { Date, Month, date_name, month_of }
import ./texts { text_of }

pub fn date_named(name: Str) -> Date {
  List.filled_by(365, date => date_name(date)).find(name) else panic("there's no {name}")
}

// The square of a date such as "17 March" in the open almanac, which is turned to that month.
pub fn turn_to(tab: BrowserTab, name: Str) -> Text {
  date = date_named(name)
  heading = text_of(tab, ".months h2")
  shown =
    Month.all.find_where(month => heading.starts_with(month.title)) else panic("it isn't open")
  months = Int(month_of(date)) - shown
  for _ in 0..months.abs() {
    tab.click(if months > 0 { "Next month" } else { "Previous month" })
  }

  "#date-{date}"
}

// Presses a date in the open almanac, and gives what it says to that.
pub fn press_date(tab: BrowserTab, name: Str) -> Text {
  tab.click(css(turn_to(tab, name)))
  text_of(tab, "#notice")
}

pub fn book_parties(tab: BrowserTab, names: [Str]) {
  tab.click("Plan a party")
  for name in names {
    expect press_date(tab, name) == "The village is invited for {name}!"
  }

  tab.click("Close")
}

pub fn parties_booked(tab: BrowserTab) -> Text {
  tab.click("Plan a party")
  names = text_of(tab, ".booked strong")
  tab.click("Close")
  names
}
