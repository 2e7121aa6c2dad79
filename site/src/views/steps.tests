// Steps that several page tests take.
import test_tabs { BrowserTab, css, open_tab }
import ../fixtures { short_report, small_report }

// Moves the cursor to an hour of Monday, which is where it starts.
pub fn go_to(tab: BrowserTab, hour: Int) {
  tab.press_in(css("#hours"), "home")
  for _ in 0..hour { tab.press("right") }
}

// Paints Monday's hours from `first` to `last`, with the keyboard.
pub fn paint(tab: BrowserTab, swatch: Str, first: Int, last: Int) {
  tab.click(css("button.swatch", text: swatch))
  go_to(tab, first)
  for _ in first..last { tab.press("shift+right") }
  tab.press("space")
}

// A setting is only taken once the focus leaves its field.
pub fn enter(tab: BrowserTab, setting: Str, text: Str) {
  tab.type(setting, text)
  tab.focus(css("#reach"))
}

// Each cell that shows a figure, as its slot and that figure.
pub fn painted_hours(tab: BrowserTab) -> Text {
  var found = List<Text>()
  for slot, figure in tab.texts(css(".cell")) {
    if not figure.is_empty() { found.push("{slot}:{figure}") }
  }

  found.join(" ")
}

// Opens the page on the small report, with a budget of $100 a day.
pub fn open_small_week() -> BrowserTab { open_report(small_report, 100, weeks: 2) }

// Monday is unseen from noon on, and each of those hours is estimated to sell $120 for $30.
pub fn open_short_report(daily_budget: Int) -> BrowserTab {
  open_report(short_report, daily_budget, old_budget: 240)
}

// A report that has dates needs no weeks.
pub fn open_report(
  report: Str,
  daily_budget: Int,
  weeks: Int? = none,
  old_budget: Int? = none,
) -> BrowserTab {
  tab = open_tab("/")
  tab.click("Paste a report")
  tab.paste("Report", report)
  if weeks is some(count) { tab.type(css("#weeks"), "{count}") }
  if old_budget is some(amount) { tab.type(css("#old-budget"), "{amount}") }
  tab.type(css("#daily-budget"), "{daily_budget}")
  tab.click("Use this report")
  tab
}
