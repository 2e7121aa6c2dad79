// Steps that several page tests take.
import test_tabs { BrowserTab, css, open_tab }
import ../fixtures { short_report }

// Moves the cursor to an hour of Monday, which is where it starts.
pub fn go_to(tab: BrowserTab, hour: Int) {
  tab.press_in(css("#hours"), "home")
  for _ in 0..hour { tab.press("right") }
}

// Paints Monday's hours from `first` to `last`, with the keyboard.
pub fn paint(tab: BrowserTab, swatch: Str, first: Int, last: Int) {
  tab.click(css("button.swatch", text: swatch))
  go_to(tab, first)
  for _ in first..last { tab.press("shift+right") }
  tab.press("space")
}

pub fn enter_limit(tab: BrowserTab, text: Str) {
  tab.type("Largest suggested change", text)
  tab.focus(css("#reach"))
}

// Each cell that shows a figure, as its slot and that figure.
pub fn painted_hours(tab: BrowserTab) -> Text {
  var found = List<Text>()
  for slot, figure in tab.texts(css(".cell")) {
    if not figure.is_empty() { found.push("{slot}:{figure}") }
  }

  found.join(" ")
}

// These two weeks average out to a Monday that costs $305, and a Tuesday that costs $50. Monday has
// a lucky sale at 03:00, poor hours at 09:00 and 22:00, and a good one at 20:00.
pub const small_report = """
  Day,Hour,Clicks,Cost,Sales
  Mon,3,10,10,230
  Mon,9,200,200,300
  Mon,20,200,200,1080
  Mon,22,200,200,220
  Tue,10,60,40,200
  Tue,11,60,60,100
  """

// Opens the page on that report, with a budget of $100 a day.
pub fn open_small_week() -> BrowserTab { open_report(small_report, 100, weeks: 2) }

// Monday is unseen from noon on, and each of those hours is estimated to sell $120 for $30.
pub fn open_short_report(daily_budget: Int) -> BrowserTab {
  open_report(short_report, daily_budget, old_budget: 240)
}

// A report that has dates needs no weeks.
pub fn open_report(
  report: Str,
  daily_budget: Int,
  weeks: Int? = none,
  old_budget: Int? = none,
) -> BrowserTab {
  tab = open_tab("/")
  tab.click("Paste a report")
  tab.paste("Report", report)
  if weeks is some(count) { tab.type(css("#weeks"), "{count}") }
  if old_budget is some(amount) { tab.type(css("#old-budget"), "{amount}") }
  tab.type(css("#daily-budget"), "{daily_budget}")
  tab.click("Use this report")
  tab
}
