import test_tabs { BrowserTab, css, open_tab }
import ./steps { open_short_report, open_small_week, paint }

with test_tabs

const about_work =
  "Your saved report, bids and budgets couldn't be read, so the sample was loaded instead."

const about_settings =
  "Your saved settings couldn't be read, so the default curve, evidence settings, "
    + "profit margin, largest suggested change and traffic in unseen hours were loaded instead."

fn notices(tab: BrowserTab) -> List<Text> { tab.texts(css("#damage p")) }

fn damage(tab: BrowserTab, name: Str, sound: Str, broken: Str) {
  saved = tab.stored(:local, name) else panic("it should have been saved")
  tab.store(:local, name, saved.replace(sound, broken), is_heard: false)
}

test "damaged bids are announced, and the sound settings are kept" {
  tab = open_small_week()
  tab.click("Steep")
  damage(tab, "work", `"bids":[0`, `"bids":[500`)
  tab.reload()
  expect notices(tab) == [about_work]
  expect tab.is_visible("Sample data") and tab.attribute("Steep", "aria-pressed") == "true"
}

test "damaged settings are announced, and the sound work is kept" {
  tab = open_small_week()
  tab.click("Steep")
  (sound, broken) = each(
    (`"margin":100`, `"margin":0`),
    (`"limit":100`, `"limit":25`),
    (`"unseen_traffic":100`, `"unseen_traffic":201`),
  )
  damage(tab, "assumptions", sound, broken)
  tab.reload()
  expect notices(tab) == [about_settings]
  expect tab.texts(css(".now"))[0] == "$407.50"
    and tab.attribute("Typical", "aria-pressed") == "true"
}

test "a first visit has no notice, and one outlasts the next saves, until it's dismissed" {
  tab = open_tab("/")
  expect not tab.is_visible(css("#damage"))
  tab.store(:local, "work", "")
  tab.store(:local, "assumptions", "null")
  tab.reload()
  paint(tab, "Off", 0, 0)
  tab.click("Steep")
  expect notices(tab) == [about_work, about_settings]
  tab.click("Dismiss")
  expect not tab.is_visible(css("#damage"))
  tab.reload()
  expect not tab.is_visible(css("#damage"))
}

test "a page that's already open keeps its work through damage, and has no loss to announce" {
  tab = open_small_week()
  tab.click("Steep")
  for hour, is_heard in [true, false] {
    for name in ["work", "assumptions"] { tab.store(:local, name, "[", is_heard: is_heard) }
    paint(tab, "Off", hour, hour)
    tab.type(css("#price-share"), "{hour * 5}")
    expect notices(tab).is_empty()
  }

  tab.reload()
  expect notices(tab).is_empty() and tab.texts(css(".now"))[0] == "$407.50"
  expect tab.attribute("Steep", "aria-pressed") == "true"
}

test "counts of dates that no report could give are damage" {
  tab = open_short_report(1000)
  sound = tab.stored(:local, "work") else panic("it should have been saved")
  monday = `"dates_seen":[` + "1,".repeat(12)

  // There are more dates than were covered, a gap before a seen hour, and no seen hour at all.
  for counts in ["2,".repeat(12), "1,0,".repeat(6), "0,".repeat(12)] {
    tab.store(:local, "work", sound.replace(monday, `"dates_seen":[` + counts))
    tab.reload()
    expect notices(tab) == [about_work]
  }
}
