import test_tabs { css, open_tab, role }
import ./views/steps { open_small_week, paint, painted_hours }

with test_tabs

test "the shortcuts do what the help says" {
  tab = open_tab("/")
  paint(tab, "Off", 0, 0)
  tab.press("ctrl+z")
  expect painted_hours(tab) == ""
  tab.press("ctrl+shift+z")
  expect painted_hours(tab) == "0:Off"

  for (key, bid) in [("]", "−90%"), ("]", "−85%"), ("[", "−90%"), ("[", "Off"), ("[", "Off")] {
    tab.press(key)
    expect tab.texts(css("#brush")) == [bid]
  }

  tab.press("?")
  expect tab.is_visible(role(:dialog, "How it works"))
}

test "the page fits a phone, a tablet and a laptop" {
  tab = open_tab("/")
  tab.click("Apply suggestions")
  for width in [360, 780, 880, 1250] {
    tab.resize(width, 800)
    expect not tab.overflows_horizontally(css("html"))
  }
}

test "saved work that's damaged gives way to the sample" {
  tab = open_tab("/")
  tab.store(:local, "work", `{"budgets":[1],"schedule":{"bids":[500]}}`)
  falling = `{"levels":[0,90,10,80,100,117,131,142,150],"price_share":70}`
  tab.store(:local, "assumptions", "\{\"curve\":{falling},\"pooling\":\{}}")
  tab.reload()
  expect tab.value("Monday's budget") == "400.00" and tab.texts(css(".handle"))[0] == "30"
}

test "no run of clicks and keys breaks the page" {
  set_time_limit(120s)  // It takes 60 steps, and some of them reload the page.
  open_tab("/").run_random_steps(60)
}

test "no stray click on a button loses the report or a hand-drawn curve" {
  set_time_limit(120s)  // It clicks every button on the page.
  tab = open_small_week()
  tab.press_in("Clicks at −50%", "down")
  buttons = "button:not(th button)"
  for label in tab.texts(css(buttons)) {
    button = css(buttons, text: label)
    if label.is_empty() or tab.is_disabled(button) { continue }
    tab.click(button)
    tab.press("escape")
  }

  tab.reload()
  expect not tab.is_visible("Sample data") and tab.texts(css(".handle"))[1] == "56"
}

test "a tab that was frozen doesn't paint over what another saved meanwhile" {
  tab = open_small_week()
  with_report = tab.stored(:local, "work")
  tab.click("Undo")
  tab.store(:local, "work", with_report, is_heard: false)
  paint(tab, "Off", 2, 2)
  expect tab.value("Monday's budget") == "100.00" and painted_hours(tab) == "2:Off"
}

test "every change saves the same thing in a tab that was frozen as in one that wasn't" {
  set_time_limit(120s)  // It restores the work twice for each of eight controls.
  tab = open_small_week()
  paint(tab, "+20%", 0, 0)
  newer = tab.stored(:local, "work")
  for _ in 0..2 { tab.click("Undo") }

  // This older work has something for each of the buttons to do.
  tab.click("Apply suggestions")
  paint(tab, "+20%", 3, 3)
  older = tab.stored(:local, "work")
  for control in [
    css("#hour-5"),
    "Sunday's budget",
    "Give every day Monday's budget",
    "Apply suggestions",
    "Merge similar hours",
    "Reset to 0%",
    "Clear bids",
    "Undo",
  ] {
    outcomes = [true, false].map(is_heard => {
      tab.store(:local, "work", older)
      tab.type("Monday's budget", "300")
      tab.press("enter")
      tab.store(:local, "work", newer, is_heard: is_heard)
      if control == "Sunday's budget" {
        tab.type(control, "7")
        tab.press("enter")
      } else if not is_heard or (tab.is_visible(control) and tab.is_enabled(control)) {
        tab.click(control)
      }

      tab.stored(:local, "work")
    })

    expect outcomes[0] == outcomes[1]
  }
}

test "work goes on when the browser's storage is full, and the page says so" {
  tab = open_small_week()
  tab.set_storage_full(true)
  for hour in [0, 1, 2] { paint(tab, "Off", hour, hour) }
  tab.click("Undo")
  expect painted_hours(tab) == "0:Off 1:Off" and tab.has_text(role(:alert), "couldn't be saved")
}

// These two are written as the page saved them before it had a margin, or codes such as JPY.
fn earlier_work(currency: Str) -> Text {
  hours = `{"clicks":9,"cost":20000,"sales":30000}` + `,{"clicks":0,"cost":0,"sales":0}`.repeat(167)
  [
    `{"report":{"hours":[`,
    hours,
    `],"days_covered":[2,2,2,2,2,2,2],"currency":"`,
    currency,
    `"},"budgets":[12300,1,2,3,4,5,6],"schedule":{"bids":[0,-100,20`,
    ",0".repeat(165),
    `]}}`,
  ].join("")
}

const earlier_settings = `{"curve":{"levels":[0,12,36,66,100,134,166,195,220],"price_share":55},`
  + `"pooling":{"minimum_clicks":40,"reach":1}}`

test "work and settings that were saved earlier open whole, with a margin of 100 and no notice" {
  tab = open_tab("/")
  tab.store(:local, "assumptions", earlier_settings)
  for (currency, symbol) in [("dollar", "$"), ("euro", "€"), ("pound", "£"), ("rupee", "₹")] {
    tab.store(:local, "work", earlier_work(currency))
    tab.reload()
    expect tab.texts(css(".now"))[..2] == ["{symbol}150.00", "{symbol}100.00"]
  }

  expect tab.value("Monday's budget") == "123.00" and painted_hours(tab) == "1:Off 2:+20"
  expect tab.attribute("Steep", "aria-pressed") == "true" and tab.value(css("#price-share")) == "55"
  expect tab.value("Minimum clicks") == "40" and tab.value(css("#reach")) == "1"
  expect tab.value("Profit margin") == "100" and not tab.is_visible(css("#damage"))
  expect tab.value("Traffic in unseen hours") == "100"
  expect tab.value("Largest suggested change") == "100"
  expect tab.is_visible("This report has no old daily budget.")
}

test "settings that were saved before there was a limit keep their margin and traffic" {
  tab = open_tab("/")
  settings = earlier_settings.replace(`}}`, `},"margin":46,"unseen_traffic":50}`)
  tab.store(:local, "assumptions", settings)
  tab.reload()
  expect tab.value("Profit margin") == "46" and tab.value("Traffic in unseen hours") == "50"
  expect tab.value("Largest suggested change") == "100" and not tab.is_visible(css("#damage"))
}
