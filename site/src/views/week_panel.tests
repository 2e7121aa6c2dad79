import test_tabs { css, open_tab, role }
import ../evidence { Pooling }
import ../sample
import ./steps { open_small_week, paint, painted_hours }

with test_tabs

test "the return layer pools thin hours, and says nothing of those that stay thin" {
  tab = open_small_week()
  tab.click(role(:tab, "Return"))
  cells = tab.texts(css(".cell"))
  expect [3, 9, 20, 22, 34, 35].map(slot => cells[slot]) == ["", "1.5", "5.4", "1.1", "3.0", "3.0"]
  expect (tab.attribute(css("#hour-20"), "style") else "").contains("--worth: 90%")
}

test "the evidence layer has the clicks behind each hour" {
  tab = open_small_week()
  tab.click(role(:tab, "Evidence"))
  expect tab.texts(css("#hour-3.evidence-thin")) == ["10"]
  expect tab.texts(css("#hour-9.evidence-solid")) == ["200"]
  expect tab.texts(css("#hour-34.evidence-pooled")) == ["120"]
}

test "applying the suggestions paints what was previewed, and sells what was offered" {
  tab = open_tab("/")
  tab.click("Suggested")
  (preview, offer) = (painted_hours(tab), tab.texts(css("#offer")))
  expect tab.count(css(".missed")) == 0 and tab.texts(css(".ending")) == List.filled(7, "Lasts")
  expect tab.count(css(".night")) == 0
  tab.click("Apply suggestions")

  totals = tab.texts(css(".now"))
  expect painted_hours(tab) == preview and offer == ["Would sell {totals[0]} for {totals[1]}"]
  expect tab.texts(css(".evidence-thin")) == List.filled(23, "")
  expect tab.is_visible("Nothing to suggest") and tab.is_disabled("Apply suggestions")
  tab.click("Undo")
  expect painted_hours(tab) == "" and tab.count(css(".missed")) == 29
}

test "bids painted on thin hours are flagged, and can be reset by themselves" {
  tab = open_small_week()
  paint(tab, "+20%", 5, 7)
  expect tab.texts(css("#unfounded")) == ["2 painted hours rest on too little evidence."]
  expect tab.count(css(".cell.unfounded")) == 2
  tab.click("Reset to 0%")
  expect painted_hours(tab) == "7:+20" and not tab.is_visible(css("#unfounded"))
}

test "a bid painted over another layer shows as a tag" {
  tab = open_small_week()
  tab.click(role(:tab, "Return"))
  paint(tab, "+40%", 20, 20)
  expect tab.texts(css("#hour-20 span")) == ["+40", "5.4"]
}

test "night falls at the dry minute, and the star is on the good hour that's missed" {
  tab = open_small_week()
  expect tab.texts(css(".ending"))[..2] == ["Dry 09:57", "Lasts"]
  expect (tab.attribute(css("#hour-9.dusk .night"), "style") else "").contains("--dusk: 95%")
  expect tab.count(css(".cell.unreached")) == 14 and tab.is_visible(css("#hour-10.unreached"))
  expect tab.attribute(css(".cell.missed"), "id") == "hour-20"

  // $4 runs out in the thin hour at 03:00, which no suggestion may touch.
  tab.type("Monday's budget", "4")
  tab.press("enter")
  tab.click("Suggested")
  expect tab.texts(css(".ending"))[0] == "Dry 03:48"
  expect (tab.attribute(css("#hour-3.dusk .night"), "style") else "").contains("--dusk: 80%")
  expect tab.count(css(".cell.unreached")) == 20
  expect tab.attribute(css(".cell.missed"), "id") == "hour-20"
}

test "a bid that's painted on a thin hour isn't shown as a suggestion" {
  tab = open_small_week()
  paint(tab, "+60%", 3, 3)
  tab.click("Suggested")
  expect tab.attribute(css("#hour-3"), "aria-description") is none
  expect tab.texts(css("#hour-3")) == ["+60"] and tab.texts(css("#hour-3 .tag")) == ["+60"]
}

test "as the minimum rises, the hours that fall below it lose their suggestions" {
  tab = open_tab("/")
  tab.click("Apply suggestions")
  tab.click("Suggested")
  for minimum_clicks in [100, 300, 600, 100_000] {
    tab.type("Minimum clicks", "{minimum_clicks}")
    tab.press("enter")
    for slot in 0..168 {
      pool = evidence.pool_for(sample.history, Pooling { minimum_clicks }, slot)
      if pool.clicks >= minimum_clicks { continue }
      expect tab.count(css("#hour-{slot}[aria-description], #hour-{slot} .figure:not(:empty)")) == 0
    }
  }
}

test "Reset to 0% leaves the hours that are off, which stay flagged" {
  tab = open_tab("/")
  paint(tab, "Off", 2, 3)
  paint(tab, "+20%", 4, 4)
  expect tab.texts(css("#unfounded")) == ["3 painted hours rest on too little evidence."]
  tab.click("Reset to 0%")
  expect tab.texts(css("#export tbody td"))[..12].chunks(4).map(row => row.join("|"))
    == ["Mon|00:00–02:00|0%|", "Mon|02:00–04:00|Off|2 thin hours", "Mon|04:00–24:00|0%|"]
  expect tab.texts(css("#unfounded")) == ["2 painted hours rest on too little evidence."]
  expect tab.count(css(".cell.unfounded")) == 2 and not tab.is_visible("Reset to 0%")
}
