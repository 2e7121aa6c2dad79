import random
import test_tabs { BrowserTab, css, open_tab, wait }
import ./steps { paint, painted_hours }

with test_tabs

test "the first visit shows a week whose evenings go dark" {
  tab = open_tab("/")
  expect tab.count(css(".cell")) == 168
  expect tab.count(css(".ending.dry")) == 6
  expect tab.is_visible(css("#hour-20.missed")) and tab.is_visible(css("#hour-3.evidence-thin"))
}

test "a drag paints a block, on a desk or a phone, and is one step to undo" {
  tab = open_tab("/")
  tab.resize(each(1400, 390), 1800)
  tab.drag(css("#hour-34"), css("#hour-9"))
  expect painted_hours(tab) == "9:−40 10:−40 33:−40 34:−40"
  tab.click("Undo")
  expect painted_hours(tab) == "" and tab.is_disabled("Undo")
  tab.click("Redo")
  tab.reload()
  expect painted_hours(tab) == "9:−40 10:−40 33:−40 34:−40"
}

test "a stroke moves the forecast before it ends, and Escape takes it back" {
  tab = open_tab("/")
  tab.resize(1400, 1000)
  endings = tab.texts(css(".ending"))
  tab.point_at(css("#hour-1"), 5.0, 5.0)
  tab.pointer_down()
  tab.point_at(css("#hour-0"), -30.0, -30.0)
  expect painted_hours(tab) == "0:−40 1:−40" and tab.texts(css(".ending")) != endings
  tab.press("escape")
  tab.pointer_up()
  expect painted_hours(tab) == "" and tab.texts(css(".ending")) == endings
}

test "a touch that turns into a scroll paints nothing, and the next tap works" {
  tab = open_tab("/")
  tab.resize(390, 1800)
  tab.finger_down(css("#hour-9"), 5.0, 5.0)
  tab.cancel_touch()
  expect painted_hours(tab) == ""
  tab.tap(css("#hour-30"))
  expect painted_hours(tab) == "30:−40"
}

test "the arrow keys follow the grid, whichever way it's turned" {
  (width, expected) = each((1400, "44:−40"), (390, "21:−40"))
  tab = open_tab("/")
  tab.resize(width, 900)
  tab.press_in(css("#hours"), "down")
  tab.press("enter")
  expect painted_hours(tab) == expected
}

test "a selection that's left behind isn't painted" {
  tab = open_tab("/")
  tab.press_in(css("#hours"), "shift+right")
  expect painted_hours(tab) == "20:−40 21:−40"
  tab.focus("Bid change")
  expect painted_hours(tab) == "" and tab.is_disabled("Undo")
}

test "painting the same thing twice is one step, and so is clearing" {
  tab = open_tab("/")
  for _ in 0..2 { paint(tab, "Off", 0, 1) }
  tab.click("Clear bids")
  expect painted_hours(tab) == ""
  tab.click("Undo")
  expect painted_hours(tab) == "0:Off 1:Off"
  tab.click("Undo")
  expect tab.is_disabled("Undo") and tab.is_disabled("Clear bids")
}

test "the slider sets any bid, and the eye paints none" {
  tab = open_tab("/")
  tab.click("Look without painting")
  tab.press_in(css("#hours"), "space")
  expect painted_hours(tab) == ""
  tab.type("Bid change", "85")
  tab.press_in(css("#hours"), "space")
  expect painted_hours(tab) == "20:+85"
}

test "two tabs add to the same grid, and neither can undo the other's work" {
  (one, other) = (open_tab("/"), open_tab("/"))
  paint(one, "+20%", 1, 1)
  paint(other, "Off", 2, 2)
  expect painted_hours(one) == "1:+20 2:Off" and one.is_disabled("Undo")
}

test "a cell's color shows which way its bid goes, and how far" {
  tab = open_tab("/")
  paint(tab, "−60%", 0, 0)
  paint(tab, "+20%", 1, 1)
  expect tab.texts(css(".cell.lowered")) == ["−60"]
  expect (tab.attribute(css("#hour-0"), "style") else "").contains("--strength: 60")
}

test "a second finger doesn't take over a stroke" {
  tab = open_tab("/")
  tab.resize(1400, 1000)
  tab.finger_down(css("#hour-9"), 5.0, 5.0)
  tab.finger_down(css("#hour-60"), 5.0, 5.0, finger: 2)
  tab.finger_up(finger: 2)
  tab.finger_up()
  expect painted_hours(tab) == "9:−40"
}

test "the keys keep the cursor in sight" {
  set_time_limit(120s)  // It presses 42 keys, and each may scroll the page.
  (width, height) = each((700, 450), (1000, 250))
  tab = open_tab("/")
  tab.resize(width, height)
  for key in ["home", "end", "up", "down", "left", "right"] {
    for _ in 0..7 { tab.press_in(css("#hours"), key) }
    cursor = tab.bounding_box(css(".cell.current"))
    expect 0.0 <= cursor.y and cursor.y + cursor.height <= F64(height)
    expect not cursor.overlaps(tab.bounding_box(css(".day-labels")))
  }
}

test "a click straight after typing a budget paints the hour that was pressed" {
  tab = open_tab("/")
  tab.resize(each(700, 320), 1024)
  tab.click("Apply suggestions")
  tab.type("Monday's budget", "900")
  expect tab.texts(css("#hour-52, #hour-53")) == ["", "−50"]
  tab.hover(css("#hour-53"))
  tab.pointer_down()
  wait(100ms)
  tab.pointer_up()
  for _ in 0..2 {
    expect tab.texts(css("#hour-52, #hour-53")) == ["", "−40"]
    tab.type("Day to chart", "monday")
    expect tab.is_visible("Budget $900.00")
    tab.reload()
  }

  expect tab.value("Monday's budget") == "900.00"
}

// Points at a place in the window, wherever the grid has got to.
fn point_in_window(tab: BrowserTab, x: F64, y: F64) {
  grid = tab.bounding_box(css("#hours"))
  tab.point_at(css("#hours"), x - grid.x, y - grid.y)
}

test "a click paints only the hour that was pressed, however the page moves or the hand shakes" {
  set_time_limit(120s)  // It lays out a very tall page again for each entry and click.
  width = each(320, 390, 700, 860, 900, 1400)
  tab = open_tab("/")
  tab.resize(width, 3200)
  tab.click("Apply suggestions")
  tab.type("Bid change", "85")
  (work, before) = (tab.stored(:local, "work"), tab.texts(css(".cell")))
  var noise = random.new(width)

  // Each entry changes the words above the grid, and is only taken at the press.
  for (field, entry) in [
    ("Monday's budget", "900"),
    ("Sunday's budget", "8888888"),
    ("Friday's budget", "400"),
    ("Minimum clicks", "5"),
  ] {
    tab.store(:local, "work", work)
    tab.type(field, entry)

    // The gap round a cell belongs to its hour too.
    slot = noise.below(168)
    cell = tab.bounding_box(css("#hour-{slot}"))
    x = cell.x + [-0.4, cell.width / 2.0, cell.width - 1.0][noise.below(3)]
    y = cell.y + [-0.4, cell.height / 2.0, cell.height - 1.0][noise.below(3)]
    point_in_window(tab, x, y)
    tab.pointer_down()
    shake = [-4.0, 0.0, 4.0][noise.below(3)]
    point_in_window(tab, x + shake, y + shake)
    tab.pointer_up()

    expect tab.texts(css(".cell"))
      == List<Text>.filled_by(168, at => if at == slot { "+85" } else { before[at] })
    expect tab.value(field).trim_suffix(".00") == entry
  }
}

test "a drag goes from the hour that was pressed to the one under the pointer, though the page moves" {
  tab = open_tab("/")
  tab.resize(700, 1024)
  tab.click("Apply suggestions")
  tab.type("Bid change", "85")
  tab.type("Monday's budget", "900")
  tab.hover(css("#hour-53"))
  tab.pointer_down()
  tab.point_at(css("#hour-55"), 5.0, 15.0)
  expect tab.count(css(".cell", text: "+85")) == 3
  tab.point_at(css("#hour-54"), 5.0, 15.0)
  tab.pointer_up()
  expect tab.count(css(".cell", text: "+85")) == 2
  expect tab.texts(css("#hour-53, #hour-54")) == ["+85", "+85"]
}

test "a press becomes a drag once it has moved more than 8 pixels" {
  (distance, expected) = each((8.0, "9:−40"), (9.0, "9:−40 10:−40"))
  tab = open_tab("/")
  tab.resize(1400, 1000)
  cell = tab.bounding_box(css("#hour-9"))
  (x, y) = (cell.x + cell.width - 2.0, cell.y + cell.height / 2.0)
  point_in_window(tab, x, y)
  tab.pointer_down()
  point_in_window(tab, x + distance, y)
  tab.pointer_up()
  expect painted_hours(tab) == expected
}
