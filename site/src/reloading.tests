import test_tabs { BrowserTab, open_tab }
import ./helpers { draw, text_of }

with test_tabs

fn draw_line(tab: BrowserTab) { draw(tab, [(100, 60), (900, 60)]) }

test "Undo brings a drawing back after a reload, and after another" {
  tab = open_tab("/")
  draw_line(tab)
  tab.click("Trumpet")
  tab.click("Trombone")
  tab.reload()
  expect text_of(tab, ".length") == "1,895 mm" and tab.is_enabled("Undo")
  tab.click("Undo")
  expect text_of(tab, ".length") == "2,255 mm" and text_of(tab, ".casing") == "1 | 2 | 3"
  tab.click("Undo")
  expect text_of(tab, ".length") == "800 mm"
  tab.reload()
  expect text_of(tab, ".length") == "800 mm"
  tab.click("Undo")
  expect text_of(tab, ".length") == "2,530 mm" and tab.is_disabled("Undo")
}

test "a later visit can undo a change to a friend's horn, and then get one's own back" {
  own = open_tab("/")
  draw_line(own)
  linked = open_tab("/#horn=100.50.80.0." + "0".repeat(99))
  linked.type("Flare", "30")
  linked.close()
  own.close()
  tab = open_tab("/")
  expect text_of(tab, ".length") == "500 mm" and tab.value("Flare") == "30"
  expect tab.is_enabled("Undo")
  tab.click("Undo")
  expect text_of(tab, ".length") == "500 mm" and tab.value("Flare") == "80"
  tab.click("Undo")
  expect text_of(tab, ".length") == "800 mm"
}
