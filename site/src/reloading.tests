import random
import test_tabs { BrowserTab, open_blank_tab, open_tab }
import ./helpers { Change, choose_two_valves, draw, make, text_of }

with test_tabs

fn draw_line(tab: BrowserTab) { draw(tab, [(100, 60), (900, 60)]) }

test "Undo brings a drawing back after a reload, and after another" {
  tab = open_tab("/")
  draw_line(tab)
  tab.click("Trumpet")
  tab.click("Trombone")
  tab.reload()
  expect text_of(tab, ".length") == "1,895 mm" and tab.is_enabled("Undo")
  tab.click("Undo")
  expect text_of(tab, ".length") == "2,255 mm" and text_of(tab, ".casing") == "1 | 2 | 3"
  tab.click("Undo")
  expect text_of(tab, ".length") == "800 mm"
  tab.reload()
  expect text_of(tab, ".length") == "800 mm"
  tab.click("Undo")
  expect text_of(tab, ".length") == "2,530 mm" and tab.is_disabled("Undo")
}

test "a later visit can undo a change to a friend's horn, and then get one's own back" {
  own = open_tab("/")
  draw_line(own)
  linked = open_tab("/#horn=100.50.80.0." + "0".repeat(99))
  linked.type("Flare", "30")
  linked.close()
  own.close()
  tab = open_tab("/")
  expect text_of(tab, ".length") == "500 mm" and tab.value("Flare") == "30"
  expect tab.is_enabled("Undo")
  tab.click("Undo")
  expect text_of(tab, ".length") == "500 mm" and tab.value("Flare") == "80"
  tab.click("Undo")
  expect text_of(tab, ".length") == "800 mm"
}

// The page as a reload would find it. It's in another browser, so the two don't hear each other.
fn visit_later(tab: BrowserTab) -> BrowserTab {
  later = open_blank_tab(browser: "later")
  for key in tab.stored_keys(:local) { later.store(:local, key, tab.stored(:local, key)) }
  later.visit("/")
  later
}

// The length, the valves and the notes of the horn, and then of each that Undo brings back.
fn undo_all(tab: BrowserTab) -> List<Text> {
  var horns = List<Text>()
  loop {
    horns.push(text_of(tab, ".length, .adds, .note"))
    if tab.is_disabled("Undo") { return horns }
    tab.press("ctrl+z")
  }
}

test "after any change, a later visit can undo the same horns" {
  set_time_limit(120s)
  tab = open_tab("/")
  choose_two_valves(tab)
  make(tab, each(Change.all))
  later = visit_later(tab)
  expect undo_all(later) == undo_all(tab)
}

type Move = surprise | flare | undo | redo | link | other_tab | reload

test "so can one after any session, however it ends" {
  set_time_limit(120s)
  last = each(Move.surprise, Move.flare, Move.undo, Move.redo)
  var moves = Move.all[..] + Move.all, dice = random.new(Int(last))
  dice.shuffle(edit moves)
  tab = open_tab("/")
  for i, move in moves + [:surprise, :surprise, :undo, last] {
    match move {
      :surprise => tab.click("Surprise me")
      :flare => tab.type("Flare", "{i}")
      :undo => tab.press("ctrl+z")
      :redo => tab.press("ctrl+shift+z")
      :link => tab.visit("/#horn=100.50.80.0." + "0".repeat(99 + i))
      :other_tab => {
        other = open_tab("/")
        other.click("Surprise me")
        other.close()
      }
      :reload => tab.reload()
    }
  }

  later = visit_later(tab)
  expect undo_all(later) == undo_all(tab)
}
