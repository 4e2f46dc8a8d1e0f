// Copying a horn's link, and following one.
import test_tabs { open_blank_tab, open_tab }
import ./helpers { copy_link, open_as_friend, straight_horn_link, text_of }

with test_tabs

test "a friend who follows the link gets the same horn" {
  tab = open_tab("/")
  tab.click("Trumpet")
  tab.type("Flare", "55")
  friend = open_as_friend(copy_link(tab))
  expect text_of(friend, ".note") == text_of(tab, ".note") and friend.value("Flare") == "55"
}

test "a linked horn doesn't replace one's own until it's changed" {
  tab = open_tab("/")
  tab.click("Trombone")
  tab.visit(straight_horn_link(500))
  expect text_of(tab, ".length") == "500 mm"
  expect text_of(open_tab("/"), ".length") == "1,895 mm"

  tab.click("Hunting horn")
  tab.reload()
  expect text_of(tab, ".length") == "3,370 mm" and tab.address() == "/"
}

test "a damaged link or save leaves the first horn" {
  tab = open_blank_tab()
  tab.store(:local, "horn", `"1.2.3"`)
  tab.visit(straight_horn_link(500)[..40])
  expect text_of(tab, ".length") == "2,530 mm"
  expect tab.is_visible("That link’s horn is damaged. It may have been cut short.")
}

test "a link that's cut short in its tube is refused, and isn't shown as a shorter horn" {
  tab = open_tab("/")
  tab.click("Trumpet")
  friend = open_as_friend(copy_link(tab)[..302])
  expect text_of(friend, ".length") == "2,530 mm"
  expect friend.is_visible("That link’s horn is damaged. It may have been cut short.")
}
