import test_tabs { css, open_tab, wait }
import ./gestures { headline, strand }

with test_tabs

test "a friend who opens a copied link sees the same plate being drawn" {
  tab = open_tab("/")
  tab.click("Knots")
  tab.click("1 : 2")
  tab.type("Drift", "15")
  tab.click("Aurora")
  tab.click("Finish")
  tab.click("Copy link")
  expect tab.has_text(css(".toasts"), "Copied.")

  (_, some(plate)) = (tab.copied() else "").cut('#') else panic("no link was copied")
  friend = open_tab("/#{plate}", browser: "friend")
  wait(1s)
  expect headline(friend) == "First, the hand."
  friend.click("Finish")
  expect strand(friend, 50) == strand(tab, 50)
  expect friend.texts(css("[aria-pressed=true]")) == ["1 : 2", "Aurora"]
}

test "a broken link says so, and the page opens as usual" {
  tab = open_tab("/#AgSEAqAB")
  expect tab.has_text(css(".toasts"), "That link's plate couldn't be read.")
  expect headline(tab) == "Swirl a few loops on the paper."
}
