import test_tabs { open_tab }
import ./example { Example }
import ./testing/gestures { hand_line, open_page, strand, swirl }
import ./testing/hands { circle }

with test_tabs

test "the keys go back and forth between plates" {
  tab = open_tab("/")
  opening = hand_line(tab)
  tab.click("Loops")
  tab.press("ctrl+z")
  tab.press("ctrl+z")
  expect hand_line(tab) == opening
  tab.press("ctrl+shift+z")
  expect strand(tab, 0)[0] == Example.loops.stroke().end()
}

test "the keys leave the plates alone while a stroke is being drawn" {
  set_time_limit(2m)
  tab = open_page()
  tab.click("Loops")
  swirl(tab, 0.4, t => circle(2000.0, t))
  tab.press("ctrl+z")
  tab.press("escape")
  tab.pointer_up()
  expect tab.is_enabled("Earlier plate") and tab.is_disabled("Later plate")
}

test "the keys for the plates still work while Web only has the focus" {
  tab = open_tab("/")
  tab.click("Loops")
  tab.press_in("Web only", "space")
  tab.press("ctrl+z")
  expect tab.is_disabled("Earlier plate") and not tab.is_checked("Web only")
  tab.press("ctrl+shift+z")
  expect tab.is_checked("Web only")
}
