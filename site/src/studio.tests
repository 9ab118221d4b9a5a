import test_tabs { css, open_tab }
import ./gestures { hand_line, headline, open_page, scribble_one_loop, strand, swirl }
import ./hands { circle }

with test_tabs

test "a plate that was drawn over comes back finished, with its rhythm and sliders" {
  set_time_limit(2m)
  tab = open_page()
  expect tab.is_disabled("Earlier plate") and tab.is_disabled("Later plate")
  tab.click("Eights")
  tab.click("1 : 2")
  tab.type("Twist", "90")
  tab.click("Finish")
  web = strand(tab, 40)

  scribble_one_loop(tab)
  loop_line = hand_line(tab)
  tab.click("Earlier plate")
  expect headline(tab) == "The plate is finished." and strand(tab, 40) == web
  expect tab.texts(css(".choices [aria-pressed=true]")) == ["1 : 2"]

  tab.click("Later plate")
  expect hand_line(tab) == loop_line and tab.is_disabled("Later plate")
}

test "the keys go back and forth between plates" {
  tab = open_tab("/")
  opening = hand_line(tab)
  tab.click("Loops")
  tab.press("ctrl+z")
  tab.press("ctrl+z")
  expect hand_line(tab) == opening
  tab.press("ctrl+shift+z")
  expect strand(tab, 0)[0] == Example.loops.stroke().end()
}

test "the keys leave the plates alone while a stroke is being drawn" {
  set_time_limit(2m)
  tab = open_page()
  tab.click("Loops")
  swirl(tab, 0.4, t => circle(2000.0, t))
  tab.press("ctrl+z")
  tab.press("escape")
  tab.pointer_up()
  expect tab.is_enabled("Earlier plate") and tab.is_disabled("Later plate")
}

test "a scribble can still be found after going back from it and watching an example" {
  set_time_limit(2m)
  tab = open_page()
  scribble_one_loop(tab)
  scribbled = hand_line(tab)
  tab.click("Earlier plate")
  tab.click("Loops")
  expect tab.is_enabled("Later plate")
  tab.click("Later plate")
  expect hand_line(tab) == scribbled
}
