import test_tabs { BrowserTab, css, wait }
import ./testing/gestures {
  chosen_ink, chosen_rhythm, hand_line, headline, link_to, open_page, rack, scribble_circles,
  scribble_one_loop, shows_hand, strand, swirl,
}
import ./testing/hands { circle, draw, eight }

with test_tabs

test "a plate that was drawn over comes back finished, with its rhythm and sliders" {
  set_time_limit(2m)
  tab = open_page()
  expect tab.is_disabled("Earlier plate") and tab.is_disabled("Later plate")
  tab.click("Eights")
  tab.click("1 : 2")
  tab.type("Twist", "90")
  tab.click("Finish")
  web = strand(tab, 40)

  scribble_one_loop(tab)
  loop_line = hand_line(tab)
  tab.click("Earlier plate")
  expect headline(tab) == "The plate is finished." and strand(tab, 40) == web
  expect chosen_rhythm(tab) == "1 : 2"

  tab.click("Later plate")
  expect hand_line(tab) == loop_line and tab.is_disabled("Later plate")
}

test "a scribble can still be found after going back from it and watching an example" {
  set_time_limit(2m)
  tab = open_page()
  scribble_one_loop(tab)
  scribbled = hand_line(tab)
  tab.click("Earlier plate")
  tab.click("Loops")
  expect tab.is_enabled("Later plate")
  tab.click("Later plate")
  expect hand_line(tab) == scribbled
}

test "each plate comes back in its own ink, on the screen and in a saved file" {
  set_time_limit(2m)
  tab = open_page()
  tab.click("Aurora")
  scribble_circles(tab)
  circles = hand_line(tab)
  tab.visit(link_to(draw(4.0, eight), ink: :ivory))
  tab.click("Earlier plate")
  expect hand_line(tab) == circles and chosen_ink(tab) == "Aurora"
  expect tab.attribute(css(".hand"), "stroke") == "#ffb3d1ff"
  tab.click("Later plate")
  eights = hand_line(tab)
  expect eights != circles and chosen_ink(tab) == "Ivory"

  tab.click("Knots")
  expect chosen_ink(tab) == "Ivory"
  tab.click("Blueprint")
  tab.click("Earlier plate")
  expect hand_line(tab) == eights and chosen_ink(tab) == "Ivory"
  tab.click("Save SVG")
  expect tab.downloads()[0].text().contains(`fill="#f6efdf"`)
}

fn swirl_circles(tab: BrowserTab) { swirl(tab, 5.0, t => circle(2500.0, t)) }

test "each plate has its own Web only, and a new scribble starts with the one that it covers" {
  set_time_limit(3m)
  tab = open_page()
  swirl_circles(tab)
  tab.pointer_up()
  first_circles = hand_line(tab)
  tab.click("Eights")
  tab.click("Web only")
  eights = rack(tab)

  swirl_circles(tab)
  expect hand_line(tab) == first_circles
  tab.pointer_up()
  tab.click("Finish")
  expect tab.is_checked("Web only") and not shows_hand(tab) and tab.count(css(".strand")) == 64
  expect rack(tab) != eights

  tab.click("Earlier plate")
  expect rack(tab) == eights and tab.is_checked("Web only") and not shows_hand(tab)
  tab.click("Earlier plate")
  expect hand_line(tab) == first_circles and not tab.is_checked("Web only")
}

test "a refused stroke stays on the paper with Web only, and hands that on to the next plate" {
  set_time_limit(2m)
  tab = open_page()
  tab.click("Web only")
  scribble_one_loop(tab)
  wait(1s)
  expect headline(tab) == "Too little repetition to fit." and hand_line(tab).size > 25
  expect tab.is_checked("Web only")
  tab.click("Loops")
  tab.click("Finish")
  expect tab.is_checked("Web only") and not shows_hand(tab)
}
