// What a reload brings back, and what the address holds.
import test_tabs { css, open_tab, wait }
import ./example { Example }
import ./testing/gestures {
  chosen_ink, hand_line, headline, link_to, open_page, open_plate, scribble, scribble_circles,
  scribble_one_loop, shows_hand, strand,
}
import ./testing/hands { draw, eight }

with test_tabs

test "a reload brings back the plate with its rhythm, sliders and ink, or a refused stroke" {
  set_time_limit(2m)
  tab = open_page()
  scribble(tab, 4.0, eight)
  tab.click("1 : 2")
  tab.type("Drift", "15")
  tab.click("Aurora")
  tab.click("Finish")
  (hand, web) = (hand_line(tab), [0, 30, 63].map(index => strand(tab, index)))
  tab.reload()
  tab.click("Finish")
  expect hand_line(tab) == hand and [0, 30, 63].map(index => strand(tab, index)) == web
  expect tab.texts(css("[aria-pressed=true]")) == ["1 : 2", "Aurora"] and tab.value("Drift") == "15"

  scribble_one_loop(tab)
  circle = hand_line(tab)
  tab.reload()
  wait(3s)
  expect hand_line(tab) == circle and tab.count(css(".strand")) == 0
  expect headline(tab) == "Too little repetition to fit."
}

test "a scribble over a link's plate takes its place in the address, and adds no step for Back" {
  set_time_limit(2m)
  tab = open_plate(draw(1.0, eight))
  earlier_address = tab.address()
  tab.visit(link_to(draw(4.0, eight)))
  scribble_circles(tab)
  tab.click("1 : 1")
  tab.type("Twist", "90")
  tab.click("Blueprint")
  tab.click("Finish")
  circles = hand_line(tab)

  friend = open_tab(tab.address(), browser: "friend")
  friend.click("Finish")
  expect hand_line(friend) == circles and chosen_ink(friend) == "Blueprint"
  tab.reload()
  tab.click("Finish")
  expect hand_line(tab) == circles
  tab.back()
  expect tab.address() == earlier_address
}

test "each tab keeps its own plate, and a fresh visit opens as ever" {
  (first, second) = (open_tab("/"), open_tab("/"))
  first.click("Ivory")
  second.click("Knots")
  second.click("Aurora")
  first.reload()
  second.reload()
  expect (chosen_ink(first), chosen_ink(second)) == ("Ivory", "Aurora")

  fresh = open_tab("/")
  wait(1s)
  expect fresh.address() == "/"
  fresh.reload()
  expect headline(fresh) == "Swirl a few loops on the paper." and chosen_ink(fresh) == "Midnight"
}

test "the browser's Back and Forward show each plate as it was left" {
  tab = open_tab("/")
  tab.click("Knots")
  tab.click("Aurora")
  tab.visit(link_to(Example.eight.stroke(), ink: :ivory))
  tab.click("1 : 2")
  tab.back()
  expect tab.texts(css("[aria-pressed=true]")) == ["As drawn", "Aurora"]
  tab.forward()
  expect tab.texts(css("[aria-pressed=true]")) == ["1 : 2", "Ivory"]
}

// A browser may put a checkbox back as it was, which mustn't switch the plate that's being left.
test "the browser's Back and Forward don't carry Web only from one plate to another" {
  set_time_limit(2m)
  tab = open_page()
  tab.click("Web only")
  tab.visit(link_to(Example.eight.stroke()))
  tab.back()
  wait(1s)
  tab.click("Finish")
  expect tab.is_checked("Web only") and not shows_hand(tab)
  tab.click("Earlier plate")
  expect chosen_ink(tab) == "Ivory" and not tab.is_checked("Web only") and shows_hand(tab)
  tab.click("Later plate")
  tab.forward()
  wait(1s)
  tab.click("Finish")
  expect not tab.is_checked("Web only") and shows_hand(tab)
  tab.click("Earlier plate")
  expect tab.is_checked("Web only") and not shows_hand(tab)
}

test "going back to an address with no link doesn't cost the plate at the next reload" {
  tab = open_tab("/")
  tab.visit(link_to(Example.eight.stroke(), ink: :ivory))
  tab.back()
  tab.reload()
  expect chosen_ink(tab) == "Ivory"
}

test "keeping the address doesn't replay the plate, copy it or move the focus" {
  tab = open_tab("/")
  tab.click("Loops")
  tab.click("Finish")
  tab.focus("Drift")
  tab.type("Drift", "15")
  expect headline(tab) == "The plate is finished." and tab.is_focused("Drift")
  tab.click("Earlier plate")
  expect tab.is_disabled("Earlier plate")
}

test "a reload just after a long drag of a slider has its last step" {
  set_time_limit(2m)
  tab = open_tab("/")
  tab.click("Finish")
  for step in 0..70 { tab.type("Twist", "{5 * step - 180}") }
  tab.reload()
  expect tab.value("Twist") == "165"

  // Nothing of that is left for the next visit.
  tab.visit("/")
  expect tab.value("Twist") == "20"
}
