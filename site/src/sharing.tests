import codec
import random
import test_tabs { BrowserTab, css, open_tab, wait }
import ./example { Example }
import ./frame { Frame }
import ./ink { Ink }
import ./packing { pack, unpack }
import ./sliders { Settings }
import ./stroke { Stroke }
import ./testing/gestures {
  chosen_ink, chosen_rhythm, finished_circles, frame_shown, hand_line, headline, link_to, look_of,
  open_copied_link, open_page, open_plate, rack, scribble, scribble_circles, scribble_one_loop, set,
  shows_hand, strand, whole_web,
}
import ./testing/hands { circle, draw, eight, steady_circles }

with test_tabs

test "a friend who opens a copied link sees the same plate being drawn" {
  tab = open_tab("/")
  tab.click("Knots")
  tab.click("1 : 2")
  tab.type("Drift", "15")
  tab.click("Aurora")
  tab.click("Finish")
  friend = open_copied_link(tab)
  expect tab.has_text(css(".toasts"), "Copied.")
  wait(1s)
  expect headline(friend) == "First, the hand."
  friend.click("Finish")
  expect strand(friend, 50) == strand(tab, 50)
  expect friend.texts(css("[aria-pressed=true]")) == ["1 : 2", "Aurora"]
}

test "a broken link says so, and the page opens as usual" {
  tab = open_tab("/#AgSEAqAB")
  expect tab.has_text(css(".toasts"), "That link's plate couldn't be read.")
  expect headline(tab) == "Swirl a few loops on the paper."
}

test "a link with a full stop or a bracket after it is unreadable, and the pretzel opens" {
  tab = open_tab(link_to(steady_circles()) + each(".", ")", "]"))
  expect tab.has_text(css(".toasts"), "That link's plate couldn't be read.")
  expect hand_line(tab) == hand_line(open_tab("/"))
  expect strand(tab, 0)[0] == Example.pretzel.stroke().end()
}

// A link with Drift 15 and Ivory, which names a rhythm whether or not its stroke is offered it.
fn link_naming(terms: [Int], stroke: Stroke) -> Text {
  plain = link_to(stroke, ink: :ivory, settings: Settings { drift: 15 })
  numbers = unpack(codec.from_base64(plain[2..]) else panic("it isn't base64"))
  "/#" + codec.base64_url(pack(numbers[..5] + [terms.size] + terms + numbers[6..]))
}

fn says_rhythm_is_lost(tab: BrowserTab) -> Bool {
  tab.has_text(css("main"), "The link's rhythm isn't offered for this stroke")
}

test "a link whose rhythm isn't offered opens as drawn, and says so" {
  tab = open_tab(link_naming([2, 7], draw(4.0, eight)))
  expect (chosen_rhythm(tab), tab.value("Drift"), chosen_ink(tab)) == ("As drawn", "15", "Ivory")
  expect says_rhythm_is_lost(tab)

  tab.visit(link_naming([1, 2], draw(4.0, eight)))
  expect chosen_rhythm(tab) == "1 : 2" and not says_rhythm_is_lost(tab)
  tab.visit(link_naming([], draw(4.0, eight)))
  expect chosen_rhythm(tab) == "As drawn" and not says_rhythm_is_lost(tab)
}

test "any link either opens in the rhythm that it names, or says that it hasn't" {
  set_time_limit(2m)
  stroke = each(draw(4.0, eight), draw(4.0, t => circle(2000.0, t)), draw(1.0, eight))
  tab = open_tab("/")
  rhythms: List<List<Int>> = [[2, 7], [1, 1], [2, 4], [1, 2], [2, 1], [], [1], [1, 2, 3], [0, 99]]
  for terms in rhythms {
    tab.visit(link_naming(terms, stroke))
    named = terms.map(term => "{term}").join(" : ")
    expect says_rhythm_is_lost(tab) == (not terms.is_empty() and chosen_rhythm(tab) != named)
  }
}

test "the notice of a lost rhythm stays until a rhythm is chosen or another plate is shown" {
  tab = open_tab(link_naming([2, 7], draw(4.0, eight)))
  tab.click("Finish")
  tab.click("Aurora")
  wait(1m)
  expect says_rhythm_is_lost(tab)
  tab.click(each("1 : 2", "As drawn", "Loops", "Earlier plate"))
  expect not says_rhythm_is_lost(tab)
}

test "a link that sets something impossible is refused as unreadable" {
  numbers = unpack(codec.from_base64(link_to(draw(4.0, eight))[2..]) else panic("it isn't base64"))
  size = each(100, 101)
  pendulums = [2, 2, 0, -1, -1, size, -1, -1, 1, -1, -1, -1, -1, -1]
  tab = open_tab("/#" + codec.base64_url(pack(pendulums + numbers)))
  expect tab.has_text(css("main"), "That link's plate couldn't be read.") == (size == 101)
  expect chosen_rhythm(tab) == if size == 101 { "As drawn" } else { "As set" }
}

test "the notice of a lost rhythm follows what's set, until that chooses As set" {
  tab = open_tab(link_naming([2, 7], draw(4.0, eight)))
  set(tab, "1 size", "30")
  expect says_rhythm_is_lost(tab) and tab.has_text(css(".label"), "so it's shown as set.")
  set(tab, "1 speed", "2")
  expect not says_rhythm_is_lost(tab)
}

test "a reload brings back the plate with its rhythm, sliders and ink, or a refused stroke" {
  set_time_limit(2m)
  tab = open_page()
  scribble(tab, 4.0, eight)
  tab.click("1 : 2")
  tab.type("Drift", "15")
  tab.click("Aurora")
  tab.click("Finish")
  (hand, web) = (hand_line(tab), [0, 30, 63].map(index => strand(tab, index)))
  tab.reload()
  tab.click("Finish")
  expect hand_line(tab) == hand and [0, 30, 63].map(index => strand(tab, index)) == web
  expect tab.texts(css("[aria-pressed=true]")) == ["1 : 2", "Aurora"] and tab.value("Drift") == "15"

  scribble_one_loop(tab)
  circle = hand_line(tab)
  tab.reload()
  wait(3s)
  expect hand_line(tab) == circle and tab.count(css(".strand")) == 0
  expect headline(tab) == "Too little repetition to fit."
}

test "a scribble over a link's plate takes its place in the address, and adds no step for Back" {
  set_time_limit(2m)
  tab = open_plate(draw(1.0, eight))
  earlier_address = tab.address()
  tab.visit(link_to(draw(4.0, eight)))
  scribble_circles(tab)
  tab.click("1 : 1")
  tab.type("Twist", "90")
  tab.click("Blueprint")
  tab.click("Finish")
  circles = hand_line(tab)

  friend = open_tab(tab.address(), browser: "friend")
  friend.click("Finish")
  expect hand_line(friend) == circles and chosen_ink(friend) == "Blueprint"
  tab.reload()
  tab.click("Finish")
  expect hand_line(tab) == circles
  tab.back()
  expect tab.address() == earlier_address
}

test "each tab keeps its own plate, and a fresh visit opens as ever" {
  (first, second) = (open_tab("/"), open_tab("/"))
  first.click("Ivory")
  second.click("Knots")
  second.click("Aurora")
  first.reload()
  second.reload()
  expect (chosen_ink(first), chosen_ink(second)) == ("Ivory", "Aurora")

  fresh = open_tab("/")
  wait(1s)
  expect fresh.address() == "/"
  fresh.reload()
  expect headline(fresh) == "Swirl a few loops on the paper." and chosen_ink(fresh) == "Midnight"
}

test "the browser's Back and Forward show each plate as it was left" {
  tab = open_tab("/")
  tab.click("Knots")
  tab.click("Aurora")
  tab.visit(link_to(Example.eight.stroke(), ink: :ivory))
  tab.click("1 : 2")
  tab.back()
  expect tab.texts(css("[aria-pressed=true]")) == ["As drawn", "Aurora"]
  tab.forward()
  expect tab.texts(css("[aria-pressed=true]")) == ["1 : 2", "Ivory"]
}

// A browser may put a checkbox back as it was, which mustn't switch the plate that's being left.
test "the browser's Back and Forward don't carry Web only from one plate to another" {
  set_time_limit(2m)
  tab = open_page()
  tab.click("Web only")
  tab.visit(link_to(Example.eight.stroke()))
  tab.back()
  wait(1s)
  tab.click("Finish")
  expect tab.is_checked("Web only") and not shows_hand(tab)
  tab.click("Earlier plate")
  expect chosen_ink(tab) == "Ivory" and not tab.is_checked("Web only") and shows_hand(tab)
  tab.click("Later plate")
  tab.forward()
  wait(1s)
  tab.click("Finish")
  expect not tab.is_checked("Web only") and shows_hand(tab)
  tab.click("Earlier plate")
  expect tab.is_checked("Web only") and not shows_hand(tab)
}

test "going back to an address with no link doesn't cost the plate at the next reload" {
  tab = open_tab("/")
  tab.visit(link_to(Example.eight.stroke(), ink: :ivory))
  tab.back()
  tab.reload()
  expect chosen_ink(tab) == "Ivory"
}

test "keeping the address doesn't replay the plate, copy it or move the focus" {
  tab = open_tab("/")
  tab.click("Loops")
  tab.click("Finish")
  tab.focus("Drift")
  tab.type("Drift", "15")
  expect headline(tab) == "The plate is finished." and tab.is_focused("Drift")
  tab.click("Earlier plate")
  expect tab.is_disabled("Earlier plate")
}

test "a reload just after a long drag of a slider has its last step" {
  set_time_limit(2m)
  tab = open_tab("/")
  tab.click("Finish")
  for step in 0..70 { tab.type("Twist", "{5 * step - 180}") }
  tab.reload()
  expect tab.value("Twist") == "165"

  // Nothing of that is left for the next visit.
  tab.visit("/")
  expect tab.value("Twist") == "20"
}

test "whatever is done, the address holds the plate on the table, and a reload brings that back" {
  set_time_limit(6m)
  var rng = random.new(each(0..3))
  tab = open_tab("/")
  for number in 0..30 {
    (example, ink) = (Example.all[rng.below(5)], Ink.all[rng.below(4)])
    match rng.below(10) {
      0 => tab.click(example.label)
      1 => tab.visit(link_to(example.stroke(), ink: ink))
      2 => tab.visit("/#AgSEAqAB")
      3 => tab.click(ink.label)
      4 => tab.click(css(".choices button:nth-of-type({1 + rng.below(2)})"))
      5 => tab.type("Length", "{40 + 5 * number}")
      6 => tab.press("ctrl+z")
      7 => tab.press("ctrl+shift+z")
      8 => tab.click("Web only")
      else => {
        left = look_of(tab)
        tab.reload()
        expect look_of(tab) == left
      }
    }

    friend = open_tab(tab.address(), browser: "friend")
    expect look_of(friend) == look_of(tab)
    friend.close()
  }
}

test "a reload, a link and Back to my hand all keep Web only, and the link keeps the scribble" {
  set_time_limit(2m)
  tab = finished_circles()
  for button in ["Add a pendulum", "1 : 1 : 2", "Aurora", "Web only"] { tab.click(button) }

  (web, frame) = (whole_web(tab), frame_shown(tab))
  friend = open_copied_link(tab)
  tab.reload()
  for each_tab in [tab, friend] {
    each_tab.click("Finish")
    expect each_tab.is_checked("Web only") and not shows_hand(each_tab)
    expect whole_web(each_tab) == web and frame_shown(each_tab) == frame
    expect each_tab.texts(css("[aria-pressed=true]")) == ["1 : 1 : 2", "Aurora"]
  }

  friend.click("Web only")
  expect hand_line(friend) == hand_line(finished_circles())
  friend.click("Web only")
  friend.click("Back to my hand")
  expect rack(friend).size == 2 and friend.is_checked("Web only") and not shows_hand(friend)
}

const old_link: Str = embed "sent_links/set_pendulums.txt"

test "an old link opens with Web only off, even over a plate that has it on" {
  tab = open_tab("/#{old_link.trim()}")
  for _ in 0..2 {
    tab.click("Finish")
    expect not tab.is_checked("Web only") and shows_hand(tab)
    expect frame_shown(tab) == Frame { left: 1044, top: 947, size: 7912 }
    tab.click("Web only")
    tab.visit("/#{old_link.trim()}")
  }
}
