import codec
import test_tabs { BrowserTab, css, open_tab, wait }
import ./example { Example }
import ./packing { pack, unpack }
import ./sliders { Settings }
import ./stroke { Stroke }
import ./testing/gestures {
  chosen_ink, chosen_rhythm, hand_line, headline, link_to, open_copied_link, set, strand,
}
import ./testing/hands { circle, draw, eight, steady_circles }

with test_tabs

test "a friend who opens a copied link sees the same plate being drawn" {
  tab = open_tab("/")
  tab.click("Knots")
  tab.click("1 : 2")
  tab.type("Drift", "15")
  tab.click("Aurora")
  tab.click("Finish")
  friend = open_copied_link(tab)
  expect tab.has_text(css(".toasts"), "Copied.")
  wait(1s)
  expect headline(friend) == "First, the hand."
  friend.click("Finish")
  expect strand(friend, 50) == strand(tab, 50)
  expect friend.texts(css("[aria-pressed=true]")) == ["1 : 2", "Aurora"]
}

test "a broken link says so, and the page opens as usual" {
  tab = open_tab("/#AgSEAqAB")
  expect tab.has_text(css(".toasts"), "That link's plate couldn't be read.")
  expect headline(tab) == "Swirl a few loops on the paper."
}

test "a link with a full stop or a bracket after it is unreadable, and the pretzel opens" {
  tab = open_tab(link_to(steady_circles()) + each(".", ")", "]"))
  expect tab.has_text(css(".toasts"), "That link's plate couldn't be read.")
  expect hand_line(tab) == hand_line(open_tab("/"))
  expect strand(tab, 0)[0] == Example.pretzel.stroke().end()
}

// A link with Drift 15 and Ivory, which names a rhythm whether or not its stroke is offered it.
fn link_naming(terms: [Int], stroke: Stroke) -> Text {
  plain = link_to(stroke, ink: :ivory, settings: Settings { drift: 15 })
  numbers = unpack(codec.from_base64(plain[2..]) else panic("it isn't base64"))
  "/#" + codec.base64_url(pack(numbers[..5] + [terms.size] + terms + numbers[6..]))
}

fn says_rhythm_is_lost(tab: BrowserTab) -> Bool {
  tab.has_text(css("main"), "The link's rhythm isn't offered for this stroke")
}

test "a link whose rhythm isn't offered opens as drawn, and says so" {
  tab = open_tab(link_naming([2, 7], draw(4.0, eight)))
  expect (chosen_rhythm(tab), tab.value("Drift"), chosen_ink(tab)) == ("As drawn", "15", "Ivory")
  expect says_rhythm_is_lost(tab)

  tab.visit(link_naming([1, 2], draw(4.0, eight)))
  expect chosen_rhythm(tab) == "1 : 2" and not says_rhythm_is_lost(tab)
  tab.visit(link_naming([], draw(4.0, eight)))
  expect chosen_rhythm(tab) == "As drawn" and not says_rhythm_is_lost(tab)
}

test "any link either opens in the rhythm that it names, or says that it hasn't" {
  set_time_limit(2m)
  stroke = each(draw(4.0, eight), draw(4.0, t => circle(2000.0, t)), draw(1.0, eight))
  tab = open_tab("/")
  rhythms: List<List<Int>> = [[2, 7], [1, 1], [2, 4], [1, 2], [2, 1], [], [1], [1, 2, 3], [0, 99]]
  for terms in rhythms {
    tab.visit(link_naming(terms, stroke))
    named = terms.map(term => "{term}").join(" : ")
    expect says_rhythm_is_lost(tab) == (not terms.is_empty() and chosen_rhythm(tab) != named)
  }
}

test "the notice of a lost rhythm stays until a rhythm is chosen or another plate is shown" {
  tab = open_tab(link_naming([2, 7], draw(4.0, eight)))
  tab.click("Finish")
  tab.click("Aurora")
  wait(1m)
  expect says_rhythm_is_lost(tab)
  tab.click(each("1 : 2", "As drawn", "Loops", "Earlier plate"))
  expect not says_rhythm_is_lost(tab)
}

test "a link that sets something impossible is refused as unreadable" {
  numbers = unpack(codec.from_base64(link_to(draw(4.0, eight))[2..]) else panic("it isn't base64"))
  size = each(100, 101)
  pendulums = [2, 2, 0, -1, -1, size, -1, -1, 1, -1, -1, -1, -1, -1]
  tab = open_tab("/#" + codec.base64_url(pack(pendulums + numbers)))
  expect tab.has_text(css("main"), "That link's plate couldn't be read.") == (size == 101)
  expect chosen_rhythm(tab) == if size == 101 { "As drawn" } else { "As set" }
}

test "the notice of a lost rhythm follows what's set, until that chooses As set" {
  tab = open_tab(link_naming([2, 7], draw(4.0, eight)))
  set(tab, "1 size", "30")
  expect says_rhythm_is_lost(tab) and tab.has_text(css(".label"), "so it's shown as set.")
  set(tab, "1 speed", "2")
  expect not says_rhythm_is_lost(tab)
}
