// Uses the page at random, and checks that no plate comes back or is shared other than as it was
// left.
import random
import test_tabs { BrowserTab, css, open_tab }
import ./example { Example }
import ./gestures { chosen_ink, link_to, rack }
import ./ink { Ink }
import ./machine { Settings }

with test_tabs

// What the page shows of a plate. The examples all have different readings.
data Look { pendulums: List<Text>, rhythm: Text, sliders: List<Text>, ink: Text }

fn look_of(tab: BrowserTab) -> Look {
  Look {
    pendulums: rack(tab),
    rhythm: tab.texts(css(".choices [aria-pressed=true]")).join(""),
    sliders: tab.texts(css(".reading")),
    ink: chosen_ink(tab),
  }
}

type Step = watch | open_link | choose_ink | tune | slide | go_back | go_forward

test "every plate stays as it was left, whatever is done to the others" {
  set_time_limit(3m)
  var rng = random.new(each(0..3))
  tab = open_tab("/")
  var looks: List<Look> = [look_of(tab)], place = 0
  for number in 0..40 {
    (example, ink) = (Example.all[rng.below(5)], Ink.all[rng.below(4)])
    match Step.all[rng.below(Step.all.size)] {
      :watch => {
        tab.click(example.label)
        looks.insert(place + 1, Look { ..look_of(tab), ink: looks[place].ink })
        place += 1
      }
      :open_link => {
        tab.visit(link_to(example.stroke(), ink: ink, settings: Settings { drift: 5 * number }))
        looks.insert(place + 1, Look { ..look_of(tab), ink: ink.label })
        place += 1
      }
      :choose_ink => {
        tab.click(ink.label)
        looks[place].ink = ink.label
      }
      :tune => {
        tab.click(css(".choices button:nth-of-type({1 + rng.below(2)})"))
        looks[place] = Look { ..look_of(tab), ink: looks[place].ink }
      }
      :slide => {
        tab.type("Length", "{40 + 5 * number}")
        looks[place].sliders[0] = "{40 + 5 * number} beats"
      }
      :go_back => {
        tab.press("ctrl+z")
        place = max(place - 1, 0)
      }
      :go_forward => {
        tab.press("ctrl+shift+z")
        place = min(place + 1, looks.size - 1)
      }
    }

    expect look_of(tab) == looks[place]
  }
}

test "whatever is done, the address holds the plate on the table, and a reload brings that back" {
  set_time_limit(3m)
  var rng = random.new(each(0..3))
  tab = open_tab("/")
  for number in 0..30 {
    (example, ink) = (Example.all[rng.below(5)], Ink.all[rng.below(4)])
    match rng.below(9) {
      0 => tab.click(example.label)
      1 => tab.visit(link_to(example.stroke(), ink: ink))
      2 => tab.visit("/#AgSEAqAB")
      3 => tab.click(ink.label)
      4 => tab.click(css(".choices button:nth-of-type({1 + rng.below(2)})"))
      5 => tab.type("Length", "{40 + 5 * number}")
      6 => tab.press("ctrl+z")
      7 => tab.press("ctrl+shift+z")
      else => {
        left = look_of(tab)
        tab.reload()
        expect look_of(tab) == left
      }
    }

    friend = open_tab(tab.address(), browser: "friend")
    expect look_of(friend) == look_of(tab)
    friend.close()
  }
}
