// Uses the page at random, and checks that no plate is lost, or comes back other than as it was
// left.
import random
import test_tabs { BrowserTab, css, open_tab }
import ./example { Example }
import ./ink { Ink }
import ./sliders { Settings }
import ./testing/gestures { Look, link_to, look_of, rack, set }

with test_tabs

type Step = make | go_back | go_forward

// Each plate is marked with a length of its own, so the slider tells which is on the table.
fn make_plate(tab: BrowserTab, length: Text) {
  tab.click("Loops")
  tab.type("Length", length)
}

// Goes through the plates from the earliest to the latest.
fn lengths_kept(tab: BrowserTab) -> List<Text> {
  while tab.is_enabled("Earlier plate") { tab.click("Earlier plate") }
  var lengths: List<Text> = [tab.value("Length")]
  while tab.is_enabled("Later plate") {
    tab.click("Later plate")
    lengths.push(tab.value("Length"))
  }

  lengths
}

test "no plate is lost, in whatever order they're made and gone through" {
  set_time_limit(2m)
  var rng = random.new(each(0..3))
  tab = open_tab("/")
  var made: List<Text> = [tab.value("Length")]
  for number in 0..40 {
    match Step.all[rng.below(3)] {
      :make => {
        drawn_over = tab.value("Length")
        length = "{40 + 5 * number}"
        make_plate(tab, length)
        made.push(length)
        tab.press("ctrl+z")
        expect tab.value("Length") == drawn_over
        tab.press("ctrl+shift+z")
      }
      :go_back => tab.press("ctrl+z")
      :go_forward => tab.press("ctrl+shift+z")
    }
  }

  expect lengths_kept(tab).sorted() == made.sorted()
}

test "no plate is lost, however many are made after it" {
  set_time_limit(2m)
  tab = open_tab("/")
  make_plate(tab, "45")
  for _ in 0..60 { tab.click("Eights") }
  expect lengths_kept(tab)[..2] == ["130", "45"]
}

fn look_inked_as(tab: BrowserTab, other: Look) -> Look {
  Look { ..look_of(tab), ink: other.ink, is_web_only: other.is_web_only }
}

// Sets, adds or removes a pendulum.
fn adjust(tab: BrowserTab, edit rng: random.Rng) {
  count = rack(tab).size
  number = 1 + rng.below(count)
  match rng.below(3) {
    0 => set(tab, "{number} speed", "{1 + rng.below(3)}")
    1 => set(tab, "{number} size", "{1 + rng.below(100)}")
    else => tab.click(if count == 2 { "Add a pendulum" } else { "Remove pendulum {number}" })
  }
}

test "what's set stays with its own plate, in the album, the address and a reload" {
  set_time_limit(3m)
  var rng = random.new(each(0..2))
  tab = open_tab("/")
  var looks: List<Look> = [look_of(tab)], place = 0
  for _ in 0..12 {
    adjust(tab, edit rng)
    if rng.below(2) == 0 { tab.click(css(".choices button:last-of-type")) }
    looks[place] = look_of(tab)
    friend = open_tab(tab.address(), browser: "friend")
    expect look_of(friend) == looks[place]
    friend.close()

    if rng.below(3) == 0 {
      tab.click(if rng.below(2) == 0 { "Back to my hand" } else { "Knots" })
      expect look_of(tab).rhythm == "As drawn"
      place += 1
      looks.insert(place, look_of(tab))
    }

    if place > 0 and rng.below(3) == 0 {
      tab.click("Earlier plate")
      place -= 1
      expect look_of(tab) == looks[place]
    }
  }

  for look in looks[place + 1..] {
    tab.click("Later plate")
    expect look_of(tab) == look
  }

  tab.reload()
  expect look_of(tab) == looks.last()
}

type Deed = watch | open_link | choose_ink | switch | tune | slide | go_back | go_forward

test "every plate stays as it was left, whatever is done to the others" {
  set_time_limit(3m)
  var rng = random.new(each(0..3))
  tab = open_tab("/")
  var looks: List<Look> = [look_of(tab)], place = 0
  for number in 0..40 {
    (example, ink) = (Example.all[rng.below(5)], Ink.all[rng.below(4)])
    match Deed.all[rng.below(Deed.all.size)] {
      :watch => {
        tab.click(example.label)
        looks.insert(place + 1, look_inked_as(tab, looks[place]))
        place += 1
      }
      :open_link => {
        tab.visit(link_to(example.stroke(), ink: ink, settings: Settings { drift: 5 * number }))
        looks.insert(place + 1, Look { ..look_of(tab), ink: ink.label, is_web_only: false })
        place += 1
      }
      :choose_ink => {
        tab.click(ink.label)
        looks[place].ink = ink.label
      }
      :switch => {
        tab.click("Web only")
        looks[place].is_web_only = not looks[place].is_web_only
      }
      :tune => {
        tab.click(css(".choices button:nth-of-type({1 + rng.below(2)})"))
        looks[place] = look_inked_as(tab, looks[place])
      }
      :slide => {
        tab.type("Length", "{40 + 5 * number}")
        looks[place].sliders[0] = "{40 + 5 * number} beats"
      }
      :go_back => {
        tab.press("ctrl+z")
        place = max(place - 1, 0)
      }
      :go_forward => {
        tab.press("ctrl+shift+z")
        place = min(place + 1, looks.size - 1)
      }
    }

    expect look_of(tab) == looks[place]
  }
}
