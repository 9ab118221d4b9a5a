// One drawing: the hand's stroke, what was found in it, how the machine is set, and how it's inked.
import ./figure { Figure }
import ./fit { judge }
import ./frame { Frame, whole_sheet }
import ./ink { Ink }
import ./machine { Machine }
import ./rhythm { Tuning, is_in_lowest_terms, is_in_order, is_near, numbers_in }
import ./setup {
  Adjustment, Pendulum, Reading, adjusted, adjusts_when_tidied, can_take, is_possible, pendulums_of,
  readings_after, readings_of, shown_speeds_of, speeds_of, tidied,
}
import ./sliders { Settings }
import ./spot { Spot }
import ./stroke { Stroke }
import ./verdict { Fit, Verdict }

pub type Plate {
  pub readonly stroke: Stroke,
  pub readonly verdict: Verdict,
  // This is none until a pendulum has been set, added or removed.
  pub readonly setup: List<Pendulum>?,
  pub readonly offers: List<Tuning>,
  pub readonly settings: Settings,
  pub readonly ink: Ink,
  // Whether the web is shown without the stroke that it came from.
  pub readonly is_web_only: Bool,
}
  // The verdict is this stroke's, and a refused stroke has nothing set.
  claim identical(@verdict, judge(@stroke))
  claim if @setup is some(pendulums) { @verdict is :fitted(fit) and is_possible(pendulums, fit) }
  // The rhythms are those pendulums'. Each has one speed for each pendulum, within 10% of the one
  // that was set or fitted, and its terms are in the pendulums' order.
  claim @offers == offers_for(@verdict, @setup)
  claim every tuning in @offers {
    @verdict is :fitted(fit)
      and is_near(tuning.speeds, speeds_of(pendulums_of(@setup, fit), fit))
      and is_in_order(tuning.rhythm.terms, shown_speeds_of(pendulums_of(@setup, fit), fit))
  }
  claim rhythm.has_one_tuning_each(@offers)
  // The plate is tuned to one of them, or to none.
  claim if @settings.tuning is some(tuning) { @offers.has(tuning) }

pub fn Plate.new(take stroke: Stroke, ink: Ink = :midnight, is_web_only: Bool = false) -> Plate {
  // The stroke is kept whole, whatever the verdict.
  claim result.stroke == old stroke
  claim result.setup is none and result.settings.tuning is none and result.ink == ink
  claim result.is_web_only == is_web_only

  verdict = judge(stroke)

  // A zigzag would only shrink along its own line, so it's given a half turn to fan it out.
  is_flat = verdict is :fitted(fit) and fit.is_flat()
  settings = if is_flat { Settings { twist: 180 } } else { Settings {} }
  Plate {
    stroke,
    setup: none,
    offers: offers_for(verdict, none),
    verdict,
    settings,
    ink,
    is_web_only,
  }
}

fn offers_for(verdict: Verdict, setup: List<Pendulum>?) -> List<Tuning> {
  :fitted(fit) = verdict else return []
  pendulums = pendulums_of(setup, fit)
  rhythm.offers(speeds_of(pendulums, fit), shown_speeds_of(pendulums, fit))
}

// Does nothing if the settings have a tuning that this plate doesn't offer.
pub fn Plate.set(edit self, settings: Settings) {
  spec is_foreign = settings.tuning is some(tuning) and not (old @offers).has(tuning)
  claim identical(self, if is_foreign { old self } else { Plate { ..old self, settings } })

  if settings.tuning is some(tuning) and not @offers.has(tuning) { return }
  @settings = settings
}

// Takes these pendulums in place of its own, with no rhythm. Returns false if they aren't possible.
pub fn Plate.set_up(edit self, pendulums: [Pendulum]) -> Bool {
  claim result == (@verdict is :fitted(fit) and is_possible(pendulums, fit))
  claim if result {
    settings = Settings { ..old @settings, tuning: none }
    @setup == pendulums
      and identical(self, Plate { ..old self, setup: @setup, offers: @offers, settings })
  } else {
    identical(self, old self)
  }

  if not (@verdict is :fitted(fit) and is_possible(pendulums, fit)) { return false }
  @setup = pendulums
  @offers = offers_for(@verdict, @setup)
  @settings.tuning = none
  true
}

// The same stroke, sliders, ink and switch, with the fitted pendulums as they were drawn.
pub fn Plate.as_drawn(self) -> Plate {
  claim result.stroke == @stroke and result.ink == @ink and result.setup is none
  claim result.settings == Settings { ..@settings, tuning: none }
  claim result.is_web_only == @is_web_only

  settings = Settings { ..@settings, tuning: none }
  Plate { ..self, setup: none, offers: offers_for(@verdict, none), settings }
}

// The pendulums at the speeds that they're swinging at, tidied or not.
fn Plate.swinging(self, fit: Fit) -> List<Pendulum> {
  tidied(pendulums_of(@setup, fit), @settings.tuning)
}

// What each pendulum reads, in the order that they hang.
pub fn Plate.readings(self) -> List<Reading> {
  claim if @verdict is :fitted(_) { 2 <= result.size <= 3 } else { result.is_empty() }

  :fitted(fit) = @verdict else return []
  readings_of(@swinging(fit), fit)
}

// Does nothing if there's no such pendulum, or if that wouldn't leave two or three.
pub fn Plate.adjust(edit self, adjustment: Adjustment) {
  claim @readings() == readings_after(old @readings(), adjustment)
  claim @stroke == old @stroke and @ink == old @ink and @is_web_only == old @is_web_only
  claim @settings == Settings { ..old @settings, tuning: @settings.tuning }
  claim if can_take((old @readings()).size, adjustment) {
    @setup is not none
      and @settings.tuning == if adjustment.keeps_rhythm() { old @settings.tuning } else { none }
  } else {
    identical(self, old self)
  }

  :fitted(fit) = @verdict else return
  if adjustment.keeps_rhythm() {
    @reshape(fit, adjustment)
  } else if adjusted(@swinging(fit), fit, adjustment) is some(pendulums) {
    _ = @set_up(pendulums)
  }
}

// Sets a size, a timing or a manner, none of which has any bearing on the rhythms.
fn Plate.reshape(edit self, fit: Fit, adjustment: Adjustment) {
  proved require identical(@verdict, Verdict.fitted(fit)), adjustment.keeps_rhythm()
  claim identical(self, Plate { ..old self, setup: @setup })
  claim @readings() == readings_after(old @readings(), adjustment)
  claim if can_take((old @readings()).size, adjustment) {
    @setup is not none
  } else {
    @setup == old @setup
  }

  before = pendulums_of(@setup, fit)
  proof {
    if @settings.tuning is some(tuning) { adjusts_when_tidied(before, fit, adjustment, tuning) }
  }

  @setup = adjusted(before, fit, adjustment) else return
}

pub fn Plate.use_ink(edit self, ink: Ink) {
  claim identical(self, Plate { ..old self, ink })

  @ink = ink
}

pub fn Plate.set_web_only(edit self, is_web_only: Bool) {
  claim identical(self, Plate { ..old self, is_web_only })

  @is_web_only = is_web_only
}

// A rhythm that can be chosen, with the text on its button and a sketch of its figure. `change` is
// the largest share by which it changes a pendulum's speed.
pub data Choice { tuning: Tuning?, label: Text, figure: List<Spot>, change: F64 }

// The speeds as they were drawn or set come first, and then the tidy rhythms.
pub fn Plate.choices(self) -> List<Choice> {
  claim result.size == if @verdict is :fitted(_) { 1 + @offers.size } else { 0 }
  claim if result.first() is some(first) {
    first.tuning is none and first.label == if @setup is none { "As drawn" } else { "As set" }
  }

  claim every i, tuning in @offers {
    result[i + 1].tuning == tuning
      and numbers_in(result[i + 1].label) == tuning.rhythm.terms.map(term => some(Int(term)))
      and is_in_lowest_terms(result[i + 1].label)
  }

  :fitted(fit) = @verdict else return []
  untidied = if @setup is none { "As drawn" } else { "As set" }
  tunings: List<Tuning?> = [none]
  (tunings + @offers.map(tuning => some(tuning))).map(tuning => Choice {
    tuning,
    label: tuning?.rhythm.text() else untidied,
    figure: Figure(fit, Settings { tuning }, @setup).bare_line(),
    change: tuning?.change_from(speeds_of(pendulums_of(@setup, fit), fit)) else 0.0,
  })
}

pub fn Plate.machine(self) -> Machine? {
  claim if @settings.tuning is some(tuning) {
    result is some(machine) and machine.figure.keeps(tuning)
  }

  :fitted(fit) = @verdict else return none
  Machine(@stroke, fit, @settings, setup: @setup)
}

// All the ink on a finished plate. The screen and the saved files are both drawn from this.
pub type Artwork {
  // This is empty if the web is shown alone.
  pub readonly hand: List<Spot>,
  pub readonly web: List<Spot>,
  pub readonly frame: Frame,
}
  // The paper is never blank.
  claim @hand.size >= 1 or @web.size >= 1
  // The pendulums' line begins exactly where the hand's ends.
  claim @hand.is_empty() or @web.is_empty() or @web[0] == @hand[@hand.size - 1]
  // No ink is cut off.
  claim every spot in @hand { @frame.holds(spot) }
  claim every spot in @web { @frame.holds(spot) }

pub fn Artwork.of(plate: Plate) -> Artwork {
  // The whole stroke is there, unless its web is shown alone, which is then all that's framed.
  claim if plate.is_web_only and plate.verdict is :fitted(_) {
    result.hand.is_empty() and result.frame == Frame.around(result.web)
  } else {
    result.hand == plate.stroke.samples.map(sample => sample.spot)
  }

  // There's no web just when the stroke was refused, and otherwise it begins at the lift.
  claim result.web.is_empty() == (plate.verdict is :refused(_))
  claim result.web.is_empty() or result.web[0] == plate.stroke.end()

  web = plate.machine()?.line() else []
  if plate.is_web_only and not web.is_empty() {
    return Artwork { frame: Frame.around(web), hand: [], web }
  }

  hand = plate.stroke.spots()

  // A refused stroke stays where it was drawn, unless it ran off the sheet.
  stays = web.is_empty() and hand.all(spot => whole_sheet.holds(spot))
  Artwork { frame: if stays { whole_sheet } else { Frame.around(hand + web) }, hand, web }
}

// The web is the same, spot for spot, with Web only on or off.
pub proof fn keeps_its_web(plate: Plate, is_web_only: Bool) {
  claim if Artwork.of(plate) returns before
      and Artwork.of(Plate { ..plate, is_web_only }) returns after {
    after.web == before.web
  }
}
