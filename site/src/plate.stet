// One drawing: the hand's stroke, what was found in it, how the machine is set, and its ink.
import ./fit { Verdict, judge }
import ./frame { Frame, whole_sheet }
import ./ink { Ink }
import ./machine { Machine, Settings }
import ./rhythm { Tuning, is_in_lowest_terms, is_near, numbers_in }
import ./spot { Spot }
import ./stroke { Stroke }
import ./swing { hundredths_in }

pub type Plate {
  pub readonly stroke: Stroke,
  pub readonly verdict: Verdict,
  pub readonly offers: List<Tuning>,
  pub readonly settings: Settings,
  pub readonly ink: Ink,
}
  // The verdict is this stroke's, and the rhythms are that verdict's.
  claim identical(@verdict, judge(@stroke))
  claim @offers == offers_for(@verdict)
  // Each rhythm has one speed for each pendulum, within 10% of the fitted one.
  claim every tuning in @offers {
    @verdict is :fitted(fit) and is_near(tuning.speeds, fit.speeds())
  }
  claim rhythm.has_one_tuning_each(@offers)
  // The plate is tuned to one of them, or to none.
  claim if @settings.tuning is some(tuning) { @offers.has(tuning) }

pub fn Plate.new(take stroke: Stroke, ink: Ink = :midnight) -> Plate {
  // The stroke is kept whole, whatever the verdict.
  claim result.stroke == old stroke
  claim result.settings.tuning is none and result.ink == ink

  verdict = judge(stroke)

  // A zigzag would only shrink along its own line, so it's given a half turn to fan it out.
  is_flat = verdict is :fitted(fit) and fit.is_flat()
  settings = if is_flat { Settings { twist: 180 } } else { Settings {} }
  Plate { stroke, offers: offers_for(verdict), verdict, settings, ink }
}

fn offers_for(verdict: Verdict) -> List<Tuning> {
  :fitted(fit) = verdict else return []
  rhythm.offers(fit.speeds(), fit.swings.map(swing => hundredths_in(swing.hertz)))
}

// Does nothing if the settings have a tuning that this plate doesn't offer.
pub fn Plate.set(edit self, settings: Settings) {
  spec is_foreign = settings.tuning is some(tuning) and not (old @offers).has(tuning)
  claim identical(self, if is_foreign { old self } else { Plate { ..old self, settings } })

  if settings.tuning is some(tuning) and not @offers.has(tuning) { return }
  @settings = settings
}

pub fn Plate.use_ink(edit self, ink: Ink) {
  claim identical(self, Plate { ..old self, ink })

  @ink = ink
}

// A rhythm that can be chosen, with the text on its button and a sketch of its figure. `change` is
// the largest share by which it changes a pendulum's speed.
pub data Choice { tuning: Tuning?, label: Text, figure: List<Spot>, change: F64 }

// The speeds as they were drawn come first, and then the tidy rhythms.
pub fn Plate.choices(self) -> List<Choice> {
  claim result.size == if @verdict is :fitted(_) { 1 + @offers.size } else { 0 }
  claim if result.first() is some(first) { first.tuning is none and first.label == "As drawn" }
  claim every i, tuning in @offers {
    result[i + 1].tuning == tuning
      and numbers_in(result[i + 1].label) == tuning.rhythm.terms.map(term => some(Int(term)))
      and is_in_lowest_terms(result[i + 1].label)
  }

  :fitted(fit) = @verdict else return []
  tunings: List<Tuning?> = [none]
  (tunings + @offers.map(tuning => some(tuning))).map(tuning => Choice {
    tuning,
    label: tuning?.rhythm.text() else "As drawn",
    figure: Machine(@stroke, fit, Settings { tuning }).bare_figure(),
    change: tuning?.change_from(fit.speeds()) else 0.0,
  })
}

pub fn Plate.machine(self) -> Machine? {
  claim if @settings.tuning is some(tuning) { result is some(machine) and machine.keeps(tuning) }

  :fitted(fit) = @verdict else return none
  Machine(@stroke, fit, @settings)
}

// All the ink on a finished plate. The screen and the saved files are both drawn from this.
pub type Artwork {
  pub readonly hand: List<Spot>,
  pub readonly web: List<Spot>,
  pub readonly frame: Frame,
}
  // The pendulums' line begins exactly where the hand's ends.
  claim @hand.size >= 1 and (@web.is_empty() or @web[0] == @hand[@hand.size - 1])
  // No ink is cut off.
  claim every spot in @hand { @frame.holds(spot) }
  claim every spot in @web { @frame.holds(spot) }

pub fn Artwork.of(plate: Plate) -> Artwork {
  // The whole stroke is there, and it's there alone just when it was refused.
  claim result.hand == plate.stroke.samples.map(sample => sample.spot)
  claim result.web.is_empty() == (plate.verdict is :refused(_))

  hand = plate.stroke.spots()
  web = plate.machine()?.line() else []

  // A refused stroke stays where it was drawn, unless it ran off the sheet.
  stays = web.is_empty() and hand.all(spot => whole_sheet.holds(spot))
  Artwork { frame: if stays { whole_sheet } else { Frame.around(hand + web) }, hand, web }
}
