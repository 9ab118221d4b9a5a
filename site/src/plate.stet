// One drawing: the hand's stroke, what was found in it, and how the machine is set.
import ./fit { Verdict, judge }
import ./frame { Frame, whole_sheet }
import ./machine { Machine, Settings }
import ./rhythm { Tuning }
import ./spot { Spot }
import ./stroke { Stroke }

pub type Plate {
  pub readonly stroke: Stroke,
  pub readonly verdict: Verdict,
  pub settings: Settings,
}

pub fn Plate.new(take stroke: Stroke) -> Plate {
  // The stroke is kept whole, whatever the verdict.
  claim result.stroke == old stroke

  verdict = judge(stroke)

  // A zigzag would only shrink along its own line, so it's given a half turn to fan it out.
  is_flat = verdict is :fitted(fit) and fit.is_flat()
  Plate { stroke, verdict, settings: if is_flat { Settings { twist: 180 } } else { Settings {} } }
}

pub fn Plate.offers(self) -> List<Tuning> {
  :fitted(fit) = @verdict else return []
  rhythm.offers(fit.speeds())
}

// A rhythm that can be chosen, with a sketch of its figure. `change` is the largest share by which
// it changes a pendulum's speed.
pub data Choice { tuning: Tuning?, figure: List<Spot>, change: F64 }

// The speeds as they were drawn come first, and then the tidy rhythms.
pub fn Plate.choices(self) -> List<Choice> {
  :fitted(fit) = @verdict else return []
  tunings: List<Tuning?> = [none]
  (tunings + @offers().map(tuning => some(tuning))).map(tuning => Choice {
    tuning,
    figure: Machine(@stroke, fit, Settings { tuning }).bare_figure(),
    change: tuning?.change_from(fit.speeds()) else 0.0,
  })
}

pub fn Plate.machine(self) -> Machine? {
  :fitted(fit) = @verdict else return none
  Machine(@stroke, fit, @settings)
}

// All the ink on a finished plate. The screen and the saved files are both drawn from this.
pub type Artwork {
  pub readonly hand: List<Spot>,
  pub readonly web: List<Spot>,
  pub readonly frame: Frame,
}
  // The pendulums' line begins exactly where the hand's ends.
  claim @hand.size >= 1 and (@web.is_empty() or @web[0] == @hand[@hand.size - 1])
  // No ink is cut off.
  claim every spot in @hand { @frame.holds(spot) }
  claim every spot in @web { @frame.holds(spot) }

pub fn Artwork.of(plate: Plate) -> Artwork {
  // The whole stroke is there, and it's there alone just when it was refused.
  claim result.hand == plate.stroke.samples.map(sample => sample.spot)
  claim result.web.is_empty() == (plate.verdict is :refused(_))

  hand = plate.stroke.spots()
  web = plate.machine()?.line() else []

  // A refused stroke stays where it was drawn, unless it ran off the sheet.
  stays = web.is_empty() and hand.all(spot => whole_sheet.holds(spot))
  Artwork { frame: if stays { whole_sheet } else { Frame.around(hand + web) }, hand, web }
}
