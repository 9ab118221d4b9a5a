// Whole-number rhythms, such as 2 : 3, and which of them lie near the speeds that a hand drew.

// Past this, a figure takes so long to close that it no longer looks tidy.
pub const largest_term = 16

// Tidying never changes a pendulum's speed by more than this.
pub const tolerance_percent = 10

const most_offers = 4

pub type Term = Int where 1 <= it <= largest_term

// A pendulum's speed, in swings there and back per thousand seconds.
pub type Speed = Int where 1 <= it <= 1_000_000

// How many swings each pendulum makes before they're all back in step.
pub type Rhythm { pub readonly terms: List<Term> }
  // A rhythm is always in lowest terms.
  claim every divisor: Int {
    if divisor >= 2 {
      any term in @terms { term % divisor != 0 }
    }
  }

// Gives none for terms that have a common divisor, such as 2 : 4.
pub fn Rhythm.of(terms: [Term]) -> Rhythm? {
  claim if result is some(rhythm) { rhythm.terms == terms }
  claim if result is none {
    any divisor in 2..=largest_term {
      every term in terms { term % divisor == 0 }
    }
  }

  if terms.is_empty() { return none }
  for divisor in 2..=largest_term {
    if terms.all(term => term % divisor == 0) { return none }
  }

  Rhythm { terms }
}

pub fn Rhythm.text(self) -> Text { @terms.map(term => "{term}").join(" : ") }

// Speeds that keep a rhythm exactly.
pub type Tuning { pub readonly rhythm: Rhythm, pub readonly speeds: List<Speed> }
  claim @speeds.size == @rhythm.terms.size
  claim every i in 0..@speeds.size {
    every j in 0..@speeds.size {
      @speeds[i] * @rhythm.terms[j] == @speeds[j] * @rhythm.terms[i]
    }
  }

spec fn is_near(tuned: [Speed], drawn: [Speed]) -> Bool {
  tuned.size == drawn.size
    and every i in 0..drawn.size { 90 * drawn[i] <= 100 * tuned[i] <= 110 * drawn[i] }
}

// Brings the drawn speeds into a rhythm, unless that would change one of them too much.
fn tune(drawn: [Speed], rhythm: Rhythm) -> Tuning? {
  require drawn.size == rhythm.terms.size
  claim if result is some(tuning) { is_near(tuning.speeds, drawn) }

  unit = fairest_unit(drawn, rhythm.terms)
  var speeds = List<Speed>()
  for i, term in rhythm.terms {
    speed = try Speed.of(unit * term)
    if 100 * (speed - drawn[i]).abs() > tolerance_percent * drawn[i] { return none }
    speeds.push(speed)
  }

  Tuning { rhythm, speeds }
}

// The speed that a term of 1 stands for. With this one, the pendulum that's hurried the most and
// the one that's slowed the most are changed by the same share.
fn fairest_unit(drawn: [Speed], terms: [Term]) -> Speed {
  var lowest = F64.infinity(), highest = 0.0
  for i, term in terms {
    unit = F64(drawn[i]) / F64(term)
    lowest = min(lowest, unit)
    highest = max(highest, unit)
  }

  (2.0 * lowest * highest / (lowest + highest)).round().to_int_clamped(1, 1_000_000)
}

// The largest share by which a pendulum's speed differs from the drawn one.
pub fn Tuning.change_from(self, drawn: [Speed]) -> F64 {
  var largest = 0.0
  for i, speed in @speeds {
    largest = max(largest, (F64(speed) / F64(drawn[i]) - 1.0).abs())
  }

  largest
}

// Small numbers make the tidiest figures, so each step up costs as much as a change of 1.5%.
fn Tuning.untidiness(self, drawn: [Speed]) -> F64 {
  F64(@rhythm.terms.max() else 1) * 0.015 + @change_from(drawn)
}

// The best few rhythms near these speeds, which run from the slowest to the fastest.
pub fn offers(drawn: [Speed]) -> List<Tuning> {
  claim every tuning in result { is_near(tuning.speeds, drawn) }

  var tunings = List<Tuning>()
  for terms in rising_terms(drawn.size) {
    rhythm = Rhythm.of(terms) else continue
    if tune(drawn, rhythm) is some(tuning) { tunings.push(tuning) }
  }

  tunings.sort_by(tuning => tuning.untidiness(drawn).ordered_bits())
  tunings.truncate(most_offers)
  tunings
}

// Every list of this many terms in which none is less than the one before.
fn rising_terms(count: Size) -> List<List<Term>> {
  var lists: List<List<Term>> = [[]]
  for _ in 0..count {
    var longer = List<List<Term>>()
    for terms in lists {
      for term in (terms.last() else 1)..=largest_term { longer.push(terms + [term]) }
    }

    lists = longer
  }

  lists
}
