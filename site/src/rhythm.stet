// Whole-number rhythms, such as 2 : 3, and which of them lie near the speeds that a hand drew.

// Past this, a figure takes so long to close that it no longer looks tidy.
pub const largest_term = 16

// Tidying never changes a pendulum's speed by more than this.
pub const tolerance_percent = 10

const most_offers = 4
const top_speed = 1_000_000

pub type Term = Int where 1 <= it <= largest_term

// A pendulum's speed, in swings there and back per thousand seconds.
pub type Speed = Int where 1 <= it <= top_speed

// How many swings each pendulum makes before they're all back in step.
pub type Rhythm { pub readonly terms: List<Term> }
  // A rhythm is always in lowest terms.
  claim every divisor: Int {
    if divisor >= 2 {
      any term in @terms { term % divisor != 0 }
    }
  }

// Gives none for terms that have a common divisor, such as 2 : 4.
pub fn Rhythm.of(terms: [Term]) -> Rhythm? {
  claim if result is some(rhythm) { rhythm.terms == terms }
  claim if result is none {
    any divisor in 2..=largest_term {
      every term in terms { term % divisor == 0 }
    }
  }

  if terms.is_empty() { return none }
  for divisor in 2..=largest_term {
    if terms.all(term => term % divisor == 0) { return none }
  }

  Rhythm { terms }
}

// The numbers that someone would read in a ratio such as "2 : 3".
pub spec fn numbers_in(ratio: [u8]) -> [Int?] {
  ratio.text_parts(" : ").map(part => parsed_int(part))
}

// Whether a text is a ratio of positive whole numbers that have no common divisor.
pub spec fn is_in_lowest_terms(ratio: [u8]) -> Bool {
  numbers = numbers_in(ratio)
  (every number in numbers { number is some(term) and term >= 1 }) and every divisor: Int {
    if divisor >= 2 {
      any number in numbers { number is some(term) and term % divisor != 0 }
    }
  }
}

pub fn Rhythm.text(self) -> Text {
  claim numbers_in(result) == @terms.map(term => some(Int(term)))
  claim is_in_lowest_terms(result)

  @terms.map(term => "{term}").join(" : ")
}

// Speeds that keep a rhythm exactly.
pub type Tuning { pub readonly rhythm: Rhythm, pub readonly speeds: List<Speed> }
  claim @speeds.size == @rhythm.terms.size
  claim every i in 0..@speeds.size {
    every j in 0..@speeds.size {
      @speeds[i] * @rhythm.terms[j] == @speeds[j] * @rhythm.terms[i]
    }
  }

pub spec fn is_near(tuned: [Speed], drawn: [Speed]) -> Bool {
  tuned.size == drawn.size
    and every i in 0..drawn.size { 90 * drawn[i] <= 100 * tuned[i] <= 110 * drawn[i] }
}

spec fn suits(speed: Int, drawn: Speed) -> Bool {
  90 * drawn <= 100 * speed <= 110 * drawn and speed <= top_speed
}

// Whether the rhythm has speeds near the drawn ones, when a term of 1 stands for `unit`.
spec fn is_in_reach(terms: [Term], unit: Int, drawn: [Speed]) -> Bool {
  terms.size == drawn.size and every i in 0..drawn.size { suits(unit * terms[i], drawn[i]) }
}

// Brings the drawn speeds into a rhythm, unless that would change one of them too much.
fn tune(drawn: [Speed], rhythm: Rhythm) -> Tuning? {
  require drawn.size == rhythm.terms.size
  claim if result is some(tuning) { tuning.rhythm == rhythm and is_near(tuning.speeds, drawn) }
  claim if result is none {
    every unit: Speed { not is_in_reach(rhythm.terms, unit, drawn) }
  }

  var least = 1, most = top_speed
  for i, term in rhythm.terms {
    invariant 1 <= least and most <= top_speed
    invariant every unit: Speed {
      (least <= unit <= most) == every j in 0..i { suits(unit * rhythm.terms[j], drawn[j]) }
    }

    (low, high) = units_for(term, drawn[i])
    least = max(least, low)
    most = min(most, high)
  }

  if least > most { return none }

  // Rounding can take the fairest unit just out of range.
  unit = fairest_unit(drawn, rhythm.terms).clamp(least, most)
  Tuning { rhythm, speeds: rhythm.terms.map(term => Speed(unit * term)) }
}

// The least and the most that a term of 1 may stand for, if this term is to suit the drawn speed.
fn units_for(term: Term, drawn: Speed) -> (Int, Int) {
  claim every unit: Speed { (result.0 <= unit <= result.1) == suits(unit * term, drawn) }

  slowest = ((100 - tolerance_percent) * drawn).ceil_div(100)
  fastest = min((100 + tolerance_percent) * drawn / 100, top_speed)
  (slowest.ceil_div(term), fastest / term)
}

// The speed that a term of 1 stands for. With this one, the pendulum that's hurried the most and
// the one that's slowed the most are changed by the same share.
fn fairest_unit(drawn: [Speed], terms: [Term]) -> Speed {
  var lowest = F64.infinity(), highest = 0.0
  for i, term in terms {
    unit = F64(drawn[i]) / F64(term)
    lowest = min(lowest, unit)
    highest = max(highest, unit)
  }

  (2.0 * lowest * highest / (lowest + highest)).round().to_int_clamped(1, top_speed)
}

// The largest share by which a pendulum's speed differs from the drawn one.
pub fn Tuning.change_from(self, drawn: [Speed]) -> F64 {
  var largest = 0.0
  for i, speed in @speeds {
    largest = max(largest, (F64(speed) / F64(drawn[i]) - 1.0).abs())
  }

  largest
}

// Small numbers make the tidiest figures, so each step up costs as much as a change of 1.5%.
fn Tuning.untidiness(self, drawn: [Speed]) -> F64 {
  F64(@rhythm.terms.max() else 1) * 0.015 + @change_from(drawn)
}

// Whether a rhythm is enough to tell which of these tunings is meant.
pub spec fn has_one_tuning_each(tunings: [Tuning]) -> Bool {
  every a in tunings {
    every b in tunings { a.rhythm != b.rhythm or a == b }
  }
}

// The best few rhythms near these speeds. Which of two is the faster goes by how they're `shown`,
// so that a difference which can't be seen doesn't turn a rhythm round.
pub fn offers(drawn: [Speed], shown: [Int]) -> List<Tuning> {
  require shown.size == drawn.size
  claim every tuning in result { is_near(tuning.speeds, drawn) }
  claim every tuning in result { is_in_order(tuning.rhythm.terms, shown) }

  claim has_one_tuning_each(result)

  // A rhythm that's within reach is left out only if four others are offered.
  claim every rhythm: Rhythm {
    every unit: Speed {
      if is_in_order(rhythm.terms, shown) and is_in_reach(rhythm.terms, unit, drawn) {
        result.size == 4 or any tuning in result { tuning.rhythm == rhythm }
      }
    }
  }

  var tunings = List<Tuning>()
  candidates = terms_in_order(shown)
  for at, terms in candidates {
    invariant every tuning in tunings {
      is_near(tuning.speeds, drawn)
        and is_in_order(tuning.rhythm.terms, shown)
        and tune(drawn, tuning.rhythm) == tuning
    }

    invariant every rhythm: Rhythm {
      every unit: Speed {
        if candidates[..at].has(rhythm.terms) and is_in_reach(rhythm.terms, unit, drawn) {
          any tuning in tunings { tuning.rhythm == rhythm }
        }
      }
    }

    rhythm = Rhythm.of(terms) else continue
    if tune(drawn, rhythm) is some(tuning) { tunings.push(tuning) }
  }

  // A tie is settled in the same way, whatever order the pendulums hang in.
  tunings.sort_by(tuning => (tuning.untidiness(drawn).ordered_bits(), tuning.rhythm.terms.sorted()))
  tunings.truncate(most_offers)
  tunings
}

// Two pendulums always have a rhythm, unless one is over 16 times as fast as the other, or takes
// over 20 seconds to swing.
pub proof fn two_speeds_have_a_rhythm(slow: Speed, fast: Speed, low: Int, high: Int) {
  require 50 <= slow <= fast <= 16 * slow, fast <= 100_000, low <= high
  claim if offers([slow, fast], [low, high]) returns tunings { tunings.size >= 1 }
  claim if low < high and offers([fast, slow], [high, low]) returns tunings { tunings.size >= 1 }

  spec (first, second) = ratio_near(slow, fast)
  spec unit = max((90 * slow).ceil_div(100 * first), (90 * fast).ceil_div(100 * second))

  // This rhythm is within reach, so either it's offered or four others are.
  rhythm = Rhythm { terms: [first, second] }
  prove is_in_order(rhythm.terms, [low, high]) and is_in_reach(rhythm.terms, unit, [slow, fast])
  turned = Rhythm { terms: [second, first] }
  prove is_in_reach(turned.terms, unit, [fast, slow])
}

// One of the rhythms that are within reach of two speeds.
spec fn ratio_near(slow: Speed, fast: Speed) -> (Term, Term) {
  if 10 * fast <= 12 * slow { return (1, 1) }
  if 10 * fast <= 15 * slow { return (3, 4) }
  if 10 * fast <= 17 * slow { return (2, 3) }
  if 10 * fast <= 23 * slow { return (1, 2) }
  if 10 * fast <= 27 * slow { return (2, 5) }
  if 10 * fast <= 35 * slow { return (1, 3) }
  if 10 * fast <= 45 * slow { return (1, 4) }
  if 10 * fast <= 59 * slow { return (1, 5) }
  if 10 * fast <= 84 * slow { return (1, 7) }
  if 10 * fast <= 118 * slow { return (1, 10) }
  (1, 14)
}

// Whether no pendulum has a smaller term than a slower one. Of two equal speeds, the later counts
// as faster.
pub spec fn is_in_order(terms: [Term], speeds: [Int]) -> Bool {
  terms.size == speeds.size and every later in 0..terms.size {
    every i in 0..later {
      if speeds[i] <= speeds[later] { terms[i] <= terms[later] } else { terms[i] >= terms[later] }
    }
  }
}

// Every list of terms that's in the same order as these speeds.
fn terms_in_order(speeds: [Int]) -> List<List<Term>> {
  claim every terms in result { is_in_order(terms, speeds) }
  claim every terms: List<Term> {
    if is_in_order(terms, speeds) { result.has(terms) }
  }

  if speeds.is_empty() { return [[]] }
  last = speeds.size - 1
  shorter = terms_in_order(speeds[..last])
  var lists = List<List<Term>>()
  for at, terms in shorter {
    invariant every list in lists { is_in_order(list, speeds) }
    invariant every start in shorter[..at] {
      every term: Term {
        if may_follow(start, term, speeds) { lists.has(start + [term]) }
      }
    }

    spec before = lists
    for term in 1..largest_term + 1 {
      invariant every list in lists { is_in_order(list, speeds) }
      invariant every list in before { lists.has(list) }
      invariant every done: Term {
        if done < term and may_follow(terms, done, speeds) { lists.has(terms + [done]) }
      }

      if may_follow(terms, term, speeds) { lists.push(terms + [term]) }
    }
  }

  prove every terms: List<Term> {
    if is_in_order(terms, speeds) { lists.has(terms) }
  } by {
    spec start = terms[..last]
    prove shorter.has(start)
  }

  lists
}

// Whether the next pendulum can have this term, when those before it have these.
fn may_follow(terms: [Term], term: Int, speeds: [Int]) -> Bool {
  require terms.size < speeds.size

  for i, earlier in terms {
    is_faster = speeds[i] <= speeds[terms.size]
    if (if is_faster { term < earlier } else { term > earlier }) { return false }
  }

  true
}
