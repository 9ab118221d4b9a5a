// Rescues links that earlier versions of the page wrote.
import ./move_by_turns { cut_by_turns }
import ./plate { Plate }
import ./search { most_swings }
import ./setup { Pendulum, is_possible_among }

// An earlier version could take a move at either end for a third pendulum. If that's why a link's
// `pendulums` don't suit its plate, this gives them without the one that's no longer fitted.
pub fn without_false_third(plate: Plate, pendulums: [Pendulum]) -> List<Pendulum>? {
  :fitted(fit) = plate.verdict else return none
  if not is_possible_among(pendulums, most_swings) { return none }
  if cut_by_turns(plate.stroke).cut is none { return none }
  pendulums.filter(pendulum => pendulum.suits(fit.swings.size))
}
