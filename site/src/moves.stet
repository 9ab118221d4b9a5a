// A move is the pen's way into its loops, or away from them. A hand may move into place before it
// starts, or coast or drag away afterward. That's inked, but it's cut off before the loops are
// fitted.
//
// There are two ways to find one, and each finds some that the other misses.
// - `move_by_turns` needs no fit, so it finds a move that's long or slow enough to spoil one. But
//   the move has to be nearly straight, and the loops have to keep close to one figure.
// - `move_by_likeness` copes with a curved move and a wavering hand. But it needs the loops' beat
//   from a first fit, and the move has to be short.
import ./stroke { Stroke }

// A stroke's loops, without its moves. They run between these two times on the stroke's own clock,
// which are in seconds from the lift, and so negative.
pub data Cut { loops: Stroke, from: F64, to: F64 }

pub fn Cut.new(stroke: Stroke, from: F64, to: F64) -> Cut {
  Cut { loops: stroke.between(from, to), from, to }
}

pub fn Cut.seconds(self) -> F64 { @to - @from }

// How long the move after the loops took, which is zero if there's none.
pub fn Cut.seconds_after(self) -> F64 { -@to }
