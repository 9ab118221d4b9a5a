// Lines of ink, as the data of SVG paths.
import ./spot { Spot }

// The web is cut into this many strands, so that each can have its own color and strength, and so
// that only one of them changes while the pen is moving.
pub const strand_count = 64

fn pair(spot: Spot) -> Text { "{spot.x},{spot.y}" }

// Joins the spots with straight pieces.
pub fn straight(spots: [Spot]) -> Text {
  claim if spots.first() is some(start) { result.starts_with("M{start.x},{start.y}") }

  first = spots.first() else return ""
  var path = "M{pair(first)}"
  for spot in spots[1..] { path.add(" {pair(spot)}") }
  path
}

// A pointer is heard from too seldom for straight pieces to look round, so this curves from the
// middle of each piece to the middle of the next. It still starts and ends exactly on its spots.
pub fn smooth(spots: [Spot]) -> Text {
  claim if spots.last() is some(end) { result.ends_with(" L{end.x},{end.y}") }

  first = spots.first() else return ""
  var path = "M{pair(first)}"
  for i in 1..spots.size - 1 {
    (spot, next) = (spots[i], spots[i + 1])
    path.add(" Q{pair(spot)} {(spot.x + next.x) / 2},{(spot.y + next.y) / 2}")
  }

  path + " L{pair(spots[spots.size - 1])}"
}

// The index of the spot at which a strand starts, which is also where the one before it ends.
fn strand_start(web: [Spot], strand: Int) -> Int { (web.size - 1) * strand / strand_count }

pub fn strands(web: [Spot]) -> List<Text> {
  claim if web.first() is some(start) { result[0].starts_with("M{start.x},{start.y}") }
  claim result.size == if web.is_empty() { 0 } else { strand_count }

  if web.is_empty() { return [] }
  List.filled_by(
    strand_count,
    i => straight(web[strand_start(web, i)..strand_start(web, i + 1) + 1]),
  )
}

// How many strands are complete at this progress.
pub fn strands_done(progress: F64) -> Int {
  (progress * F64(strand_count)).floor().to_int_clamped(0, strand_count)
}

// As much of the next strand as has been drawn at this progress.
pub fn growing_strand(web: [Spot], progress: F64) -> Text {
  if web.is_empty() { return "" }
  reached = (progress * F64(web.size - 1)).floor().to_int_clamped(0, web.size - 1)
  straight(web[min(strand_start(web, strands_done(progress)), reached)..reached + 1])
}
