// Two pieces for each strand, along the line where y is twice x.
fn diagonal() -> List<Spot> { List.filled_by(129, i => Spot { x: i, y: 2 * i }) }

expect straight(diagonal()[..3]) == "M0,0 1,2 2,4"

expect smooth([Spot { x: 0, y: 0 }, Spot { x: 10, y: 0 }, Spot { x: 10, y: 20 }])
  == "M0,0 Q10,0 10,10 L10,20"

expect smooth([Spot { x: 4, y: 5 }]) == "M4,5 L4,5"
expect strands([]) == [] and growing_strand([], 0.5) == "" and smooth([]) == ""

test "each strand starts where the one before ends, and together they are the whole web" {
  expect strands(diagonal())
    == List.filled_by(64, i => "M{2 * i},{4 * i} {2 * i + 1},{4 * i + 2} {2 * i + 2},{4 * i + 4}")
}

test "the growing strand takes up after those that are done" {
  expect strands_done(0.0) == 0 and growing_strand(diagonal(), 0.0) == "M0,0"
  expect strands_done(0.51) == 32 and growing_strand(diagonal(), 0.51) == "M64,128 65,130"
  expect strands_done(1.0) == 64 and growing_strand(diagonal(), 1.0) == "M128,256"
}
