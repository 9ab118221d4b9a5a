import palette

test "the web runs from one color to the other, and grows finer and fainter all the way" {
  expect "{Ink.midnight.strand(0).color} {Ink.midnight.strand(63).color}" == "#ffc861 #ff5f8f"
  for index in 1..strand_count {
    (before, strand) = (Ink.ivory.strand(index - 1), Ink.ivory.strand(index))
    expect 0.2 < strand.opacity < before.opacity and 0.5 < strand.width < before.width
  }
}

test "every ink stands out from its paper" (ink: Ink) {
  for line in [ink.hand(), ink.web(0.0), ink.web(1.0)] {
    expect palette.contrast(line, ink.paper()) >= 4.0
  }
}
