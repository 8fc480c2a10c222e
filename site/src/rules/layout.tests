expect switches.size == 10

test "every end of a piece meets just one other" (settings: [Setting; 10]) {
  ends = pieces(settings).flat_map(piece => [piece.from, piece.to])
  for end in ends { expect ends.count(other => other == end) == 2 }
}

test "there is room for the same slats however the switches are set" (settings: [Setting; 10]) {
  expect pieces(settings).sum(piece => piece.slats) == slat_count
}

test "slats are evenly spread from one end of a piece to the other" {
  for piece in pieces([each(Setting.through, Setting.cross, Setting.turn_back); 10]) {
    expect piece.pose(0).middle.is_within(80, piece.from)
    expect piece.pose(piece.slats - 1).middle.is_within(80, piece.to)
    for slat in 1..piece.slats {
      (behind, here) = (piece.pose(slat - 1).middle, piece.pose(slat).middle)
      expect here.is_within(155, behind) and not here.is_within(110, behind)
    }
  }
}

test "the bends at the ends of the rows bulge outward" {
  bends = pieces([Setting.through; 10]).filter(piece => piece.shape == :bend)
  expect bends.size == row_count
  expect bends.all(bend => not (-1400 < bend.pose(20).middle.x < row_length + 1400))
}
