test "each picture uses at least five kinds, and none of them for over half of it" {
  picture = Picture.all[each(0..Picture.all.size)]
  kinds = List.filled_by(1600, k => picture.kind_at(vec2(F32(k % 40), F32(k / 40)) / 19.5 - 1))
  expect Set.of(kinds).size >= 5
  expect Kind.all.all(kind => kinds.count(found => found == kind) <= 800)
}

expect Picture.heart.kind_at(vec2(0, 0)) == :cherry
