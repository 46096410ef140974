test "drops come in every size that the spread allows" {
  var rng = random.new(1)
  sizes = List.filled_by(200, _ => Int(Weather { drop_size: 8 }.pick_drop_size(edit rng)))
  expect Set.of(sizes) == Set.of([5, 6, 7, 8])
}

test "the spread is a share of the largest drop" {
  var rng = random.new(1)
  weather = Weather { drop_size: 8, size_spread: 0.25 }
  expect Set.of(List.filled_by(200, _ => Int(weather.pick_drop_size(edit rng)))) == Set.of([7, 8])
}
