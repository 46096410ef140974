test "drops come in every size that the spread allows" {
  var rng = random.new(1)
  sizes = List.filled_by(200, _ => Int(Weather { drop_size: 8 }.pick_drop_size(edit rng)))
  expect Set.of(sizes) == Set.of([5, 6, 7, 8])
}
