test "drops come in every size that the spread allows" {
  var rng = random.new(1)
  sizes = List.filled_by(200, _ => Int(pick_drop_size(Weather { drop_size: 8 }, edit rng)))
  expect Set.of(sizes) == Set.of([5, 6, 7, 8])
}

test "the spread is a share of the largest drop" {
  var rng = random.new(1)
  weather = Weather { drop_size: 8, size_spread: 0.25 }
  expect Set.of(List.filled_by(200, _ => Int(pick_drop_size(weather, edit rng)))) == Set.of([7, 8])
}

type Width = Int where 1 <= it <= 100

test "a day's rain takes each column once" (width: Width, seed: Int) {
  var rng = random.new(seed)
  expect shuffled_columns(width, edit rng).sorted() == List.filled_by(width, x => x)
}

test "of any two columns, either is as likely to have its rain first" {
  var rng = random.new(1)
  orders = List.filled_by(1000, _ => shuffled_columns(40, edit rng))
  places = orders.map(order => List.filled_by(40, x => order.find(x) else panic("it's there")))
  for right in 0..40 {
    for left in 0..right {
      expect 430 < places.count(place => place[left] < place[right]) < 570
    }
  }
}
