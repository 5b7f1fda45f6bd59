test "the shop asks every price in a toy's range, and no other" {
  var rng = random.new(1)
  for toy in Toy.all {
    asked = Set.of(List.filled_by(500, _ => Int(toy.asking(edit rng))))
    for cents in 0..=100 {
      expect asked.has(cents) == (toy.cheapest <= cents <= toy.dearest)
    }
  }
}
