pub fn starred(shop: Shop, stars: [Stars; 6]) -> Shop { Shop { ..shop, stars } }

fn sell_after(edit shop: Shop, put_backs: Int) {
  for _ in 0..put_backs { shop.note_put_back() }
  shop.sell(shop.toy.cheapest)
}

test "each toy keeps its best stars, and the toys come round again" {
  var shop = Shop()
  for put_backs in [0, 1, 3, 4, 9, 0] { sell_after(edit shop, put_backs) }
  expect shop.stars == [3, 2, 2, 1, 1, 3] and shop.toy == :ball
  sell_after(edit shop, 5)
  sell_after(edit shop, 0)
  expect shop.stars == [3, 3, 2, 1, 1, 3] and shop.toy == :duck
}

test "each toy has the price that was last paid for it on record" {
  var shop = Shop()
  for price in [12, 30] { shop.sell(Asking(price)) }
  expect shop.paid == [12, 30, none, none, none, none]
  for price in [40, 50, 70, 100, 11] { shop.sell(Asking(price)) }
  expect shop.paid == [11, 30, 40, 50, 70, 100]
}

test "the shop asks every price in a toy's range, and no other" {
  var rng = random.new(1)
  for toy in Toy.all {
    asked = Set.of(List.filled_by(500, _ => Int(toy.asking(edit rng))))
    for cents in 0..=100 {
      expect asked.has(cents) == (toy.cheapest <= cents <= toy.dearest)
    }
  }
}
