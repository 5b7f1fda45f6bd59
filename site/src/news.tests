import ./progress { with_shelves }
import ./shop { Stars }

// The words for a sale that changes the last shelf, after the pigs before it have 13 stars each.
fn words(breed: Breed, before: [Stars; 6], after: [Stars; 6]) -> Text {
  earlier: List<[Stars; 6]> = List.filled(Int(breed), [3, 2, 2, 2, 2, 2])
  news = News.between(
    with_shelves(earlier + [before], current: breed),
    with_shelves(earlier + [after], current: breed),
  ) else return ""
  "{news.title()} {news.lines().join(" ")}"
}

test "a shelf that first fills is celebrated, with the stars that it still needs" {
  expect words(:pink, [2, 2, 2, 2, 2, 0], [2, 2, 2, 2, 2, 1])
    == "Pink’s shelf is full! It has 11 of 18 stars. You need 1 more star to open Blue. Tap a toy on the shelf to try it again."
  expect words(:gold, [1, 1, 1, 1, 1, 0], [1; 6])
    == "Gold’s shelf is full! It has 6 of 18 stars. You need 6 more stars for the finale. Tap a toy on the shelf to try it again."
}

test "a pig is announced when it opens, whether or not the shelf has only just filled" {
  expect words(:pink, [2, 2, 2, 2, 2, 1], [3, 2, 2, 2, 2, 1])
    == "Blue is open! Pink’s shelf now has 12 of 18 stars."
  expect words(:green, [3, 3, 3, 3, 3, 0], [3, 3, 3, 3, 3, 1])
    == "Gold is open! Green’s shelf is full, with 16 of 18 stars."
}

test "Gold's goal brings the finale, with the stars of all four pigs" {
  expect words(:gold, [3, 3, 3, 3, 3, 0], [3, 3, 3, 3, 3, 2])
    == "You’ve finished all four pigs! Gold’s shelf is full, with 17 of 18 stars. In all, you have 56 of 72 stars."
}

test "no other sale is news, and nor is switching pigs or starting over" {
  breed = each(Breed.all)
  expect words(breed, [3, 3, 3, 0, 0, 0], [3, 3, 3, 3, 0, 0]) == ""
  expect words(breed, [1; 6], [3, 1, 1, 1, 1, 1]) == ""
  expect words(breed, [2; 6], [3, 2, 2, 2, 2, 2]) == ""
  shelves: [[Stars; 6]] = [[2; 6], [2; 6], [2; 6], [2; 6]]
  expect News.between(with_shelves(shelves), with_shelves(shelves, current: breed)) is none
  expect News.between(with_shelves(shelves, current: breed), with_shelves([])) is none
}
