// What's celebrated after a sale: a shelf that has just filled, or a goal that has just been met.
import ./money/breed { Breed }
import ./progress { Progress, stars_on_a_shelf, stars_to_open }

// `stars` are those on this pig's shelf, and `all_stars` those on all four.
pub data News { breed: Breed, has_filled: Bool, has_met_goal: Bool, stars: Int, all_stars: Int }

// No star is ever lost, so each piece of news comes once.
pub fn News.between(before: Progress, after: Progress) -> News? {
  spec was = before.of(after.current)
  spec now = after.of(after.current)
  spec fills = (any toy in 0..6 { was.stars[toy] == 0 })
    and every toy in 0..6 { now.stars[toy] > 0 }
  spec meets_goal = now.has_met_goal() and not was.has_met_goal()
  claim (result is not none) == (fills or meets_goal)
  claim if result is some(news) {
    news.breed == after.current
      and news.has_filled == fills
      and news.has_met_goal == meets_goal
      and news.stars == now.stars.sum(stars => Int(stars))
      and news.all_stars == after.pigs.sum(pig => pig.star_count())
  }

  (earlier, later) = (before.of(after.current), after.of(after.current))
  has_filled = later.is_full() and not earlier.is_full()
  has_met_goal = later.has_met_goal() and not earlier.has_met_goal()
  if not has_filled and not has_met_goal { return none }
  all_stars = after.pigs.sum(pig => pig.star_count())
  News { breed: after.current, has_filled, has_met_goal, stars: later.star_count(), all_stars }
}

pub fn News.opened(self) -> Breed? {
  if @has_met_goal { @breed.next() } else { none }
}

pub fn News.is_finale(self) -> Bool { @has_met_goal and @breed.next() is none }

pub fn News.title(self) -> Text {
  if @is_finale() { return "You’ve finished all four pigs!" }
  if @opened() is some(next) { "{next.title} is open!" } else { "{@breed.title}’s shelf is full!" }
}

pub fn News.lines(self) -> List<Text> {
  score = "{@stars} of {stars_on_a_shelf} stars"
  if not @has_met_goal {
    needed = (stars_to_open - @stars).with_noun("more star", "more stars")
    prize = if @breed.next() is some(next) { "to open {next.title}" } else { "for the finale" }
    return ["It has {score}.", "You need {needed} {prize}. Tap a toy on the shelf to try it again."]
  }

  shelf = "{@breed.title}’s shelf {if @has_filled { "is full, with" } else { "now has" }} {score}."
  if not @is_finale() { return [shelf] }
  [shelf, "In all, you have {@all_stars} of {stars_on_a_shelf * Breed.all.size} stars."]
}
