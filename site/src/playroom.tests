import json
import shading { Vec2, vec2 }
import ./antics { Antic, perform }
import ./game { at_stage, expect_bank_agrees, priced, spill_out, with_stars }
import ./money/bank { Bank }
import ./money/coins { Coins }
import ./physics/heap { is_within_wall }
import ./progress { Standing, full_shelf, having, with_shelves }
import ./readout { Readout }
import ./shop { Stage }

// Pink is in play, with this game.
fn playing(game: Game) -> Playroom {
  var room = Playroom(1)
  room.games[0] = game
  room
}

fn run(edit room: Playroom, seconds: Int) {
  for _ in 0..seconds * 20 {
    _ = room.advance(0.05)
    expect Readout.of(room.shown()).total() == 500
  }
}

fn speech(room: Playroom) -> Text { Readout.of(room.shown()).speech() }

test "after 40 seconds of a show, a new game is still new" {
  set_time_limit(2m)
  var room = playing(priced(13))
  run(edit room, 9)
  room.start_show()
  run(edit room, 31)
  expect room.shown().heap.tally().cents() < 500 and room.shown().knife.is_poked
  room.handle(:let_go)
  run(edit room, 1)
  readout = Readout.of(room.shown())
  expect readout.speech() == "I need exactly 13¢ for the ball." and readout.in_pig == 500
  expect readout.score == 3 and not readout.has_knife and room.shown().standing.stars == [0; 6]
}

test "the first B or tap on a column only ends the show, and the next puts back a coin" {
  set_time_limit(5m)
  input = each(Input.put_back_spares, Input.put_back(:quarter))
  var game = priced(17)
  spill_out(edit game, [:quarter, :penny])
  var room = playing(game)
  room.start_show()
  while room.shown().shop.sales == 0 {
    expect room.shown().time < 200.0
    run(edit room, 1)
  }

  room.handle(input)
  expect room.grown_up() is none and speech(room) == "Oh no! That’s 9¢ too much."
  expect Readout.of(room.shown()).columns == Coins { pennies: 1, quarters: 1 }
  expect room.shown().standing.stars == [0; 6] and room.shown().standing.put_backs == 0
  room.handle(input)
  expect speech(room) == "That’s 1¢. Just 16¢ more!" and room.shown().standing.put_backs == 1
}

test "a cheer waits for a show to end, and then buys the toy once" {
  set_time_limit(2m)
  var game = priced(13)
  spill_out(edit game, [:dime, :penny, :penny, :penny])
  var room = playing(game)
  run(edit room, 1)
  room.start_show()
  run(edit room, 60)
  expect room.shown().shop.sales > 0
  room.handle(:let_go)
  expect speech(room) == "Exactly 13¢! The ball is mine!"
  run(edit room, 5)
  readout = Readout.of(room.shown())
  expect (readout.in_pig, readout.in_jar) == (487, 13) and room.shown().shop.sales == 1
  expect room.shown().standing.stars == [3, 0, 0, 0, 0, 0]
}

test "a game goes on after a show just as if the pig had only been let go, at any stage" {
  set_time_limit(2m)
  var game = at_stage(0, each(Stage.all), 3)
  var room = playing(game)
  room.start_show()
  run(edit room, 5)
  room.handle(:let_go)
  game.handle(:let_go)
  for _ in 0..100 {
    game.advance(0.05)
    expect room.advance(0.05) == game.take_noises()
  }

  expect room.shown().heap.coins == game.heap.coins and room.shown().shop == game.shop
  expect room.shown().standing == game.standing
  expect Readout.of(room.shown()) == Readout.of(game)
}

// The grown-up has the knife in and the pig upside down. The player's are both on the counter.
fn in_mid_show() -> Playroom {
  var room = playing(priced(99))
  room.start_show()
  run(edit room, 3)
  expect room.shown().pig.pose.angle > 2 and room.shown().knife.travel == 1
  room
}

test "a second show starts from the player's game, and not from where the first left off" {
  var room = in_mid_show()
  room.handle(:let_go)
  room.start_show()
  expect room.shown().pig.pose.angle == 0 and not room.shown().knife.is_poked
  expect room.grown_up() == GrownUp()
}

test "a grab of the grown-up's pig picks up the player's, even where that isn't" {
  var room = in_mid_show()
  at = room.shown().pig.pose.at - vec2(0, 70)
  expect room.own().part_at(at) is none
  room.handle(:press(at))
  room.handle(:drag(at + vec2(42, 0)))
  run(edit room, 1)
  expect room.grown_up() is none and room.shown().pig.pose.angle.is_near(1, 0.01)
}

test "a tap on the grown-up's knife works the player's, and one on the bare counter doesn't" {
  var room = in_mid_show()
  is_on_knife = each(true, false)
  handle_in = if is_on_knife { room.shown() } else { room.own() }
  at: Vec2 = handle_in.knife.pose(handle_in.pig.pose).to_world(vec2(0, -85))
  room.handle(:press(at))
  room.handle(:lift)
  expect room.grown_up() is none and room.shown().knife.is_poked == is_on_knife
}

test "an arrow or K ends a show, and works in the player's game" {
  var room = in_mid_show()
  input = each(Input.steer(-1, true), Input.rattle(true), Input.toggle_knife)
  room.handle(input)
  run(edit room, 1)
  game = room.shown()
  expect room.grown_up() is none and game.knife.is_poked == (input == :toggle_knife)
  expect (game.pig.pose.at.y < -120) == (input != :toggle_knife)
  expect (game.pig.pose.angle < -1) == (input is :steer(_, _))
}

test "a window that's resized during a show fits both games" {
  var room = in_mid_show()
  room.resize(0.5)
  expect room.shown().layout.shop.x == 0
  room.handle(:let_go)
  expect room.shown().layout.shop.x == 0
}

// ## Several pigs

// Shakes out these coins, and waits for any sale and pocket money that they bring.
fn pay(edit room: Playroom, coins: Coins) {
  spill_out(edit room.own(), coins.kinds())
  run(edit room, 8)
}

test "choosing a locked pig changes nothing" {
  var room = Playroom.resumed(with_shelves([[3, 3, 3, 3, 0, 0]]), 1)
  before = room.progress()
  room.choose(each(Breed.blue, Breed.green, Breed.gold))
  expect room.progress() == before and room.shown().standing.bank.breed == :pink
}

test "Blue starts with its own coins and an empty shelf, and a sale there leaves Pink alone" {
  var room = Playroom.resumed(with_shelves([[2; 6]]), 1)
  room.games[1] = Game.new(each(0..5), breed: :blue)
  pay(edit room, Coins { dimes: 1, pennies: 1 })
  pink = room.progress().of(:pink)
  room.choose(:blue)
  expect room.shown().heap.tally() == Coins { dimes: 20, quarters: 8, halves: 2 }
  expect room.shown().standing.stars == [0; 6]
    and speech(room) == "I need exactly 20¢ for the ball."
  pay(edit room, Coins { dimes: 2 })
  expect room.shown().standing.stars == [3, 0, 0, 0, 0, 0] and room.progress().of(:pink) == pink
  expect pink.bank.jar.cents() == 11
}

test "a pig that's left waits at any stage of a sale, and goes on as if it had only been let go" {
  set_time_limit(2m)
  var room = Playroom.resumed(with_shelves([[2; 6], [2; 6], [2; 6]]), 1)
  var game = with_stars(at_stage(0, each(Stage.all), 3), [2; 6])
  room.games[0] = game
  room.choose(:green)
  run(edit room, 5)
  room.choose(:pink)
  game.handle(:let_go)
  for _ in 0..100 {
    game.advance(0.05)
    expect room.advance(0.05) == game.take_noises()
  }

  expect room.shown().heap.coins == game.heap.coins and room.shown().shop == game.shop
  expect room.shown().standing == game.standing
}

test "a show is of the current pig, and a shelf that it fills opens nothing" {
  set_time_limit(5m)
  var room = Playroom.resumed(with_shelves([[2; 6], [0, 3, 3, 3, 3, 3]], current: :blue), 1)
  before = room.progress()
  room.start_show()
  while room.shown().shop.sales == 0 {
    expect room.shown().time < 200.0 and room.shown().standing.bank.breed == :blue
    run(edit room, 1)
  }

  expect room.shown().standing.has_met_goal() and room.progress() == before
  room.choose(:green)
  expect room.grown_up() is none and room.progress() == before
}

test "after a reload in a show that has filled the shelf, I have only my ball, and Blue is locked" {
  set_time_limit(5m)
  var room = playing(priced(13))
  spill_out(edit room.own(), [:dime, :penny, :penny, :penny])
  run(edit room, 1)
  room = Playroom.resumed(room.progress(), 2)
  run(edit room, 1)
  room.start_show()
  while not room.shown().standing.is_full() {
    expect room.shown().time < 900.0
    run(edit room, 1)
  }

  room = Playroom.resumed(room.progress(), 3)
  expect room.shown().standing.stars == [3, 0, 0, 0, 0, 0] and not room.progress().is_open(:blue)
  expect room.shown().standing.paid == [13, none, none, none, none, none]
  expect (Readout.of(room.shown()).in_pig, Readout.of(room.shown()).in_jar) == (487, 13)
}

test "Blue's duck costs what Blue paid, keeps its three stars, and leaves Pink as it was" {
  pink = full_shelf(Bank.new(11), [(:duck, 37)])
  blue = Standing {
    ..full_shelf(Bank.new(20, breed: :blue), [(:duck, 40)]),
    stars: [2, 2, 3, 2, 2, 2],
  }

  var room = Playroom.resumed(having(having(with_shelves([]), pink), blue), 1)
  room.choose(:blue)
  room.handle(:try_again(:duck))
  expect speech(room) == "I need exactly 40¢ for the duck."
  spill_out(edit room.own(), [:half])
  room.handle(:put_back(:half))
  pay(edit room, Coins { dimes: 4 })
  expect room.shown().standing.stars == blue.stars and speech(room).ends_with("for the sailboat.")
  expect room.progress().of(:pink) == pink
}

test "a tap on a toy only ends a show, and the price that the grown-up paid isn't kept" {
  set_time_limit(5m)
  pink = full_shelf(Bank.new(12), [(:ball, 16)])
  var room = Playroom.resumed(having(with_shelves([]), pink), 1)
  room.start_show()
  while room.shown().shop.sales == 0 {
    expect room.shown().time < 200.0
    run(edit room, 1)
  }

  room.handle(:try_again(:duck))
  expect room.grown_up() is none and room.progress().of(:pink) == pink
  room.handle(:try_again(:ball))
  expect speech(room) == "I need exactly 16¢ for the ball."
}

type Move = antic(Antic) | pay | wait | choose(Breed) | watch | reload | try_again(Toy)

// Shakes out just the coins that finish the sum, if any can.
fn finish_sum(edit game: Game) {
  if game.shop.stage != :shaking { return }
  rest = game.heap.tally().fewest_for(game.standing.bank.price - game.standing.bank.counter.cents())
    else return
  spill_out(edit game, rest.kinds())
}

// A tap that works changes only the toy and the price, and may bring pocket money.
fn expect_tap(before: Progress, after: Progress, toy: Toy, is_free: Bool) {
  (was, now) = (before.of(before.current), after.of(before.current))
  if not is_free or not was.is_full() or was.bank.counter.size() > 0 {
    expect after == before
    return
  }

  expect after == having(before, Standing { ..was, toy, bank: now.bank })
  expect now.bank.inside.can_make(now.bank.price)
  if was.paid[Int(toy)] is some(paid) and was.bank.inside.can_make(paid) {
    expect now.bank.price == paid
  }
}

test "no play, tap on the shelf, switch, show or reload touches another pig, or loses or repeats anything" (
  first: Breed,
  moves: [Move; 16],
) {
  set_time_limit(2m)
  var room = Playroom.resumed(with_shelves([[2; 6], [2; 6], [2; 6]], current: first), 1)
  for seed, move in moves {
    var before = room.progress()
    is_free = room.grown_up() is none and room.own().shop.stage == :shaking
    if move is :antic(_) | :pay and room.grown_up() is not none { room.handle(:let_go) }
    match move {
      :antic(antic) => perform(edit room.own(), antic)
      :pay => finish_sum(edit room.own())
      :wait => run(edit room, 2)
      :choose(breed) => room.choose(breed)
      :watch => room.start_show()
      :reload => room = Playroom.resumed(json.decode<Progress>(json.encode(before)), seed)
      :try_again(toy) => room.handle(:try_again(toy))
    }

    if move is :choose(_) | :watch | :reload { expect room.progress().pigs == before.pigs }
    if move is :try_again(toy) {
      expect_tap(before, room.progress(), toy, is_free)
      before = room.progress()
    }

    for _ in 0..4 { _ = room.advance(0.05) }
    expect_bank_agrees(room.shown())
    expect room.shown().heap.coins.all(is_within_wall)
    after = room.progress()
    for breed in Breed.all {
      (was, now) = (before.of(breed), after.of(breed))
      expect breed == after.current or now == was

      // A new toy or price takes an exact sum, and is the very next toy.
      if now.toy != was.toy or now.bank.price != was.bank.price or now.stars != was.stars {
        expect was.bank.verdict() == :exact and Int(now.toy) == (Int(was.toy) + 1) % 6
        expect now.paid[Int(was.toy)] == was.bank.price
      } else {
        expect now.put_backs >= was.put_backs and now.paid == was.paid
      }
    }
  }
}

// This keeps its own record of the prices, over enough sales to empty the pig and refill it.
test "toy after toy can be tried again and bought, at its last price or the next that can be made" (
  breed: Breed,
  toys: [Toy; 12],
) {
  set_time_limit(2m)
  var room = Playroom.resumed(with_shelves([[2; 6], [2; 6], [2; 6], [2; 6]], current: breed), 1)
  var prices = Map<Toy, Int>()
  for seed, toy in toys {
    room.handle(:try_again(toy))
    expect_bank_agrees(room.shown())
    room = Playroom.resumed(room.progress(), seed)
    (coins, price) = (room.shown().heap.tally(), room.shown().standing.bank.price)
    if prices.get(toy) is some(paid) {
      expect price
        == List.filled_by(10, more => paid + more).first_where(sum => coins.can_make(sum))
    }

    // A reload completes the sale without waiting for the cheer.
    finish_sum(edit room.own())
    room = Playroom.resumed(room.progress(), seed)
    _ = room.advance(0.005)
    room = Playroom.resumed(room.progress(), seed)
    expect room.shown().standing.stars[Int(toy)] == 3
    prices[toy] = price
  }
}
