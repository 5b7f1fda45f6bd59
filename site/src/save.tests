import ./money/bank { Bank }
import ./progress { Standing, having, with_shelves }

// Blue is in play, and its ball costs 20¢. Pink's costs 11¢.
pub const good =
  json.encode(Save { progress: with_shelves([[2; 6]], current: :blue), has_played: true })

// The good save, with the first of these replaced.
pub fn edited(from: Str, to: Str) -> Text {
  (before, some(after)) = good.cut_text(from) else panic("the save has no {from}")
  "{before}{to}{after}"
}

fn is_readable(text: Str) -> Bool { json.try_decode<Save>(text) is not none }

test "a save can be read whole, and not if it's cut short anywhere" {
  expect is_readable(good)
  for size in 0..good.size { expect not is_readable(good.first_bytes(size)) }
}

test "a save that breaks a rule can't be read" {
  expect is_readable(edited(`"price":20`, `"price":25`))
  (from, to) = each(
    (`"pennies":20`, `"pennies":21`),
    (`"pennies":20`, `"pennies":19`),
    (`"pennies":20,"nickels":10`, `"pennies":15,"nickels":11`),
    (`"counter":{"pennies":0`, `"counter":{"pennies":255`),
    (`"price":20`, `"price":17`),
    (`"price":20`, `"price":0`),
    (`"price":20`, `"price":-9223372036854775808`),
    (`"price":20`, `"price":510`),
    (`"breed":"pink"`, `"breed":"gold"`),
    (`"current":"blue"`, `"current":"green"`),
    (`"stars":[2`, `"stars":[4`),
    (`"stars":[2`, `"stars":[1`),
    (`"put_backs":0`, `"put_backs":-1`),
    (`"toy":"ball"`, `"toy":"kite"`),
    (`"paid":[null`, `"paid":[0`),
    (`"paid":[null`, `"paid":[501`),
    (`"paid":[null,`, `"paid":[`),
  )
  expect not is_readable(edited(from, to))
}

test "a price that was paid can be read only if the pig's own coins make it" {
  blues = `"stars":[0,0,0,0,0,0],"paid":[`
  expect is_readable(edited("{blues}null", "{blues}100"))
  expect not is_readable(edited("{blues}null", "{blues}17"))
}

// This is how the page saved before it kept the prices that were paid. Pink's shelf is full with 13
// stars, and its spinning top costs 24¢.
pub const older = [
  `{"progress":{"current":"pink","pigs":[`,
  `{"bank":{"breed":"pink",`,
  `"inside":{"pennies":20,"nickels":10,"dimes":13,"quarters":8,"halves":2},`,
  `"counter":{"pennies":0,"nickels":0,"dimes":0,"quarters":0,"halves":0},`,
  `"jar":{"pennies":0,"nickels":0,"dimes":0,"quarters":0,"halves":0},`,
  `"price":24},"toy":"top","stars":[3,2,2,2,2,2],"put_backs":0},`,
  `{"bank":{"breed":"blue",`,
  `"inside":{"pennies":0,"nickels":0,"dimes":20,"quarters":8,"halves":2},`,
  `"counter":{"pennies":0,"nickels":0,"dimes":0,"quarters":0,"halves":0},`,
  `"jar":{"pennies":0,"nickels":0,"dimes":0,"quarters":0,"halves":0},`,
  `"price":20},"toy":"ball","stars":[0,0,0,0,0,0],"put_backs":0},`,
  `{"bank":{"breed":"green",`,
  `"inside":{"pennies":0,"nickels":12,"dimes":14,"quarters":8,"halves":2},`,
  `"counter":{"pennies":0,"nickels":0,"dimes":0,"quarters":0,"halves":0},`,
  `"jar":{"pennies":0,"nickels":0,"dimes":0,"quarters":0,"halves":0},`,
  `"price":15},"toy":"ball","stars":[0,0,0,0,0,0],"put_backs":0},`,
  `{"bank":{"breed":"gold",`,
  `"inside":{"pennies":20,"nickels":10,"dimes":13,"quarters":8,"halves":2},`,
  `"counter":{"pennies":0,"nickels":0,"dimes":0,"quarters":0,"halves":0},`,
  `"jar":{"pennies":0,"nickels":0,"dimes":0,"quarters":0,"halves":0},`,
  `"price":11},"toy":"ball","stars":[0,0,0,0,0,0],"put_backs":0}`,
  `]},"has_played":true}`,
].join("")

test "a save from before the prices paid were kept is read whole, with none on record" {
  pink = Standing { bank: Bank.new(24), toy: :top, stars: [3, 2, 2, 2, 2, 2], put_backs: 0 }
  save = json.decode<Save>(older)
  expect save == Save { progress: having(with_shelves([]), pink), has_played: true }
  expect save.progress.pigs.all(pig => pig.paid == [none; 6]) and save.progress.is_open(:blue)
}
