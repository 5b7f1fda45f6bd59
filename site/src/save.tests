import ./progress { with_shelves }

// Blue is in play, and its ball costs 20¢. Pink's costs 11¢.
pub const good =
  json.encode(Save { progress: with_shelves([[2; 6]], current: :blue), has_played: true })

// The good save, with the first of these replaced.
pub fn edited(from: Str, to: Str) -> Text {
  (before, some(after)) = good.cut_text(from) else panic("the save has no {from}")
  "{before}{to}{after}"
}

fn is_readable(text: Str) -> Bool { json.try_decode<Save>(text) is not none }

test "a save can be read whole, and not if it's cut short anywhere" {
  expect is_readable(good)
  for size in 0..good.size { expect not is_readable(good.first_bytes(size)) }
}

test "a save that breaks a rule can't be read" {
  expect is_readable(edited(`"price":20`, `"price":25`))
  (from, to) = each(
    (`"pennies":20`, `"pennies":21`),
    (`"pennies":20`, `"pennies":19`),
    (`"pennies":20,"nickels":10`, `"pennies":15,"nickels":11`),
    (`"counter":{"pennies":0`, `"counter":{"pennies":255`),
    (`"price":20`, `"price":17`),
    (`"price":20`, `"price":0`),
    (`"price":20`, `"price":-9223372036854775808`),
    (`"price":20`, `"price":510`),
    (`"breed":"pink"`, `"breed":"gold"`),
    (`"current":"blue"`, `"current":"green"`),
    (`"stars":[2`, `"stars":[4`),
    (`"stars":[2`, `"stars":[1`),
    (`"put_backs":0`, `"put_backs":-1`),
    (`"toy":"ball"`, `"toy":"kite"`),
  )
  expect not is_readable(edited(from, to))
}
