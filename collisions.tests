import ./tests/sample { usual_pairs }

fn Table.collision_of(self, newcomer: Str, name: Str) -> Collision? {
  @collision(@keyed(newcomer), name)
}

test "a collision is explained by the newcomer's earliest form, and then by the other's" {
  table = Table.new(usual_pairs)
  expect table.collision_of("paypaI", "paypal")?.forms == ("paypaI", "paypal")
  expect table.collision_of("PaypaI", "paypal")?.forms == ("PaypaI", "Paypal")
  expect table.collision_of("paypal", "PaypaI")?.forms == ("Paypal", "PaypaI")
  expect table.collision_of("1", "L")?.forms == ("1", "l")
  expect table.collision_of("1", "i")?.forms == ("1", "I")
  expect table.collision_of("PayPaI", "paypal") is none
}

test "a collision is put into words" {
  table = Table.new(usual_pairs)
  disguised = table.collision_of("g0ogle", "google") else panic("the names collide")
  expect "{disguised}" == `"google" (in "G0OGLE" and "GOOGLE", "0" looks like "O")`
  dotless = table.collision_of("maıd", "maid") else panic("the names collide")
  expect "{dotless}" == `"maid" (both can be written "MAID")`
}
