import ./tactics { Situation, decide }

// Its market value is £70, so the clock runs from £126 down to £17.
const cod = Crate { species: :cod, kg: 10, freshness: :prime }

// The crate is worth so much to these rivals that each would spend its whole budget.
fn lot_with_limits(limits: [Pounds]) -> Lot {
  plans = limits.map(budget_left => {
    decide(:morag, Situation { worth: 900, budget_left, going_price: 900, purse_guess: 900 })
  })

  Lot.new(cod, plans)
}

fn ending(limits: [Pounds]) -> (Outcome?, Int) {
  var lot = lot_with_limits(limits)
  while lot.is_open() { lot.tick() }
  (lot.outcome, lot.price)
}

test "the keenest rival wins at its own limit" {
  expect ending([40, 62, 61]) == (:won_by_rival(1), 62)
}

test "a tie goes to the nearer seat" { expect ending([40, 62, 62]) == (:won_by_rival(1), 62) }

test "nobody pays more than the opening price" {
  expect ending([130, 300]) == (:won_by_rival(1), 126)
}

test "a crate sells at the reserve, and is withdrawn if nobody will pay that" {
  expect ending([17]) == (:won_by_rival(0), 17)
  expect ending([16, 0]) == (:withdrawn, 17)
}

test "the player can take the very price that a rival is about to, and that stops the clock" {
  var lot = lot_with_limits([62])
  while lot.price > 62 { lot.tick() }
  expect lot.is_open()
  lot.take_player_bid()
  lot.tick()
  expect lot.outcome == :won_by_player and lot.price == 62
}

fn near_misses(limits: [Pounds]) -> List<Bool> {
  var lot = lot_with_limits(limits)
  while lot.is_open() { lot.tick() }
  List.filled_by(limits.size, seat => lot.was_near_miss(seat))
}

test "a near miss is within a fifth of the price that someone else paid" {
  expect near_misses([100, 100, 80, 79]) == [false, true, true, false]
  expect near_misses([16]) == [false]
}

test "a rival who'd have let the crate be withdrawn didn't just miss it" {
  expect near_misses([18, 17, 16]) == [false, true, false]
}
