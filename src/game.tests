// These inputs begin once the first crate is on show.
fn after(inputs: [Input]) -> Game {
  var game = Game.new(3)
  for input in [Input.proceed, :proceed, :decline] { game.handle(input) }
  for input in inputs { game.handle(input) }
  game
}

test "a crate is shown before the clock starts, and can't be bought until then" {
  var game = after([])
  expect game.scene == :showing and game.beat_time() == 3s and not game.bid()
  game.handle(each(Input.beat, :proceed))
  expect game.scene == :bidding and game.week.auction.lot.price == game.week.auction.lot.opening
}

test "each beat takes a pound off, and Enter doesn't" {
  lot = after([:beat, :beat, :proceed, :beat]).week.auction.lot
  expect lot.price == lot.opening - 2
}

test "the clock takes ten seconds to show every price" {
  game = after([:beat])
  lot = game.week.auction.lot
  beat = game.beat_time() else panic("the clock is running")
  expect 9999ms <= beat * (lot.opening - lot.reserve + 1) <= 10s
}

test "a pause stops the clock and the bidding" {
  var game = after([:beat, :pause, :beat, :pass])
  expect game.beat_time() is none and not game.bid()
  expect game.week.auction.lot.price == game.week.auction.lot.opening
  game.handle(:pause)
  expect game.bid() and game.scene == :sold
}

test "passing on a lot ends it just as waiting would" {
  var waited = after([])
  while waited.scene != :sold { waited.handle(:beat) }
  expect after([:pass]).week.auction.lot == waited.week.auction.lot
}

test "the morning closes after its last lot" {
  var game = after([])
  for _ in 0..10 {
    expect game.scene == :showing
    game.handle(:pass)
    game.handle(:proceed)
  }

  expect game.week.takings is not none and game.beat_time() is none
}
