// What holds across the screens. Each screen's own tests are beside the module that draws it.
import ./calendar { Day }
import ./game { Scene }
import ./player { Boldness, Player, at_the_offers, at_the_welcome, in_the_hall, to_the_last_screen }
import ./week { Seed }

// Each scene in turn, with the keys that lead to it from the one before. `choice` is the keys for
// the page of offers. The recap is on its second lot, so that a jump back to the first would show.
fn tour(choice: Str) -> List<(Scene, Text)> {
  [
    (:welcome, ""),
    (:briefing, "\r"),
    (:offers, "\r"),
    (:showing, choice),
    (:bidding, "\r"),
    (:sold, "s"),
    (:recap(1), "\rs".repeat(9) + "\r\x1b[B"),
    (:reasons(1), "w"),
    (:takings, "w\r"),
    (:week_over, to_the_last_screen),
  ]
}

// Runs the check in each of those scenes, once with an offer taken and once without.
fn in_every_scene(except: [Scene], check: fn(Player)) {
  var player = at_the_welcome(21)
  for (scene, keys) in tour(each("x", "1\r")) {
    player.press(keys)
    expect player.app.game.scene == scene
    if not except.has(scene) { check(player) }
  }

  expect player.shows("The week is over")
}

fn expect_ignored(player: Player, key: Str) {
  var twin = player.twin()
  twin.press(key)
  expect twin.app.game == player.app.game and twin.screen == player.screen
}

fn Player.is_warned(self) -> Bool { @shows("Q again to quit, and lose this week") }

type Move = q | alt_q | p | enter | resize

type Columns = Int where 80 <= it <= 100
type Rows = Int where 24 <= it <= 36

// The frame, and that every screen fits in it.

test "each lot takes five minutes by the header, and only the last has nothing to come" {
  var player = at_the_offers(21)
  player.press("x")
  for minutes in ["00", "05", "10", "15", "20", "25", "30", "35", "40", "45"] {
    expect player.shows("Monday 5:{minutes} am")
    expect player.shows("That's the last.") == (minutes == "45")
    player.press("s\r")
  }
}

test "a whole week fits the screen, and ends with the standings" {
  set_time_limit(120s)
  seed = each(1, 2)
  var player = in_the_hall(seed, each((80, 24), (120, 32))), mornings = 0
  while player.app.game.scene != :week_over {
    game = player.app.game
    expect not player.screen.replace("Get ready…", "").contains("…")
    if game.scene == :takings { mornings += 1 }
    if game.scene == :bidding {
      // Every third lot is tried for at its opening price.
      if game.week.auction.earlier.size % 3 == 0 { player.press(" ") }
      player.press("s")
    } else {
      player.move_on()
    }
  }

  expect mornings == 7 and player.shows("You finish behind") and player.shows("5. You")
  if each(true, false) {
    player.press("n")
    expect player.shows("D A W N") and not player.shows("…")
    player.press("\r")
    expect player.shows("Monday morning") and player.app.game.week.shop.profit() == 0
    expect player.app.game.week.seed == seed + 1
  } else {
    player.press("q")
    expect player.session.has_quit()
  }
}

test "nothing is cut off on the smallest screen, in any week" (seed: Seed, percent: Boldness) {
  set_time_limit(120s)
  var player = in_the_hall(seed)
  while player.app.game.scene != :week_over {
    expect not player.screen.replace("Get ready…", "").contains("…")
    if player.app.game.scene is :recap(_) {
      player.press("w")
      for _ in player.app.game.week.auction.lots() {
        expect not player.shows("…")
        player.press("\x1b[B")
      }

      player.press("w")
    }

    if player.app.game.scene == :bidding {
      player.play_until(:sold, :by_worth(percent))
    } else {
      player.move_on()
    }
  }

  week = player.app.game.week
  expect player.number_after("leave with £") == week.shop.purse
  debt = player.number_after("Still owed £") else 0
  expect debt == week.shop.debt
  expect player.shows("You finish ahead") == (week.shop.purse - debt > week.shop.opening_purse)
  expect player.shows("ahead of them all") == (player.shows("1. You") and week.shop.profit() > 0)
}

test "nothing is cut off for a player who hoards, at any size that shows the hall" (
  seed: Seed,
  percent: Boldness,
  size: (Columns, Rows),
) {
  set_time_limit(120s)
  var player = at_the_offers(seed, (size.0, size.1))
  for day in Day.all {
    next: Scene = if day == :sunday { :week_over } else { :briefing }
    for scene in [Scene.offers, :bidding, :sold, :recap(0), :takings, next] {
      player.play_until(scene, :by_market(percent))
      expect not player.shows("…")
    }
  }
}

// Keys that belong to one screen.

test "R does nothing on any other screen" {
  in_every_scene(except: [:takings], player => expect_ignored(player, "r"))
}

test "the digits and X do nothing on any other screen" {
  in_every_scene(except: [:offers], player => {
    for key in ["1", "2", "3", "4", "x", "X"] { expect_ignored(player, key) }
  })
}

// Pausing and quitting.

test "the clock waits while the game is paused or the window is too small" {
  var player = in_the_hall(3)
  player.press("\r")
  if each(true, false) {
    player.press("p")
  } else {
    player.session.resize(each((79, 24), (80, 23)))
  }

  player.draw()
  player.advance(1m)
  player.press(" ")
  lot = player.app.game.week.auction.lot
  expect lot.is_open() and lot.price == lot.opening
  expect player.shows("PAUSED") or player.shows("needs 80 columns")
}

test "a paused clock says so, and doesn't offer the crate" {
  var player = in_the_hall(21)
  player.press("\r")
  player.press(each("p", "q", "\x1b"))
  player.press(" ")
  expect player.shows("Paused at £50") and not player.shows("SPACE buys")
  expect player.number_after("Purse       £") == 121
  player.press("p")
  expect player.shows("SPACE buys at £50") and not player.shows("Paused at")
}

test "it takes a second Q to quit" {
  var player = in_the_hall(3)
  player.press("q")
  expect player.shows("PAUSED") and not player.session.has_quit()
  player.press("Q")
  expect player.session.has_quit()
}

test "one Q quits from the welcome screen and the last screen, paused or not, at any size" {
  var player = at_the_welcome(3)
  if each(true, false) { player.sit_out_the_week() }
  player.press(each("", "p"))
  player.session.resize(each((80, 24), (40, 10)))
  player.press("q")
  expect player.session.has_quit()
}

test "the first Q of a pause only warns, even after P or Esc, and the second quits" {
  var player = in_the_hall(3)

  // Alt-Q arrives as Esc and Q.
  player.press(each("\x1bq", "pq", "qpq"))
  expect not player.session.has_quit()
  expect player.shows("PAUSED") and player.is_warned()
  player.press("q")
  expect player.session.has_quit()
}

test "Q warns in a window that's too small too, and the game is still paused once it's enlarged" {
  var player = in_the_hall(21)
  player.press("\r")
  player.session.resize((79, 24))
  player.press("q")
  expect not player.session.has_quit() and player.is_warned()
  if each(true, false) {
    player.press("q")
    expect player.session.has_quit()
  } else {
    player.session.resize((80, 24))
    player.wait(1m)
    expect player.shows("Lot 1 of 10") and player.shows("Paused at £50")
    player.press("p")
    expect player.shows("SPACE buys at £50") and not player.is_warned()
  }
}

// Drawn moves seldom get as far as a second Q, so this tries every run of four.
test "just the second Q of a pause quits, and the warning shows from the first" {
  set_time_limit(120s)
  var player = at_the_offers(21), is_small = false, has_had_q = false
  for _ in 0..4 {
    move = each(Move.all)
    if move == :resize {
      is_small = not is_small
      player.session.resize((if is_small { 79 } else { 80 }, 24))
    }

    player.press(match move {
      :q => "q"
      :alt_q => "\x1bQ"
      :p => "p"
      :enter => "\r"
      :resize => ""
    })

    if move is :alt_q | :p { has_had_q = false }
    expect player.session.has_quit() == (move == :q and has_had_q)
    if player.session.has_quit() { return }
    if move is :q | :alt_q { has_had_q = true }
    expect player.is_warned() == has_had_q
    if has_had_q { expect player.app.game.is_paused() }
  }
}

test "no keystroke but Ctrl-C loses a week, in any scene, paused or not, at any size" {
  set_time_limit(120s)
  pause = each("", "p")
  size = each((80, 24), (79, 24))
  in_every_scene(except: [:welcome, :week_over], visitor => {
    var start = visitor.twin()
    start.press(pause)
    for byte in 0..128 {
      if byte == 3 { continue }
      for alt in ["", "\x1b"] {
        var player = start.twin(size)
        player.press("{alt}{Char(u8(byte))}")
        expect not player.session.has_quit() and player.app.game.scene != :welcome
      }
    }
  })
}
