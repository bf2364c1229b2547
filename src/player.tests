// Plays the game for the tests through its real view, on a Session in place of a terminal.
import extra/term_ui as ui
import ./app { App }
import ./bidder { Bidder }
import ./game { Scene }
import ./restaurants { regulars }
import ./view
import ./week { Seed }

// `now` follows the session's clock, which only a view can read.
pub data Player { app: App, session: ui.Session, now: Duration = 0s, screen: Text = "" }

pub fn at_the_welcome(seed: Seed, size: (Int, Int) = (80, 24)) -> Player {
  Player { app: App.new(seed), session: ui.Session.new(size) }
}

pub fn at_the_offers(seed: Seed, size: (Int, Int) = (80, 24)) -> Player {
  var player = at_the_welcome(seed, size)
  player.press("\r\r")
  player
}

pub fn in_the_hall(seed: Seed, size: (Int, Int) = (80, 24)) -> Player {
  var player = at_the_offers(seed, size)
  player.move_on()
  player
}

// The same game at the same moment on a second terminal, to try a key without disturbing this one.
pub fn Player.twin(self, size: (Int, Int) = (80, 24)) -> Player {
  var twin = Player { app: @app, session: ui.Session.new(size) }
  twin.advance(@now)
  twin
}

pub fn Player.advance(edit self, time: Duration) {
  @session.advance(time)
  @now += time
}

pub fn Player.draw(edit self) {
  frame = @session.render((edit provider) => with ui.View = edit provider { view.show(edit @app) })
  @screen = frame.text()
}

// Types these keys a moment after the last frame.
pub fn Player.press(edit self, keys: Str) {
  @advance(1ms)
  @session.send_keys(keys, uses_alt: false)
  @draw()
}

// Lets the next timer fall due, with these keys already waiting.
pub fn Player.beat(edit self, keys: Str = "") {
  @advance(@session.next_timeout() else panic("no timer is running"))
  @session.send_keys(keys)
  @draw()
}

// Lets this much time pass, and draws each beat that falls due.
pub fn Player.wait(edit self, time: Duration) {
  var left = time
  while @session.next_timeout() is some(timeout) and timeout <= left {
    left -= timeout
    @beat()
  }

  @advance(left)
  @draw()
}

pub fn Player.shows(self, text: Str) -> Bool { @screen.contains(text) }

const digits = ascii_set("0123456789")

// The number that follows this text on the screen.
pub fn Player.number_after(self, text: Str) -> Int? {
  rest = try @screen.cut_text(text).1
  rest[..rest.bytes.skip(0, digits)].to_int()
}

// The row that has this text, and the two below it.
pub fn Player.rows_from(self, text: Str) -> Text {
  rows = @screen.lines()
  top = rows.find_where(row => row.contains(text)) else panic("{@screen}")
  rows[top..].first_items(3).join("\n")
}

// The keys that take as many offers as there's room for.
pub const take_all = "1234\r"

// Presses Enter. On the page of offers, it first marks all that it can.
pub fn Player.move_on(edit self) {
  @press(if @app.game.scene == :offers { take_all } else { "\r" })
}

// Sits out each lot that's left this morning, and stays on the last sale.
pub fn Player.sit_out_the_rest(edit self) {
  @press("s")
  while not @app.game.week.auction.is_over() { @press("\rs") }
}

// Sits out every lot, from the first of the morning until the next morning's offers.
pub fn Player.sit_out_until_offers(edit self) {
  @sit_out_the_rest()
  @press("\r\r\r\r")
}

// X declines the offers, S ends a lot, and Enter moves on from every other screen. None of them
// leaves the last screen, so there can be more than a week needs.
pub const to_the_last_screen: Text = "xs\r".repeat(120)

pub fn Player.sit_out_the_week(edit self) { @press(to_the_last_screen) }

// Sits out the lots before the one with this number, and watches its clock fall to this price.
pub fn Player.wait_for_price(edit self, number: Int, price: Int) {
  while @app.game.week.auction.earlier.size + 1 < number { @press("s\r") }
  @press("\r")
  while @number_after("SPACE buys at £") != price { @beat() }
}

// From the page of offers, presses the keys in `choice`, buys each of these lots by its number and
// price, and sits out the rest. Ends on the shop's page.
pub fn Player.buy_lots(edit self, choice: Str, lots: [(Int, Int)]) {
  @press(choice)
  for (number, price) in lots {
    @wait_for_price(number, price)
    @press(" ")
    expect @number_after("SOLD to you, £") == price
  }

  @sit_out_the_rest()
  @press("\r\r")
  expect @app.game.week.spent() == lots.sum(lot => lot.1)
}

// Plays on to this scene without drawing the ones between, which would be slow. It takes every
// offer that it can.
pub fn Player.play_until(edit self, scene: Scene, bidder: Bidder) {
  while @app.game.scene != scene {
    if @app.game.scene == :bidding {
      @bid_from(bidder.limit(@app.game.week))
    } else {
      for who in regulars { @app.handle(:mark(who), @now) }
      @app.handle(:proceed, @now)
    }
  }

  @draw()
}

// Runs the clock until the lot is over, and bids at each price from this one down.
fn Player.bid_from(edit self, limit: Int) {
  while @app.game.scene == :bidding {
    // App matches a bid to the screen as it was before this instant, so each price needs its own.
    @advance(1ms)
    if @app.game.week.auction.lot.price <= limit { @app.bid(@now) }
    @app.handle(:beat, @now)
  }
}

// A bidder's percentage, for tests with generated inputs.
pub type Boldness = Int where 40 <= it <= 120

// The keys that those tests press.
pub table Key | bytes: Str {
  enter       | "\r"
  space       | " "
  up          | "\x1b[A"
  down        | "\x1b[B"
  n           | "n"
  p           | "p"
  r           | "r"
  s           | "s"
  w           | "w"
  x           | "x"
  one         | "1"
  two         | "2"
  three       | "3"
  four        | "4"
}
