// The frame around every screen, and what each key does.
import extra/term_ui as ui
import extra/tui { Style }
import ./app { App }
import ./game { Game }
import ./hall
import ./look { run }
import ./offers
import ./pages
import ./quay
import ./recap
import ./restaurants { digit_of, regulars }
import ./week { Week }

const min_columns = 80
const min_rows = 24

// A tall terminal has room for a window on the quay.
const window_rows = 6

const banner = Style { color: :numbered(230), background: :numbered(24), bold: true }

// This runs again after every key or timer, so it changes the state only inside a handler.
pub fn show(edit app: App) {
  // Only Space bids. No other key does, and nor does a timer.
  claim before App.bid(_, _) { last ui.is_pressed(:char(' ')) returned true }
  claim never uses Week.bid except [App.bid]

  // Only Enter moves on.
  claim before App.handle(_, input, _) {
    if input == :proceed { last ui.is_pressed(:enter) returned true }
  }

  // Only its own digit marks an offer.
  claim before App.handle(_, input, _) {
    if input is :mark(who) { last ui.is_pressed(:char(digit_of(who))) returned true }
  }

  // The game only quits when nothing would be lost, or after a warning that Q asked for.
  claim before ui.quit() { last Game.can_quit returned true }
  claim before App.handle(_, input, _) {
    if input == :ask_to_quit { last is_letter('q') returned true }
  }

  claim never uses Game.handle except [App.handle]

  ui.with_size((columns, rows) => {
    // Nothing may be sold while the price is out of sight, so the game waits.
    if columns < min_columns or rows < min_rows {
      if app.game.is_warned() { read_pause_key(edit app) }
      read_quit_key(edit app)
      ask_for_room(app.game)
    } else {
      keep_time(edit app)
      read_keys(edit app)
      draw(app.game, rows)
    }
  })
}

fn keep_time(edit app: App) {
  // A timer with a new name starts afresh, which gives each scene its full time.
  name = "{app.game.scene}"
  if app.game.beat_time() is some(time) and ui.every(name, time) { app.handle(:beat, ui.elapsed()) }
}

// Space does nothing but bid, so that a late one can't skip a screen.
fn read_keys(edit app: App) {
  now = ui.elapsed()
  if ui.is_pressed(:char(' ')) { app.bid(now) }
  if ui.is_pressed(:enter) { app.handle(:proceed, now) }
  for who in regulars {
    if ui.is_pressed(:char(digit_of(who))) { app.handle(:mark(who), now) }
  }

  if is_letter('x') { app.handle(:decline, now) }
  if is_letter('s') { app.handle(:pass, now) }
  if ui.is_pressed(:up) or ui.is_pressed(:left) { app.handle(:previous, now) }
  if ui.is_pressed(:down) or ui.is_pressed(:right) { app.handle(:next, now) }
  if is_letter('w') { app.handle(:ask_why, now) }
  if is_letter('r') { app.handle(:reread, now) }
  if is_letter('n') { app.handle(:play_again, now) }
  read_pause_key(edit app)
  read_quit_key(edit app)
}

fn read_pause_key(edit app: App) {
  if is_letter('p') or ui.is_pressed(:escape) { app.handle(:pause, ui.elapsed()) }
}

fn read_quit_key(edit app: App) {
  if not is_letter('q') { return }
  if app.game.can_quit() { ui.quit() } else { app.handle(:ask_to_quit, ui.elapsed()) }
}

fn is_letter(letter: Char) -> Bool {
  ui.is_pressed(:char(letter)) or ui.is_pressed(:char(letter.upper_ascii()))
}

// The warning comes first, in case there's room for nothing else.
fn ask_for_room(game: Game) {
  if game.is_warned() {
    ui.text("Q {quit_help(game)}. P carries on.", style: look.notice)
  }

  ui.text("The hall needs {min_columns} columns and {min_rows} rows. Enlarge it, or Q quits.")
}

fn draw(game: Game, rows: Size) {
  header(game)
  if rows >= min_rows + window_rows + 2 and game.scene is not :welcome | :week_over {
    light = 10 * game.week.auction.earlier.size
    ui.canvas(height: :fixed(window_rows), (edit frame) => quay.draw(edit frame, light))
  }

  match game.scene {
    :welcome => pages.welcome(game.week)
    :briefing => pages.briefing(game.week)
    :offers => offers.show(game)
    :showing | :bidding | :sold => hall.show(game)
    :recap(lot) => recap.show_lots(game.week.auction, lot)
    :reasons(lot) => recap.show_reasons(game.week.auction, lot)
    :takings => pages.shop_page(game.week)
    :week_over => pages.result(game.week)
  }

  footer(game)
}

fn header(game: Game) {
  week = game.week
  minutes = 5 * week.auction.earlier.size
  ui.row(height: :fixed(1), padding: (1, 0), style: banner, () => {
    ui.label("GANNET QUAY FISH AUCTION", style: banner, width: :fill)
    ui.label("{week.day().title} 5:{minutes.zero_pad(2)} am · {week.weather.title}", style: banner)
  })
}

fn footer(game: Game) {
  var runs = List<tui.Run>()
  if game.is_paused() {
    runs.push(run(" PAUSED ", Style { ..look.notice, reverse: true }))
  }

  for (key, action) in key_help(game) {
    runs.append([run(" {key}", look.notice), run(" {action}  ")])
  }

  look.line(runs)
}

fn key_help(game: Game) -> List<(Str, Str)> {
  if game.is_paused() { return [("P", "carry on"), ("Q", quit_help(game))] }

  keys: List<(Str, Str)> = match game.scene {
    :welcome => [("Enter", "begin")]
    :briefing => [("Enter", "see the offers")]
    :offers if game.is_waiting_for_mark() => [("1-4", "mark or unmark"), ("X", "take none")]
    :offers if game.week.can_take_an_offer() => [
      ("1-4", "mark or unmark"),
      ("Enter", "take the marked offers"),
      ("X", "take none"),
    ]
    :offers => [("Enter", "into the hall")]
    :showing => [("Enter", "start the clock"), ("S", "sit this one out"), ("P", "pause")]
    :bidding => [("Space", "BUY"), ("S", "sit this one out"), ("P", "pause")]
    :sold => [("Enter", "move on"), ("P", "pause")]
    :recap(_) => [
      ("↑↓", "choose a lot"),
      ("W", "why? Every rival's sums"),
      ("Enter", "to your shop"),
    ]
    :reasons(_) => [("↑↓", "another lot"), ("W", "back to the list")]
    :takings => [("Enter", "to bed"), ("R", "back to the recap")]
    :week_over => [("N", "a new week")]
  }

  keys + [("Q", "quit")]
}

fn quit_help(game: Game) -> Str {
  if game.is_warned() { "again to quit, and lose this week" } else { "quit" }
}
