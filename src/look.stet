// The colors and scraps of wording that the screens share.
import extra/term_ui as ui
import extra/tui { Color, Run, Style }
import ./calendar { Day }
import ./dealings { Hearts, max_hearts }
import ./fish { Crate, Freshness }
import ./persona { Persona }
import ./room { Buyer }

pub const plain = Style {}
pub const strong = Style { bold: true }
pub const quiet = Style { dim: true }
pub const good = Style { color: :green, bold: true }
pub const bad = Style { color: :red, bold: true }
pub const notice = Style { color: :yellow, bold: true }
pub const frame = Style { color: :numbered(66) }

pub table color_of(who: Persona) -> Color {
  :morag  => :numbered(209)
  :tobias => :numbered(144)
  :ines   => :numbered(176)
  :finn   => :numbered(74)
}

pub fn run(take text: Text, style: Style = Style {}) -> Run { Run { text, style } }

// One row of text in several styles.
pub fn line(take runs: List<Run>, align: ui.Align = :left) {
  ui.styled_text(runs, wraps: false, align: align)
}

pub fn buyer_name(buyer: Buyer?) -> Run {
  match buyer {
    some(:player) => run("You", good)
    some(:rival(who)) => run(who.title, Style { color: color_of(who), bold: true })
    none => run("Nobody", quiet)
  }
}

pub fn signed_pounds(amount: Int) -> Text {
  if amount < 0 { "-£{amount.abs()}" } else { "+£{amount}" }
}

pub fn gain_style(amount: Int) -> Style {
  if amount < 0 { bad } else { good }
}

// A dot for each day that the fish can still be sold on.
pub fn pips(freshness: Freshness) -> Run {
  color: Color = match freshness {
    :prime => :cyan
    :bright => :green
    :fair => :yellow
    :tired => :red
  }

  run("●".repeat(freshness.days) + "○".repeat(Freshness.prime.days - freshness.days), Style {
    color,
  })
}

pub fn deadline(due: Day, today: Day) -> Run {
  if due == today { run("today") } else { run("by {due.title[..3]}", quiet) }
}

pub fn hearts(count: Hearts) -> Run {
  run("♥".repeat(count) + "♡".repeat(max_hearts - count), Style { color: :red })
}

// The species and weight, padded so that crates line up in a list.
pub fn crate_columns(crate: Crate) -> Text {
  "{crate.species.title.pad_end(8)} {"{crate.kg}".pad_start(2)}kg "
}
