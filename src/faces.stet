// What can be read from a rival's face. It hints at the rival's tactic and its near misses.
// There's no face for being out of money.
import ./lot { Lot }
import ./persona { Persona }

pub table Mood | face: Str | tell: Str {
  watchful     | "(o_o)"   | "watches the clock"
  eager        | "(O_O)"   | "leans right in"
  cross        | "(>_<)"   | "is still fuming"
  sly          | "(¬_¬)"   | "eyes your purse"
  patient      | "(-_-)"   | "is in no hurry"
  idle         | "(u_u)"   | "sips some tea"
  unreadable   | "(._.)"   | "gives nothing away"
  pleased      | "(^_^)"   | "got it"
  pipped       | "(x_x)"   | "just missed it"
  unmoved      | "(-.-)"   | "shrugs"
}

pub fn mood(who: Persona, lot: Lot, seat: Size) -> Mood {
  if lot.outcome == :won_by_rival(seat) { return :pleased }
  if who == :tobias { return :unreadable }
  if not lot.is_open() {
    return if lot.was_near_miss(seat) { :pipped } else { :unmoved }
  }

  plan = lot.plans[seat]
  if plan.facts.worth == 0 { return :idle }
  if plan.has(:running_short) { return :eager }
  if plan.has(:player_seems_broke) { return :sly }
  if plan.has(:beaten) { return :cross }
  if plan.has(:plenty_to_come) { :patient } else { :watchful }
}

pub data Character { hat: Str, coat: Str, trade: Str, gloat: Str, gossip: Str }

pub table character(who: Persona) -> Character {
  :morag  => Character { hat: `_/"\_`, coat: `/|#|\`, trade: "hotelier", gloat: "“Mine, pet.”", gossip: "has deep pockets and a short temper." }
  :tobias => Character { hat: `,---.`, coat: `\WWW/`, trade: "miser", gloat: "“Daylight robbery”", gossip: "waits for bargains, and has a face like a stone." }
  :ines   => Character { hat: `(~~~)`, coat: `/|:|\`, trade: "chef", gloat: "“Perfeito!”", gossip: "keeps cool until one of her orders is at risk." }
  :finn   => Character { hat: `.-*-.`, coat: `/~~~\`, trade: "van man", gloat: "“Too slow, mate!”", gossip: "copies the room, and can smell a thin purse." }
}

// The line under the portrait.
pub fn caption(who: Persona, feeling: Mood) -> Str {
  if feeling == :pleased { character(who).gloat } else { feeling.tell }
}
