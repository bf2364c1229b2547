// The restaurants on the quay. Any of them may order from a rival, and the first four are also the
// player's regulars.

pub table Restaurant | title: Str {
  grand_hotel        | "Grand Hotel"
  salt_and_rye       | "Salt & Rye"
  chez_odile         | "Chez Odile"
  net_loft           | "The Net Loft"
  anchor             | "The Anchor"
  nonna_pia          | "Nonna Pia"
  kelp_kitchen       | "Kelp Kitchen"
  harbor_grill       | "Harbor Grill"
}

pub const regular_count = 4

pub type Regular = Restaurant where Int(it) < regular_count

pub const regulars: List<Regular> = Restaurant.all.filter_map(who => Regular.of(who))

// The regular's number on the page of offers, and the key that marks its offer.
pub fn digit_of(who: Regular) -> Char { Char(u8(Int('1') + Int(who))) }
