// What everyone in the hall has seen, and what they make of it. It learns from public sales alone.
import ./fish { Crate, Pounds, Species, percent_of }
import ./persona { Persona }

// What people say that a new shop starts with.
const rumored_purse = 140

// The share of market value that fish is expected to fetch before any has been sold.
const opening_percent = 75

pub type Buyer = player | rival(Persona)

// With no buyer, the crate was withdrawn at `price`.
pub data Sale { crate: Crate, price: Pounds, buyer: Buyer? }

pub type Room {
  // For each species, the share of market value that it has been fetching.
  going_percent: Map<Species, Size> = Map(),
  // What the room thinks is in the player's purse.
  pub readonly purse_guess: Pounds = rumored_purse,
  // The market value of what the player has won today.
  player_haul: Pounds = 0,
}

pub fn Room.new() -> Room { Room {} }

// What the room expects this crate to fetch.
pub fn Room.going_price(self, crate: Crate) -> Pounds {
  claim result == @exact_going_price(crate)

  percent_of(crate.market_value(), @percent_for(crate.species))
}

pub spec fn Room.exact_going_price(self, crate: Crate) -> Int {
  crate.exact_value() * (@going_percent.get(crate.species) else opening_percent) / 100
}

fn Room.percent_for(self, species: Species) -> Size {
  @going_percent.get(species) else opening_percent
}

// The player seems broke when the room thinks that they're well short of a crate's going price.
pub fn seems_broke(purse_guess: Pounds, going_price: Pounds) -> Bool {
  purse_guess * 4 < going_price * 3
}

// The room is as it was before, except for what it makes of this one sale.
pub spec fn Room.has_seen(
  self,
  before: Room,
  crate: Crate,
  price: Pounds,
  is_players: Bool,
) -> Bool {
  guess = before.purse_guess
  crate.exact_value() > 0
    and @purse_guess
      == (if not is_players { guess } else if price > guess { price } else { guess - price })
    and @player_haul == before.player_haul + (if is_players { crate.exact_value() } else { 0 })
    and every species: Species {
      earlier = before.percent_for(species)
      latest = if species == crate.species { 100 * price / crate.exact_value() } else { earlier }
      @percent_for(species) == (earlier + latest) / 2
    }
}

pub fn Room.observe(edit self, sale: Sale) {
  require sale.crate.market_value() > 0
  claim @has_seen(old self, sale.crate, sale.price, sale.buyer == :player)

  // The latest sale counts for as much as all the earlier ones together.
  percent = sale.price * 100 / sale.crate.market_value()
  @going_percent[sale.crate.species] = (@percent_for(sale.crate.species) + percent) / 2

  if sale.buyer == :player {
    @player_haul += sale.crate.market_value()

    // Someone who pays more than they were thought to have is assumed to have as much again.
    @purse_guess = if sale.price <= @purse_guess { @purse_guess - sale.price } else { sale.price }
  }
}

// The guess has risen by the value of the player's fish, and the prices are remembered.
pub spec fn Room.has_slept_since(self, before: Room) -> Bool {
  @purse_guess == before.purse_guess + before.player_haul
    and @player_haul == 0
    and identical(@going_percent, before.going_percent)
}

// Nobody sees the player's takings, so the room supposes that the fish sold at market value.
pub fn Room.sleep(edit self) {
  claim @has_slept_since(old self)

  @purse_guess += @player_haul
  @player_haul = 0
}

const cod = Crate { species: :cod, kg: 20, freshness: :prime }

test "every sale moves the going price of its species, and of no other" {
  var room = Room.new()
  crab = Crate { species: :crab, kg: 10, freshness: :prime }
  expect room.going_price(cod) == 105
  room.observe(Sale { crate: cod, price: 147, buyer: :rival(:finn) })
  expect room.going_price(cod) == 126 and room.going_price(crab) == 75
  room.observe(Sale { crate: cod, price: 42, buyer: none })
  expect room.going_price(cod) == 84 and room.purse_guess == rumored_purse
}

test "the room counts what the player spends, and guesses at the day's takings" {
  var room = Room.new()
  room.observe(Sale { crate: cod, price: 110, buyer: :player })
  expect room.purse_guess == 30 and seems_broke(room.purse_guess, room.going_price(cod))
  room.sleep()
  room.sleep()
  expect room.purse_guess == 170 and not seems_broke(room.purse_guess, room.going_price(cod))
}

test "a player who seemed broke and then pays is no longer taken for broke" {
  var room = Room.new()
  room.observe(Sale { crate: cod, price: 110, buyer: :player })
  room.observe(Sale { crate: cod, price: 90, buyer: :player })
  expect room.purse_guess == 90 and not seems_broke(room.purse_guess, room.going_price(cod))
}
