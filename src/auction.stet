// One morning's sale. The player's shop is deliberately not in here: all that an auction ever hears
// from the player is a winning bid, so its rivals have nothing to peek at.
import ./calendar { Day }
import ./fish { Crate, Species }
import ./lot { Lot }
import ./rival { Rival }
import ./room { Buyer, Room, Sale }
import ./shop { after_trading }

pub type Auction {
  pub readonly day: Day,
  pub readonly rivals: List<Rival>,
  pub readonly room: Room,
  pub readonly earlier: List<Lot> = [],
  pub readonly lot: Lot,
  pub readonly to_come: List<Crate>,
}
  claim @lot.plans.size == @rivals.size
  // What counts against a rival's budget is the price of every lot that it has won this morning.
  claim every seat in 0..@rivals.size {
    @rivals[seat].spent == @earlier.sum(lot => lot.cost_to(seat)) + @lot.cost_to(seat)
  }
  // Any bid that a rival might make is one that it can pay.
  claim if @lot.outcome is none {
    every seat in 0..@rivals.size {
      @lot.plans[seat].limit <= @rivals[seat].budget - @rivals[seat].spent
    }
  }
  // Every rival has thought again for this lot, knowing how the ones before it went.
  claim if @lot.outcome is none {
    every seat in 0..@rivals.size {
      @lot.plans[seat] == @rivals[seat].plan(@lot.crate, @to_come, @room, @day)
    }
  }

pub fn Auction.new(
  day: Day,
  crates: [Crate],
  take rivals: List<Rival>,
  take room: Room,
) -> Auction {
  require crates.size > 0
  proved require every rival in rivals { rival.spent == 0 }

  lot = put_up(crates[0], crates[1..], rivals, room, day)
  Auction { day, rivals, room, lot, to_come: copy crates[1..] }
}

fn put_up(crate: Crate, later: [Crate], rivals: [Rival], room: Room, day: Day) -> Lot {
  claim result.crate == crate and result.outcome is none and result.price == result.opening
  claim result.plans.size == rivals.size
  claim every seat in 0..rivals.size {
    result.plans[seat] == rivals[seat].plan(crate, later, room, day)
  }

  claim every seat in 0..rivals.size {
    result.plans[seat].limit <= rivals[seat].budget - rivals[seat].spent
  }

  Lot.new(crate, rivals.map(rival => rival.plan(crate, later, room, day)))
}

pub fn Auction.next_lot(edit self) {
  require not @lot.is_open(), not @to_come.is_empty()
  claim @earlier == old @earlier + [old @lot]
  claim [@lot.crate] + @to_come == old @to_come
  claim @lot.outcome is none and @lot.price == @lot.opening
  claim @rivals == old @rivals and identical(@room, old @room)

  crate = @to_come.remove(0)
  @earlier.push(replace(edit @lot, put_up(crate, @to_come, @rivals, @room, @day)))
}

pub fn Auction.is_over(self) -> Bool { not @lot.is_open() and @to_come.is_empty() }

// The lots so far, including the one on the clock.
pub fn Auction.lots(self) -> List<Lot> { @earlier + [@lot] }

// The crate on the clock, and then those to come. Before the first sale, that's the whole catch.
pub fn Auction.crates_left(self) -> List<Crate> { [@lot.crate] + @to_come }

// The latest lot of this species that anyone has bought this morning.
pub fn Auction.last_sale(self, species: Species) -> Lot? {
  @lots().last_where(lot => lot.crate.species == species and @buyer(lot) is not none)
}

pub fn Auction.buyer(self, lot: Lot) -> Buyer? {
  claim if lot.outcome is some(:won_by_rival(seat)) { result == :rival(@rivals[seat].who) }

  match try lot.outcome {
    :won_by_player => :player
    :won_by_rival(seat) => :rival(@rivals[seat].who)
    :withdrawn => none
  }
}

// The plans that the rivals bid by are the ones that are kept for the recap.
spec fn Auction.keeps_record_of(self, before: Auction) -> Bool {
  @lot.crate == before.lot.crate
    and @lot.plans == before.lot.plans
    and @earlier == before.earlier
    and @to_come == before.to_come
}

// The room has seen how the lot ended, and each rival's near misses are up to date.
spec fn Auction.has_learned_since(self, before: Auction) -> Bool {
  @room.has_seen(before.room, @lot.crate, @lot.price, @lot.outcome == :won_by_player)
    and @rivals.size == before.rivals.size
    and every seat, rival in before.rivals {
      missed = if @lot.was_narrowly_lost_by(seat) { 1 } else { 0 }
      @rivals[seat].near_misses
        == if @lot.outcome == :won_by_rival(seat) { 0 } else { rival.near_misses + missed }
    }
}

// The same rivals are in the same seats, with the same budgets.
spec fn Auction.keeps_budgets_of(self, before: Auction) -> Bool {
  @rivals.size == before.rivals.size and every seat, rival in before.rivals {
    @rivals[seat].who == rival.who and @rivals[seat].budget == rival.budget
  }
}

pub fn Auction.tick(edit self) {
  claim @keeps_record_of(old self) and @keeps_budgets_of(old self)
  claim if (old @lot).is_open() and not @lot.is_open() {
    @has_learned_since(old self)
  } else {
    @rivals == old @rivals and identical(@room, old @room)
  }

  // The rival who wins gets the crate for the price that was on the clock, and nobody else pays.
  claim @rivals.size == (old @rivals).size
  claim every seat in 0..@rivals.size {
    has_won = (old @lot).outcome is none and @lot.outcome == :won_by_rival(seat)
    paid = if has_won { (old @lot).price } else { 0 }
    @rivals[seat].spent == (old @rivals)[seat].spent + paid
      and @rivals[seat].shop.purse == (old @rivals)[seat].shop.purse - paid
      and @rivals[seat].shop.stock
        == (old @rivals)[seat].shop.stock + if has_won { [@lot.crate] } else { [] }
  }

  if not @lot.is_open() { return }
  @lot.tick()
  if @lot.outcome is some(:won_by_rival(seat)) { @rivals[seat].win(@lot.crate, @lot.price) }
  if not @lot.is_open() { @learn_from_sale() }
}

// Lets the price fall until a rival bids or the crate is withdrawn.
pub fn Auction.run_clock(edit self) {
  while @lot.is_open() { @tick() }
}

pub fn Auction.take_player_bid(edit self) {
  proved require @lot.outcome is none
  claim @keeps_record_of(old self) and @keeps_budgets_of(old self) and @has_learned_since(old self)
  claim @lot.outcome == :won_by_player and @lot.price == (old @lot).price
  claim every seat, rival in old @rivals { @rivals[seat].shop == rival.shop }

  @lot.take_player_bid()
  @learn_from_sale()
}

fn Auction.learn_from_sale(edit self) {
  proved require @lot.outcome is not none
  claim @lot == old @lot and @rivals.size == (old @rivals).size
  claim @room.has_seen(old @room, @lot.crate, @lot.price, @lot.outcome == :won_by_player)
  claim every seat, rival in old @rivals {
    missed = if @lot.was_narrowly_lost_by(seat) { 1 } else { 0 }
    @rivals[seat].near_misses == rival.near_misses + missed
      and @rivals[seat].spent == rival.spent
      and @rivals[seat].shop == rival.shop
  }

  @room.observe(Sale { crate: @lot.crate, price: @lot.price, buyer: @buyer(@lot) })
  for seat in 0..@rivals.size {
    if @lot.was_near_miss(seat) { @rivals[seat].note_near_miss() }
  }
}

// The rivals go off to sell what they won.
pub fn Auction.close(edit self) {
  require @is_over()
  claim @keeps_record_of(old self) and @lot == old @lot
  claim @room.has_slept_since(old @room) and @keeps_budgets_of(old self)
  claim every seat, rival in old @rivals { @rivals[seat].shop == after_trading(rival.shop, @day).0 }

  for edit rival in @rivals { rival.trade(@day) }
  @room.sleep()
}
