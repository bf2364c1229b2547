// The week of mornings. Crates, orders and queues at the counter all grow toward the weekend.
import ./fish { percent_of }

pub table Day | title: Str  | trade_percent: Size {
  monday      | "Monday"    | 100
  tuesday     | "Tuesday"   | 110
  wednesday   | "Wednesday" | 125
  thursday    | "Thursday"  | 140
  friday      | "Friday"    | 170
  saturday    | "Saturday"  | 200
  sunday      | "Sunday"    | 200
}

// Returns none when the week is over.
pub fn Day.next(self) -> Day? { Day.all.get(Int(self) + 1) }

// Scales one of Monday's amounts to this day's trade.
pub fn Day.scale(self, amount: Size) -> Size { percent_of(amount, @trade_percent) }

expect Day.monday.next() == :tuesday
expect Day.sunday.next() is none
expect Day.friday.scale(10) == 17
