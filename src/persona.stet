// The four rivals, in the order that they sit. Their habits are percentages:
// - `margin` is how much of a crate's worth they like to keep as profit.
// - `learning` is how far they move from there toward the price that the room has been paying.
// - `panic` is how much of the worth they add when they're running short for an order.
// - `patience` is how much they take off when there's plenty more to come.
// - `temper` is how much of the worth they add for each near miss since their last win.
// - `cunning` is how much they take off when the player seems broke.
// `budget` is a typical Monday's. The real one is drawn afresh each morning, and is hidden.
import ./fish { Pounds }

pub table Persona | title: Str | budget: Pounds | margin: Size | learning: Size | panic: Size
    | patience: Size | temper: Size | cunning: Size {
  morag  | "Morag"  | 170 | 28 | 20 | 14 | 6  | 7 | 10
  tobias | "Tobias" | 130 | 46 | 15 | 12 | 20 | 2 | 20
  ines   | "Inês"   | 150 | 34 | 30 | 22 | 10 | 3 | 12
  finn   | "Finn"   | 110 | 36 | 70 | 10 | 12 | 5 | 26
}
