# Notes

## Rules that must always hold
1. The first bid wins the crate, at the price that's on the screen at that moment. "On the screen"
   means last sent to the terminal, which is never asked to confirm a price.
2. Nobody overspends: a rival stays within the morning's budget, and I stay within my purse.
   Only a bid of mine takes money from it.
3. Rivals can't peek. They know their own needs and what the whole room has seen. My purse, orders,
   offers, choices and hearts never change what a rival does, except through my bids.
4. The recap tells the truth: the reasons that it gives are the ones that set each rival's price.
5. Rivals change tactics after every lot. They jump earlier when they're running short, and wait
   me out when I seem broke.
6. Every kilo that I win is sold, kept on ice or spoiled, and I'm paid for all that's sold, less the
   forfeits that I owe. The shop's page accounts for every pound that my purse gained or lost that day.
7. Without an Enter from me, the hall never leaves the lot that it's on, so no wait and no number of
   Spaces buys any other crate.
8. Going back to the recap, however often, changes nobody's money, fish, orders or hearts, and
   nothing in the rest of the week.
9. I owe only the orders that I took, on just the terms shown, and never more than three at once.
10. Hearts change only when an order that I took is filled or missed, and once for each order.
11. Each order that I take and miss lowers my profit by exactly the bonus that it showed, once,
    whatever I sell. There's no other forfeit.
12. No single keystroke but Ctrl-C loses a week.
13. Nothing on any screen is cut off at 80 by 24 or larger, however I play.

## Other rules that a player would notice
These are the ones that neither SPEC.md nor README.md gives.

### The hall
- A crate is on show for 3 seconds, and can't be bought until the clock starts. The clock then takes
  10 seconds to fall from 180% of market value to 25%, where an unsold crate is withdrawn.
- A rival bids at the end of a price's time on the screen, so the player wins a tie. Between rivals
  with the same limit, the seat further left wins.
- The clock runs on after a bid that's refused.
- Space goes by what's on the screen, so it overrides an S or a P that hasn't been drawn yet.
- "On ice" for the species on the clock counts every freshness. "Last sale" is to any buyer, and is the
  lot on the clock once that's sold. A withdrawn crate isn't a sale.
- "Last chance" shows from when the crate goes on show until it's sold or withdrawn, even if the crate
  is too small to fill the order, or too dear.

### Offers and orders
- A restaurant makes its offer even if three orders are open and it can't be taken. No offer shares a
  species with an open order.
- Offers and rivals' orders are due that day or the next, and at least one of that morning's crates
  suits each.
- An offer's bonus is rounded down once, after the hearts are counted.
- A mark that would make a fourth order is refused, and the reason stays until the next digit. The
  digit of a restaurant that has no offer marks nothing.
- An offer's "on ice" is all the kilos that suit it, even if that's more than it asks for.
- "Can't be filled" is only for offers, so an open order never says it. It ignores prices and the purse.

### The rivals
- Each rival is handed up to two new orders a morning, and has at most three. Its shop serves
  restaurants and its counter by the same rules as the player's.
- Each morning's budget is drawn from the rival's purse, and a rival never bids more than a crate is
  worth to it.
- A near miss is losing a crate with a limit within a fifth of its price. A rival who sat out has none.
- The room's guess starts at £140, falls by what the player pays and rises overnight by the market
  value of what they won. If they pay more than the guess, it supposes that they have as much again.
- The player seems broke when the guess is under three quarters of a crate's going price. A rival who's
  running short doesn't wait them out.
- Faces hint at tactics and near misses, and have no look for being out of money. Tobias's shows
  nothing until he wins. Guessing at a budget from them is part of the game.

### The recap and the other pages
- The recap may reveal whatever explains that morning's bids, including budgets and orders.
- Its main reason is never a rise that the crate's worth took back in full. For a rival who sat out, or
  would take the opening price, it's the step that last put its limit beyond that end of the clock, or
  the crate's worth if the limit was there all along.
- R goes back to the list of sales with lot 1 selected, and Enter there returns to the shop's page.
- The "Forfeits" line shows what was really kept back that day, old and new together, so there's none
  on a day with no takings. "Still owed" is under the standings on the shop's page, apart from its sums.
- The briefing and the shop's page add together fish of one species and freshness. The ice has a row for
  each species, freshest first.
- The last screen gives the player's profit, and ranks all five buyers by theirs. The player wins a tie,
  and fish that's left after Sunday is worthless.
- N on the last screen starts the week with the next seed. After 4294967295 comes 0.

### Keys and pauses
- Space, the digits, X and R do nothing away from their own screens, or while paused.
- Keys that are typed ahead count on the page of offers, so a digit and an Enter pressed blind take one.
- While paused, the clock says "Paused at £50" in place of "SPACE buys at £50".
- The game waits while the terminal is too small to show the hall. Q works there as it does at any size,
  and P or Esc carries on from its warning. The other keys do nothing.
- Only carrying on forgets a first Q. Other keys, waiting and resizing don't.
