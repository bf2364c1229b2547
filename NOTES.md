# Notes

## Rules that must always hold
1. The first bid wins the crate, at the price that's on the screen at that moment.
2. Nobody overspends: a rival stays within the morning's budget, and I stay within my purse.
   Only a bid of mine takes money from it.
3. Rivals can't peek. They know their own needs and what the whole room has seen, and never my
   purse or my orders. My offers, choices and hearts never change what a rival does, except through
   my bids.
4. The recap tells the truth: the reasons that it gives are the ones that set each rival's price.
5. Rivals change tactics after every lot. They jump earlier when they're running short, and wait
   me out when I seem broke.
6. Every kilo that I win is sold, kept on ice or spoiled, and I'm paid for all that's sold, less the
   forfeits that I owe.
7. Without an Enter from me, the hall never leaves the lot that it's on, so no wait and no number of
   Spaces buys any other crate.
8. Going back to the recap, however often, changes nobody's money, fish, orders or hearts, and
   nothing in the rest of the week.
9. I owe only the orders that I took, on just the terms shown, and never more than three at once.
10. Hearts change only when an order that I took is filled or missed, and once for each order.
11. Each order that I take and miss lowers my profit by exactly the bonus that it showed, once,
    whatever I sell. There's no other forfeit.
12. The shop's page accounts for every pound that my purse gained or lost that day.
13. No single keystroke but Ctrl-C loses a week.
14. Nothing on any screen is cut off at 80 by 24 or larger, however I play.

## Other rules that a player would notice
- A crate is on show for 3 seconds, and can't be bought until the clock starts. The clock then takes
  10 seconds to fall from 180% of market value to 25%, where an unsold crate is withdrawn.
- Every finished lot, won or withdrawn, stays on the screen until Enter, and so does the morning's
  last. Space does nothing there.
- "On the screen" means last sent to the terminal. The game never asks the terminal to confirm a
  price, and the clock doesn't wait for a slow one.
- A rival bids at the end of a price's time on the screen, so the player wins a tie. Between rivals,
  the higher limit wins, and then the seat further left.
- A bid above the purse is refused. The clock runs on, and the room doesn't notice.
- Space goes by what's on the screen, so it overrides an S or a P that hasn't been drawn yet.
- While paused, the clock says "Paused at £50" in place of "SPACE buys at £50". Its other words, such as
  "Opening at" and "over your purse", are still true then, and stay.
- The game waits while the terminal is too small to show the hall. Q works there as it does at any size,
  and P or Esc carries on from its warning. The other keys do nothing.
- Only carrying on forgets a first Q. Other keys, waiting and resizing don't.
- Every morning, each of the player's four restaurants that has a heart and no open order makes one
  offer, even if three orders are open and it can't be taken. No two offers, nor an offer and an open
  order, share a species.
- Offers and rivals' orders are due that day or the next, and at least one of that morning's crates
  suits each.
- An offer's bonus is 5% of kilos times rate for each heart, rounded down once. It's fixed when the
  offer is made.
- A mark that would make a fourth order is refused, and the reason stays until the next digit. The
  digit of a restaurant that has no offer marks nothing.
- On the page of offers, Enter does nothing while none is marked, unless none can be taken. X always
  goes in with none. The digits and X do nothing on other screens or while paused.
- Keys that are typed ahead count on that page too, so a digit and an Enter pressed blind take an offer.
- An offer's "on ice" is all the kilos that suit it, even if that's more than it asks for.
- "Can't be filled" is only for offers, so an open order never says it. It ignores prices and the purse.
- A restaurant starts each week with 3 hearts. At the day's trade, a filled order gains one, up to 5,
  and one that's short on its due day loses two, down to 0. At 0 it makes no more offers that week.
- An order of mine that's short on its due day, by however little, forfeits its whole bonus. The day's
  forfeits are kept back from the restaurants' and the counter's takings together, on Sunday too.
  What those can't cover stays owed, without interest, and is kept back from later days' takings.
- The "Forfeits" line shows what was really kept back that day, old and new together, so there's none
  on a day with no takings. "Still owed" is under the standings on the shop's page, apart from its sums.
- "Worth to you" and "They guess" leave forfeits out, whether they're paid or owed.
- The hall's "on ice" for the species on the clock counts every freshness. Its "last sale" is to any
  buyer, and is the lot on the clock once that's sold. A withdrawn crate isn't a sale.
- "Last chance" shows from when the crate goes on show until it's sold or withdrawn, even if the crate
  is too small to fill the order, or too dear.
- The briefing and the shop's page add together fish of one species and freshness. The ice has a row for
  each species, freshest first.
- Restaurants get the oldest fish that they accept, and the counter sells the freshest.
- Rivals have no offers, hearts or forfeits. Each is handed up to two new orders a morning, has at most
  three, and loses only what's unpaid if it misses one.
- Otherwise rivals' shops trade by the same rules as the player's. Each morning's budget is drawn from
  the rival's purse, and a rival never bids more than a crate is worth to it.
- A near miss is losing a crate with a limit within a fifth of its price. A rival who sat out has none.
- A rival who's running short doesn't wait out a broke player.
- Budgets and orders are hidden while the auction runs. The recap may reveal whatever explains that
  morning's bids.
- The recap's main reason is a lack of money if that held the rival back, and otherwise the largest
  step apart from the usual margin. It's never a rise that the crate's worth took back in full.
  But for a rival who sat out, or would take the opening price, it's the step that last put its limit
  beyond that end of the clock, or the crate's worth if the limit was there all along.
- R goes back to the list of sales with lot 1 selected, and Enter there returns to the shop's page.
  R does nothing on other screens or while paused.
- The room's guess starts at £140, falls by what the player pays and rises overnight by the market
  value of what they won. If they pay more than the guess, it supposes that they have as much again.
  The player seems broke when the guess is under three quarters of a crate's going price.
- Faces hint at tactics and near misses, and have no look for being out of money. Tobias's shows
  nothing until he wins. Guessing at a budget from them is part of the game.
- "Finish ahead" is both profit and rank: the last screen gives your profit, and ranks all five buyers
  by theirs.
- Fish that's left after Sunday is worthless. The player wins a tie in the standings.
- N on the last screen starts the week with the next seed. After 4294967295 comes 0.
