# Dawn Fish Auction

A terminal game. You have a thin purse, four restaurants to please and seven mornings at Gannet Quay,
where each crate's price falls until someone bids. Four rivals hide their budgets and orders, and
think again after every lot. Each morning ends with their real reasons, pound by pound. A week takes
about a quarter of an hour.

    stet build
    tmp/main             # a new week
    tmp/main --seed 3    # the same catches every time

It needs a terminal of at least 80 by 24, and fills a larger one. A finished lot stays on the screen
until you press Enter. The clock doesn't wait for a terminal that lags or freezes, so there Space can
pay less than the price shown, or come too late, and an Enter that's pressed blind still moves on.

| Key | What it does |
|-|-|
| Space | Buys the crate at the price on the screen |
| Enter | Moves on, takes the marked offers, or starts the clock early |
| 1 to 4 | On the page of offers, marks or unmarks that restaurant's offer |
| X | On the page of offers, goes into the hall and takes none |
| S | Sits this lot out |
| Arrows, W | In the recap, choose a lot and see every rival's sums |
| R | On your shop's page, goes back to that morning's recap |
| P or Esc | Pauses |
| Q | Pauses and warns, since a week isn't saved. A second Q in the same pause quits. On the welcome screen and the last screen, one is enough |

Before the hall, each restaurant that has a heart and no open order makes you an offer. You can owe
three orders at most. An offer that you leave costs nothing, and one that you take can't be given
back. Enter does nothing there until you mark one, unless there's none that you can take. An offer
says "Can't be filled" if it's due today and asks for more than all that suits it, on your ice and in
today's catch together. You may still take it.

Each restaurant starts the week with 3 hearts. An order that you fill gains one, up to 5. One that's
still short on its due day loses two, even if part was delivered. An offer's bonus is 5% of kilos
times rate for each heart, and at 0 the restaurant leaves you for the week. Hearts aren't money, and
don't count in "Worth to you" or the standings. Rivals are handed their orders, and have no hearts.

An order that's still short on its due day also costs you a forfeit equal to its bonus, however little
it's short by, and on Sunday too. The kilos that you did deliver are still paid for. Forfeits are kept
back from that day's takings, the restaurants' and the counter's together, and your shop's page adds
them up on one line. What the takings can't cover stays owed, without interest, and is kept back from
the following days' takings. It never comes out of your purse or limits a bid, and the shop's page and
the last screen show it as "Still owed". Paid or owed, a forfeit counts at once in your profit, the
standings and the last screen's verdict, but not in "Worth to you" or "They guess". Rivals pay none.

For the species on the clock, the hall shows your kilos on ice, today's counter limit and this
morning's last sale. "Last chance" names a restaurant whose order is due today and still short, when
no later lot suits it.

Restaurants are served first. They pay by the kilo, with a bonus for a full order. Your counter then
sells a few kilos of each species at market value. The rest loses a dot of freshness overnight, and
spoils when it has none. "Worth to you" is what a crate would earn by those rules, if you bought
nothing more and took no new orders.

The rivals can't see your purse, but they count what you spend, and "They guess" shows what they
make of it. If it's low they wait you out, even if they're wrong.

## What's proved
These rules are proved of the game behind the screen. What's only tested is named beside a rule, or in
the list at the end.

- **The first bid wins.** While the clock runs, a bid that you can pay for buys the crate at the price
  that the game had ready to show, even if the next drop falls due at that instant. Any other bid buys
  nothing. The clock never passes a rival's limit, which is the price that it meant to bid at, and
  stops for good at a sale. A rival who wins had the highest limit, and pays the clock's price. It's
  only tested that the clock falls a pound at a time, and that the price you pay is the last one that
  was sent to the terminal.
- **Only Enter leaves a lot.** No wait and no number of Spaces buys any crate but the one that the
  hall last drew.
- **Nobody overspends.** The lots that a rival wins never cost more than its morning's budget, and
  its purse always covers what's left of that. You never pay more than your purse.
- **Only a bid lowers your purse,** and only Space bids. Nothing else in a week touches your purse or
  your fish but the day's trade, which never leaves you with less money, even after forfeits.
- **You owe only what you took.** A week starts with no orders, and you never have more than three.
  Apart from the day's trade, they change only when Enter adds the marked offers, on those offers'
  terms. No offer starts marked, only its own digit marks it, and its terms don't change on the page.
  Enter can't leave the page with nothing marked while you could take an offer.
- **Hearts are earned.** They start at 3, and change only at the day's trade, by the rule above, for
  an order that you had. Each order counts once. When offers are drawn, just the restaurants with a
  heart and no open order make one, each for a different species and with the bonus for its hearts.
  It's only tested that each morning's offers come from that draw, made with the real hearts.
- **A missed order costs just its bonus, once,** whatever you sell. It's missed if it's due that day and
  your fish can't fill it. The day's trade raises your profit by the takings, less those orders'
  bonuses. They're added to what you owe, which is kept back from the takings as far as those go, and
  the rest of the takings goes into your purse. A week starts with nothing owed, and nothing but that
  trade changes what you owe. An order's bonus never changes, and rivals pay no forfeits.
- **No peeking.** Play two games that differ only in your purse, fish, orders, offers and hearts, with
  the same keys at the same moments. The rivals do just the same in both, all week, even if you choose
  different offers. The games part only if you win a crate in one that you can't pay for in the other.
  The room never notices a refused bid, or what your purse held when the week began.
- **Rivals change tactics.** They plan afresh for every lot. Every sale feeds the going price, and
  what you pay feeds their guess at your purse. Being short for an order raises a rival's limit by at
  least a tenth of the crate's worth to it, as far as that worth and its budget allow. Your seeming
  broke takes at least a tenth off the limit, unless the rival is short or money was already holding it
  back. Tenths are rounded down.
- **The reasons are true.** The plans that are kept for the recap are the very ones that the rivals bid
  by. A plan's steps lead from the crate's worth to the limit, and each reason is given only when its
  rule applies. The facts behind them are real: the rival's orders, fish, budget and near misses, the
  lots to come, the going price and the guess at your purse. The main reason is money if that held the
  rival back, and otherwise the largest step apart from its usual margin. For a rival who sat out, or
  would take the opening price, it's whatever tipped that choice. It's only tested that each tactic's
  pounds go under its own name, and that a crate's "worth" is what it would really earn.
- **Going back to the recap changes nothing.** From when the recap is first shown until you go to bed,
  no key changes anyone's money, fish, orders or hearts, or anything in the rest of the week.
- **Quitting needs a warning.** During a week, the view only quits once Q has asked to in the same pause.
  Nothing else counts as that first Q, and carrying on forgets it. It's only tested that the warning is
  shown, that it takes another Q to quit, and that no one keystroke counts as both.
- **No fish goes missing, and all that's sold counts in the takings.** After a day's trade, every kilo
  is delivered, sold, spoiled or on ice. Only fish on its last day spoils, and the rest ages by one
  day. A restaurant gets all that it wants or all that suits it, never gets the wrong or too old fish,
  and pays the agreed price, with the bonus only for a full order. The counter sells all that it has
  customers for, at market value. It's only tested that restaurants get the oldest fish that suits
  them, and the counter the freshest.

Also only tested:
- **All that the screens show.** That includes an offer's terms and its warning, the recap's words, that
  the shop's page accounts for every pound, that the standings and the last screen count forfeits, that
  the rivals' row shows no budgets, and that nothing is cut off.
- **That each key does its job,** such as that Enter moves on, a digit marks, X goes in and R goes back.
- **The market:** what the harbor lands, the terms of offers and orders apart from an offer's bonus, the
  size of the rivals' budgets, that their shops carry over to the next day, and the game's pace and
  balance.
- **That the game never crashes.** Overflow and indexes are checked as it runs, and the proofs assume
  that play never trips those checks.
