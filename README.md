# Dawn Fish Auction

A terminal game. You have a thin purse, restaurant orders to fill and seven mornings at Gannet Quay,
where each crate's price falls until someone bids. Four rivals hide their budgets and orders, and
think again after every lot. Each morning ends with their real reasons, pound by pound. A week takes
about a quarter of an hour.

    stet build
    tmp/main             # a new week
    tmp/main --seed 3    # the same catches every time

It needs a terminal of at least 80 by 24, and fills a larger one.

| Key | What it does |
|-|-|
| Space | Buys the crate at the price on the screen |
| Enter | Moves on, or starts the clock early |
| S | Sits this lot out |
| Arrows, W | In the recap, choose a lot and see every rival's sums |
| P or Esc | Pauses |
| Q | Pauses, and quits if pressed again. A week isn't saved |

Restaurants are served first. They pay by the kilo, with a bonus for a full order. Your counter then
sells a few kilos of each species at market value. The rest loses a dot of freshness overnight, and
spoils when it has none. "Worth to you" is what a crate would earn by those rules, if you bought
nothing more and got no new orders.

The rivals can't see your purse, but they count what you spend, and "They guess" shows what they
make of it. If it's low they wait you out, even if they're wrong.

## What's proved
- **The first bid wins.** While the clock runs, a bid that you can pay for buys the crate at the price
  that the game had ready to show, even if the next drop falls due at that instant. Any other bid buys
  nothing. The clock drops a pound at a time, never passes a rival's limit, and stops for good at a
  sale. A rival who wins had the highest limit, and pays the clock's price. That the terminal really
  showed that price is only tested.
- **Nobody overspends.** A rival never spends more than its budget, or has a budget that its purse
  can't cover. You never pay more than your purse.
- **No peeking during a sale.** Whatever is in your shop, the clock's next tick and the rivals' plans
  for the next lot are the same. That this holds across whole weeks is only tested.
- **The reasons are true.** A rival's steps add up exactly to its limit, and each step's reason fits
  the facts that the rival had, and the way that the price moved. Gathering those facts, choosing the
  main reason and wording it are only tested.
- **No fish goes missing.** After a day's trade, every kilo is delivered, sold, spoiled or on ice,
  and the purse has grown by that day's takings. Who gets which fish, and at what price, is only
  tested.

Also only tested: that rivals do jump earlier when short and wait when you seem broke, the balance
of the game, the keys and the screens. Overflow, indexes and the order of a morning's steps are
checked at run time.
