# Dawn Fish Auction

This is a terminal game about knowing when to buy. You run a fish shop on Gannet Quay, and on each of
seven mornings you go to an auction where a crate's price falls until someone bids. If you bid too soon
you overpay, and if you wait too long one of four rivals takes the crate. You try to end the week with
a profit, and with a larger one than theirs. A week takes about a quarter of an hour.

## Buy your first crate
You need Stet, and a terminal of at least 80 columns by 24 rows. Run these commands in this folder:

    stet build
    tmp/main --seed 21

A seed names a week, and always gives the same catches. Without `--seed`, you get a week at random.

1. Press Enter to leave the welcome screen, and Enter again to leave Monday's briefing.
2. Four restaurants make you offers. The Net Loft wants 6 kg of cod today, at £9 a kilo with an £8
   bonus. Press 4 to mark that offer, and Enter to take it.
3. You're now in the hall, with £121. Lot 1 is 7 kg of cod, and it says "Worth £66 to you". After a
   moment, the price starts to fall from £50.
4. Press Space when the clock says "SPACE buys at £40", and it says "SOLD to you, £40". A few pounds
   either way will do, but Inês takes the crate at £27.
5. Press Enter for the next lot and S to sit it out, and do the same for the rest. After lot 10, Enter
   shows the morning's recap, and another Enter shows your shop. The Net Loft has paid you £62, and
   your counter has sold the last kilo for £4. If you paid £40, your purse is now £147.

## How to play
Each morning has a briefing, a page of offers, the auction in the hall, a recap and your shop's page.

### Fish earns money in your shop
After the auction, your shop trades for the day. Restaurants are served first. They pay by the kilo,
with a bonus for a full order. Your counter then sells a few kilos of each species at market value. The
rest stays on ice, where it loses a dot of freshness overnight, and spoils when it has none.

"Worth to you" is what a crate would earn by those rules, if you bought nothing more and took no new
orders. You gain by paying less than that.

### You bid in the hall
Space buys the crate at the price on the screen, if your purse covers it. A finished lot stays on the
screen until you press Enter. For the species on the clock, the hall shows your kilos on ice, today's
counter limit and this morning's last sale. "Last chance" names a restaurant whose order is due today
and still short, when no later lot suits it.

The rivals hide their budgets and orders, and think again after every lot. They can't see your purse,
but they count what you spend, and "They guess" shows what they make of it. If it's low they wait you
out, even if they're wrong. The recap gives their real reasons, pound by pound.

### Restaurants make you offers
Each of your four restaurants starts the week with 3 hearts, which show what it thinks of you. Before
the hall, each one that has a heart and no open order makes you an offer. An offer that you leave costs
nothing. One that you take becomes an order, and can't be given back. You can have three orders at most.

Enter does nothing on that page until you mark an offer, unless there's none that you can take. An offer
says "Can't be filled" if it's due today and asks for more than all that suits it, on your ice and in
today's catch together. You may still take it.

An offer's bonus is 5% of kilos times rate for each heart, and an order that you fill gains a heart, up
to 5. Hearts aren't money, and don't count in "Worth to you" or the standings.

### A missed order costs hearts and a forfeit
An order is missed if it's still short on its due day, by however little, and on Sunday too. The kilos
that you did deliver are still paid for. But you lose two hearts, and at 0 the restaurant leaves you for
the week. You also owe a forfeit equal to the order's bonus.

Forfeits are kept back from that day's takings, the restaurants' and the counter's together. What those
can't cover stays owed, without interest, and is kept back from the following days' takings. It never
comes out of your purse or limits a bid, and the shop's page and the last screen show it as "Still owed".
Paid or owed, a forfeit counts at once in your profit, the standings and the last screen's verdict, but
not in "Worth to you" or "They guess". Rivals are handed their orders, and have no hearts or forfeits.

### Keys
| Key | What it does |
|-|-|
| Space | Buys the crate at the price on the screen |
| Enter | Moves on, takes the marked offers, or starts the clock early |
| 1 to 4 | On the page of offers, marks or unmarks that restaurant's offer |
| X | On the page of offers, goes into the hall and takes none |
| S | Sits this lot out |
| Arrows, W | In the recap, choose a lot and see every rival's sums |
| R | On your shop's page, goes back to that morning's recap |
| N | On the last screen, starts a new week |
| P or Esc | Pauses, or carries on |
| Q | Pauses and warns, since a week isn't saved. A second Q in the same pause quits. On the welcome screen and the last screen, one is enough |

A Q that you hold down repeats, so it counts as the second Q too, and quits.

The clock doesn't wait for a terminal that lags or freezes. There, Space can pay less than the price
shown, or come too late, and an Enter that's pressed blind still moves on.

## What's proved
`stet prove` proves these rules of the game behind the screen, for every seed and however you play. The
next section says what they leave out.

- **The first bid wins.** While the clock runs, a bid that you can pay for buys the crate at the price
  that the game had ready to show, even if the next drop falls due at that instant. Any other bid buys
  nothing. The clock never passes a rival's limit, which is the price that it meant to bid at, and
  stops for good at a sale. A rival who wins had the highest limit, and pays the clock's price.
- **Only Enter leaves a lot.** No wait and no number of Spaces buys any crate but the one that the
  hall last drew.
- **Nobody overspends.** The lots that a rival wins never cost more than its morning's budget, and
  its purse always covers what's left of that. You never pay more than your purse.
- **Only a bid lowers your purse,** and only Space bids. Nothing else in a week touches your purse or
  your fish but the day's trade, which never leaves you with less money, even after forfeits.
- **You owe only what you took.** A week starts with no orders, and you never have more than three.
  Apart from the day's trade, they change only when Enter adds the marked offers, on those offers'
  terms. No offer starts marked, only its own digit marks it, and its terms don't change on the page.
  Enter can't leave the page with nothing marked while you could take an offer.
- **Hearts are earned.** They start at 3, and change only at the day's trade, by the rule above, for
  an order that you had. Each order counts once. When offers are drawn, just the restaurants with a
  heart and no open order make one, each for a different species and with the bonus for its hearts.
- **A missed order costs just its bonus, once,** whatever you sell. It's missed if it's due that day and
  your fish can't fill it. The day's trade raises your profit by the takings, less those orders'
  bonuses. They're added to what you owe, which is kept back from the takings as far as those go, and
  the rest of the takings goes into your purse. A week starts with nothing owed, and nothing but that
  trade changes what you owe. An order's bonus never changes, and rivals pay no forfeits.
- **No peeking.** Play two games that differ only in your purse, fish, orders, offers and hearts, with
  the same keys at the same moments. The rivals do just the same in both, all week, even if you choose
  different offers. The games part only if you win a crate in one that you can't pay for in the other.
  The room never notices a refused bid, or what your purse held when the week began.
- **Rivals change tactics.** They plan afresh for every lot. Every sale feeds the going price, and
  what you pay feeds their guess at your purse. Being short for an order raises a rival's limit by at
  least a tenth of the crate's worth to it, as far as that worth and its budget allow. Your seeming
  broke takes at least a tenth off the limit, unless the rival is short or money was already holding it
  back. Tenths are rounded down.
- **The reasons are true.** The plans that are kept for the recap are the very ones that the rivals bid
  by. A plan's steps lead from the crate's worth to the limit, and each reason is given only when its
  rule applies. The facts behind them are real: the rival's orders, fish, budget and near misses, the
  lots to come, the going price and the guess at your purse. The main reason is money if that held the
  rival back, and otherwise the largest step apart from its usual margin. For a rival who sat out, or
  would take the opening price, it's whatever tipped that choice.
- **Going back to the recap changes nothing.** From when the recap is first shown until you go to bed,
  no key changes anyone's money, fish, orders or hearts, or anything in the rest of the week.
- **Quitting needs a warning.** During a week, the view only quits once Q has asked to in the same pause.
  Nothing else counts as that first Q, and carrying on forgets it.
- **No fish goes missing, and all that's sold counts in the takings.** After a day's trade, every kilo
  is delivered, sold, spoiled or on ice. Only fish on its last day spoils, and the rest ages by one
  day. A restaurant gets all that it wants or all that suits it, never gets the wrong or too old fish,
  and pays the agreed price, with the bonus only for a full order. The counter sells all that it has
  customers for, at market value.

## What's only tested
`stet test --scripts` checks the rest on examples and on generated play, which can't cover every case.

- **The screens show the right things.** That includes an offer's terms and its warning, and the recap's
  words. The shop's page accounts for every pound, the standings and the last screen count forfeits, the
  rivals' row shows no budgets, and nothing is cut off.
- **Each key does its job.** For instance, Enter moves on, a digit marks, X goes in and R goes back.
- **The clock falls a pound at a time,** and the price that you pay is the last one that was sent to the
  terminal.
- **The first Q shows its warning.** It takes another Q to quit, and no one keystroke counts as both.
- **Each morning's offers come from the draw that's proved above,** made with your real hearts.
- **The recap puts each tactic's pounds under its own name,** and a crate's "worth" is what it would
  really earn.
- **Restaurants get the oldest fish that suits them,** and the counter gets the freshest.
- **The market works as it's meant to.** That covers what the harbor lands, the terms of offers and
  orders apart from an offer's bonus, the size of the rivals' budgets, that their shops carry over to the
  next day, and the game's pace and balance.
- **The game never crashes.** Overflow and indexes are checked as it runs, and the proofs assume that
  play never trips those checks.

## Changing the game
NOTES.md has the rules that must always hold, and the finer ones that this page leaves out. AGENTS.md is
a guide to the source files.
