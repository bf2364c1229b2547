# Reviews

## 2027-01-06, at f685237

Two small bugs, both text that's cut off at 80 by 24. No wrong sum, lost fish or panic was seen.

### Bugs
Both were played on the built program at 80 by 24. "Take all" is 1, 2, 3, 4 and Enter on the page of
offers. "2 at £66" is buying lot 2 at that price, and every lot that isn't named is sat out. Both need
a player who buys far more than the shop can sell, and were found by searching for that.

**1. The shop's page cuts off its list of fish.** Use `--seed 63`, and take all every morning.

| Day | Lots bought |
|-|-|
| Monday | 2 at £66, 5 at £41, 6 at £38 |
| Tuesday | 3 at £72, 5 at £53, 7 at £59 |
| Wednesday | 2 at £65, 4 at £52, 6 at £104, 7 at £28 |
| Thursday | 1 at £83, 2 at £96, 3 at £65, 5 at £61, 9 at £48, 10 at £76 |
| Friday | 1 at £91, 4 at £93, 5 at £115, 8 at £66, 9 at £50 |
| Saturday | 4 at £77, 5 at £81, 6 at £63, 9 at £87, 10 at £87 |
| Sunday | 2 at £112, 4 at £167, 6 at £127, 7 at £36, 9 at £46, 10 at £36 |

Sunday's page should list all the fish that's left, since the ticket says "Everything still fits 80 by
24, with nothing cut off", and README.md gives that size as enough. It has three orders and a forfeit,
and "Left for the gulls" ends at `16 kg tired mackerel, 21 kg tired  …`. No key shows the rest. The
money on the page is right.

**2. The morning's briefing cuts off its tip.** Use `--seed 33`. Take all from Monday to Wednesday, and
press X on Thursday.

| Day | Lots bought |
|-|-|
| Monday | 4 at £51, 9 at £31, 10 at £49 |
| Tuesday | 2 at £30, 4 at £37, 7 at £56, 9 at £85 |
| Wednesday | 2 at £73, 5 at £35, 6 at £77, 8 at £30, 10 at £40 |
| Thursday | 1 at £24, 2 at £129, 4 at £56, 5 at £87, 7 at £54, 8 at £84, 10 at £46 |

Friday's briefing should show the whole tip, by the same rule. It lists eleven crates on ice, and then
`Fish on Friday: the crates are heavy and the     …`. This one is easier to reach: the search met it in
8 of the first 60 seeds.

### For the owner to decide
- **A missed order is free when there are no takings.** This is the open question in NOTES.md. With
  `--seed 21`, take offers 1, 3 and 4 and sit out Monday. Two orders with £15 of bonuses are missed,
  there's no "Forfeits" line, and the purse is still £121. Take 1 and 4 and buy lot 7 at £20 instead,
  and the forfeit is £12, not £15. So on Sunday, when hearts no longer matter, a player with no fish can
  still take offers and walk away for nothing, which is the ticket's complaint.
- **One Q loses the week while the terminal is too small.** Shrink it to 79 columns in the hall and
  press Q: the program ends at once. The screen does say "Q quits", but not that the week is lost, and
  README.md says that Q pauses first.

### What else was tried
- In a real terminal: the ticket's first case, keys that arrive together, Ctrl-Z and shrinking the window
  while the clock runs, 250 by 70, seeds out of range, and no terminal. With output frozen at £50, Space
  paid £38 after 2 seconds and bought nothing after 14, as README.md warns.
- 1,200 simulated weeks with every scene and every lot's reasons drawn, at sizes from 80 by 24 up, and
  48,000 more with only the crowded pages drawn. Offers were taken at random, and bids were thrifty or
  hoarding. Nothing was cut off, and each day's purse matched a separate sum of takings and forfeits.
