# Reviews

## 2027-01-06, at f685237

Two small bugs, both text that's cut off at 80 by 24. No wrong sum, lost fish or panic was seen.

### Bugs
Both were played on the built program at 80 by 24. "Take all" is 1, 2, 3, 4 and Enter on the page of
offers. "2 at £66" is buying lot 2 at that price, and every lot that isn't named is sat out. Both need
a player who buys far more than the shop can sell, and were found by searching for that.

**1. The shop's page cuts off its list of fish.** Use `--seed 63`, and take all every morning.

| Day | Lots bought |
|-|-|
| Monday | 2 at £66, 5 at £41, 6 at £38 |
| Tuesday | 3 at £72, 5 at £53, 7 at £59 |
| Wednesday | 2 at £65, 4 at £52, 6 at £104, 7 at £28 |
| Thursday | 1 at £83, 2 at £96, 3 at £65, 5 at £61, 9 at £48, 10 at £76 |
| Friday | 1 at £91, 4 at £93, 5 at £115, 8 at £66, 9 at £50 |
| Saturday | 4 at £77, 5 at £81, 6 at £63, 9 at £87, 10 at £87 |
| Sunday | 2 at £112, 4 at £167, 6 at £127, 7 at £36, 9 at £46, 10 at £36 |

Sunday's page should list all the fish that's left, since the ticket says "Everything still fits 80 by
24, with nothing cut off", and README.md gives that size as enough. It has three orders and a forfeit,
and "Left for the gulls" ends at `16 kg tired mackerel, 21 kg tired  …`. No key shows the rest. The
money on the page is right.

**2. The morning's briefing cuts off its tip.** Use `--seed 33`. Take all from Monday to Wednesday, and
press X on Thursday.

| Day | Lots bought |
|-|-|
| Monday | 4 at £51, 9 at £31, 10 at £49 |
| Tuesday | 2 at £30, 4 at £37, 7 at £56, 9 at £85 |
| Wednesday | 2 at £73, 5 at £35, 6 at £77, 8 at £30, 10 at £40 |
| Thursday | 1 at £24, 2 at £129, 4 at £56, 5 at £87, 7 at £54, 8 at £84, 10 at £46 |

Friday's briefing should show the whole tip, by the same rule. It lists eleven crates on ice, and then
`Fish on Friday: the crates are heavy and the     …`. This one is easier to reach: the search met it in
8 of the first 60 seeds.

### For the owner to decide
- **A missed order is free when there are no takings.** This is the open question in NOTES.md. With
  `--seed 21`, take offers 1, 3 and 4 and sit out Monday. Two orders with £15 of bonuses are missed,
  there's no "Forfeits" line, and the purse is still £121. Take 1 and 4 and buy lot 7 at £20 instead,
  and the forfeit is £12, not £15. So on Sunday, when hearts no longer matter, a player with no fish can
  still take offers and walk away for nothing, which is the ticket's complaint.
- **One Q loses the week while the terminal is too small.** Shrink it to 79 columns in the hall and
  press Q: the program ends at once. The screen does say "Q quits", but not that the week is lost, and
  README.md says that Q pauses first.

### What else was tried
- In a real terminal: the ticket's first case, keys that arrive together, Ctrl-Z and shrinking the window
  while the clock runs, 250 by 70, seeds out of range, and no terminal. With output frozen at £50, Space
  paid £38 after 2 seconds and bought nothing after 14, as README.md warns.
- 1,200 simulated weeks with every scene and every lot's reasons drawn, at sizes from 80 by 24 up, and
  48,000 more with only the crowded pages drawn. Offers were taken at random, and bids were thrifty or
  hoarding. Nothing was cut off, and each day's purse matched a separate sum of takings and forfeits.

## 2027-01-06, a second look, at dc7b79e

No new bug was found. The code is the same as in the review above, so its two bugs are still open.

### For the owner to decide
All three were played on the built program at 80 by 24. Lots that aren't named are sat out.
- **Some offers can't be filled, whatever the player buys.** With `--seed 120`, Monday's offer 1 is for
  9 kg of prime cod, due today, and the only crate that suits it is lot 3, of 8 kg. Take it and win that
  lot, and the order is missed at 8/9 kg, for a £12 forfeit and two hearts. NOTES.md promises only that
  one crate suits an offer, and the page does show both weights, but it gives no warning. Of 3,725
  offers, 88 were due that day and asked for more than the ice and the whole catch could supply.
- **Letting forfeits off can turn a good buy into a loss.** This bears on NOTES.md's open question. With
  `--seed 21`, take offers 1 and 4, and buy Monday's lot 10 at £50, where the clock says "You'd make £4".
  Take no more offers, and the week ends at £110. Without that crate it ends at £121. The same orders are
  missed either way, but only the player who sold some fish pays the £15. The ticket does leave forfeits
  out of "Worth to you", but here it's the purchase itself that brings them on.
- **Alt-Q loses the week in one keystroke.** In the hall, under tmux, it ends the program at once, with
  no pause to warn of it. A terminal sends it as Esc and Q, which are README.md's keys to pause and quit.

### What else was tried
- 160 whole weeks (seeds 100 to 259, every second one reached by N) on the built program in real time,
  with offers taken at random and 1,170 crates bought. A separate model, which read only the screen and
  sold a kilo at a time, agreed with every "Worth to you", "They guess", "Last chance", purse, bonus,
  heart and "Suitable" line, and with what spoiled and what was kept.
- The recap of all 10,624 lots in those weeks, against what the hall had shown. Each rival's sums added
  up to its limit, and the highest limit won at the right price whenever the player didn't bid. The going
  prices, near misses, kilos to come and guesses at the purse were right, and a budget that was quoted
  twice fell by just what its rival had paid. Rivals' orders are hidden, so a crate's worth to a rival
  wasn't checked.
- The pace: a crate is on show for 3 seconds, and a clock that opened at £306 drew every pound on time,
  even with Space held over the purse. It keeps time at 400 by 120, and runs slow at 1000 by 300. After
  12 seconds under SIGSTOP, Space paid the price on the screen.
- Function keys, pasted text, Ctrl-Space, a held Enter, and keys pressed while the window was too small.
  None bought a crate or lost an offer.
- Four signals, closing the terminal, NO_COLOR, TERM=dumb, a terminal of 1 by 1, and odd arguments.
