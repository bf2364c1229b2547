# Notes

## Open questions about the spec
- "Finish ahead" could mean ahead of your opening purse or ahead of the rivals. The last screen
  answers both: it gives your profit, and ranks all five buyers by profit.
- The recap has to give true reasons, and budgets and orders are hidden. So they're hidden while the
  auction runs, and the recap gives away as much of them as explains that morning's bids.

## Rules that must always hold
1. The first bid wins the crate, at the price that's on the screen at that moment.
2. Nobody overspends: a rival stays within the morning's budget, and I stay within my purse.
3. Rivals can't peek. They know their own needs and what the whole room has seen, and never my
   purse or my orders.
4. The recap tells the truth: the reasons that it gives are the ones that set each rival's price.
5. Rivals change tactics after every lot. They jump earlier when they're running short, and wait
   me out when I seem broke.
6. Every kilo that I win is sold, kept on ice or spoiled, and I'm paid for all that's sold.
