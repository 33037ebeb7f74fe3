# Notes

## Rules that must always hold
1. How hard my reindeer have to dig depends only on the snow layers lying on their own pasture.
2. Every snowfall, every thaw and the freeze that follows it leave their mark in those layers, and
   neither a snowfall nor a freeze ever makes the digging easier.
3. My reindeer never eat more than is there, on the ground or in the feed store.
4. Grazed lichen comes back only by slow growth. Nothing that I do brings it back sooner, even `undo`.
5. Births, sales, deaths and strays explain every change in my head count.
6. An order that's refused costs me nothing, and nor does making, listing or skipping a plan.
7. Nothing that I type crashes the game.
8. I win just when I reach the handover with all five goals met, so never with a ruined pasture.
9. The goals, the season's report and the ending agree on which pastures are ruined.
10. With the same seed, the same orders in the same weeks give the very same game, whether I type them
    or use plans and `year`. Warnings and stops don't change it.
11. No season has planned orders carried out twice in one year, however often play stops or I type
    `undo`. A plan is never used up for a week that's still ahead, unless I skipped it.
12. The trader only takes my herd on a command that I typed in the last week of autumn-winter, with the
    debt warning up.

## Other rules that a player would notice
These are the ones that neither SPEC.md nor README.md gives.

### Weather and land
- Each week the pastures get their weather, grow and are grazed before the animals drift. The rut or
  the calving comes after that.
- The weather depends only on the seed. In years 1 to 3, 4 to 6 and so on, at least one winter has a
  warm storm. A game may still pass without both usual pastures locking.
- Snow lies as powder, and is packed by the next fall unless a crust covers it. Slush freezes to a
  crust. Rain pools on the ground, and freezes to ice. The lightest snowfall leaves 1 cm of powder, even
  on a pasture that keeps little of its snow.
- Above an effort of 400, digging gives less and less until it's locked at 1,000. The share is
  rounded up to a whole percent, so it's still easy at 405.
- Animals eat greens before lichen, and only greens fatten them. Where there's no snow, they also
  trample lichen.

### The herd
- Only animals away from the camp stray. A gathering finds about 60% of the strays and the rest are
  lost, as are any that are still out at calving. Strays come back in the condition that they left in.
- Each leg of a migration costs condition, and a gathering costs the same from any distance. From the
  calving to the end of spring, both cost calves eight times as much. The herd can be gathered once a
  week, even in debt.
- Predators take calves twice as often as grown animals, and 15 times as often from their birth to
  the end of spring-summer.
- The rut is in week 5 of autumn, and needs a bull for every 15 cows. Calving is in week 3 of spring,
  when last year's calves become cows and bulls. Thin cows conceive less and lose more calves.

### Trade and feed
- The buyer comes from autumn to spring-winter, takes the oldest and then the thinnest, and pays by
  condition.
- Feed can be bought until the family owes 8,000 kr. The trader judges the debt once, before the orders
  of winter's first week.
- Feed never spoils, and the ration starts as `topup`. When a `full` ration runs short, the animals graze
  for the rest, and end up as well filled as on `topup`.
- Feed is said to be low when the store holds less than was given last week, and less than the camp
  would take today.
- With not a kilogram in store, `feed full` and `feed topup` still set the ration, and add `There's no
  feed in the store.` after the purse's line, before any warning. That's no trouble, and stops no plan.

### Shorthand orders
- With N or fewer, `keep` only says that there's nothing to sell, even with no buyer or gathering.
  `stock` counts the store to the kilogram. For both, N may be 0.
- `move A or B` goes by the word for the digging and the whole percent that `range` shows.
- `keep`, `stock` and `move A or B` get the answer of the sale, purchase or move that they come to, but
  `undo` names them as they were ordered.

### Plans
- A plan names its season in full, and holds any orders, short forms too, but no other command. Making
  or removing one lists them all, from autumn on, with names in full and kinds in the plural.
- A plan is due in its season's first week, even if it's made in that week, and the overview then ends
  with it. Once it's given, cut short or skipped, replacing it doesn't make one due again that year. A
  `skip` with nothing due changes nothing, and one after weeks that are then taken back still drops the
  plan that it dropped, and no other.
- Each planned order is judged as things then stand, and prints `Plan: ORDER` and its usual answer.
  Being already there, already gathered, or having nothing to sell or buy doesn't interrupt a plan. Any
  other refusal drops the rest of it, and play stops before the week.
- Play also stops there if a plan's last order leaves a trouble that wasn't there before its first. For
  that, a camp that's moved away and back hasn't moved.

### Playing the weeks
- A trouble that's up once a plan has been given isn't new for the weeks that follow. Any stop for
  trouble in the weeks, the one for debt included, has the same line about it. `week` never has that
  line, and nor does the year's last report.
- `year` prints an overview only where it stops. If a season's last week left a new trouble, it stops
  after the report, before the new season's plan.
- A `next`, `week` or `year` is taken back whole, and a mat that's thinner by even a kilogram prevents it.
- Blank lines are ignored, and the end of the input ends the game with no verdict.

### Ruin
- Ruin doesn't end a game early or stop `next`, though the warning about the camp's thin lichen does
  stop it. A report puts `(ruined)` after a ruined pasture's years of rest.
- Wherever the goals are shown, the row above Purse names the thinnest mat.
- At a handover, each ruined pasture gets a line with the report's years of rest, in the order of
  `range`, after any line about the reserves and before any about debts. The other endings have none.
