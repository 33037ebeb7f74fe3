# Notes

## Rules that must always hold
1. How hard my reindeer have to dig depends only on the snow layers lying on their own pasture.
2. Every snowfall, every thaw and the freeze that follows it leave their mark in those layers, and
   neither a snowfall nor a freeze ever makes the digging easier.
3. My reindeer never eat more than is there, on the ground or in the feed store.
4. Grazed lichen comes back only by slow growth. Nothing that I do brings it back sooner, even `undo`.
5. Births, sales, deaths and strays explain every change in my head count.
6. An order that's refused costs me nothing, and nothing that I type crashes the game.
7. I win just when I reach the handover with all five goals met, so never with a ruined pasture.
8. The goals, the season's report and the ending agree on which pastures are ruined.
9. A game played by plans and `year` is the very game that I'd get by typing the same orders in the
   same weeks.
10. No season has planned orders carried out twice in one year, however often play stops or I type
    `undo`. A plan is never used up for a week that's still ahead, unless I skipped it.
11. Making, listing or skipping a plan costs nothing.
12. The trader only takes my herd on a command that I typed in the last week of autumn-winter, with the
    debt warning up.
13. The same moves, gatherings, sales, purchases and rations in the same weeks give the same herd, purse
    and pastures as they always have. Warnings and stops don't change them.

## Other rules that a player would notice
- A generation is ten years, unless the player asks for another length.
- A year has 52 weeks and starts in autumn. Orders take no time, and each week the pastures get their
  weather, grow and are grazed before the animals drift. The rut or the calving comes after that.
- The weather depends only on the seed. In years 1 to 3, 4 to 6 and so on, at least one winter has a
  warm storm. A game may still pass without both usual pastures locking.
- Snow lies as powder, and is packed by the next fall unless a crust covers it. A thaw melts from the
  top and leaves slush, which freezes to a crust. Rain pools on the ground, and freezes to ice. The
  lightest snowfall leaves 1 cm of powder, even on a pasture that keeps little of its snow.
- Above an effort of 400, digging gives less and less until it's locked at 1,000. The share is
  rounded up to a whole percent, so it's still easy at 405.
- Animals eat greens before lichen, and only greens fatten them. A mat under 40% doesn't fill them.
- Where there's no snow, grazing animals also trample lichen.
- A pasture needs rest when its mat is under 55%.
- A pasture is ruined while the whole percent that `range` shows is under 40, and no longer once it
  has grown back to 40. A report puts `(ruined)` after its years of rest.
- Wherever the goals are shown, the row above Purse names the thinnest mat. Of pastures that show the
  same percent, it names the first in the order of `range`.
- At a handover, each ruined pasture gets a line with the report's years of rest, in the order of
  `range`, after any line about the reserves and before any about debts. The other endings have none.
- Ruin doesn't end a game early or stop `next`. The warning that the camp's lichen is too thin to fill
  the animals is a trouble like any other, and does stop it.
- Only animals at the camp get feed, which never spoils. The ration starts as `topup`. When a `full`
  ration runs short, the animals graze for the rest, and end up as well filled as on `topup`.
- Only animals away from the camp stray. A gathering finds about 60% of the strays and the rest are
  lost, as are any that are still out at calving. Strays come back in the condition that they left in.
- Each leg of a migration costs condition, and a gathering costs the same from any distance. From the
  calving to the end of spring, both cost calves eight times as much. The herd can be gathered once a
  week, even in debt.
- Predators take calves twice as often as grown animals, and 15 times as often from their birth to
  the end of spring-summer.
- The rut is in week 5 of autumn, and needs a bull for every 15 cows. Calving is in week 3 of spring,
  when last year's calves become cows and bulls. Thin cows conceive less and lose more calves.
- The buyer comes from autumn to spring-winter, takes the oldest and then the thinnest, and pays by
  condition.
- Feed can be bought until the family owes 8,000 kr. Owing more as winter begins loses the game, and
  so does having no animals. The debt is judged once, before that week's orders.
- Feed is said to be low when the store holds less than was given last week, and less than the camp
  would take today.
- With not a kilogram in store, `feed full` and `feed topup` still set the ration, and add `There's no
  feed in the store.` after the purse's line, before any warning. That's no trouble, and stops no plan.
- `keep`, `stock` and `move A or B` are answered or refused like the sale, purchase or move that they
  come to. With N or fewer, `keep` only says that there's nothing to sell, even with no buyer or
  gathering. `stock` counts the store to the kilogram. For both, N may be 0.
- `move A or B` goes by the word for the digging and the whole percent that `range` shows.
- A plan names its season in full, and holds any orders, short forms too, but no other command. If any
  part isn't understood, the old plan stays.
- Making or removing a plan lists them all, from autumn on, with names in full and kinds in the plural.
- A plan is due in its season's first week, even if it's made in that week, and the overview then ends
  with it. Once it's given, cut short or skipped, that season has none due until next year, even if
  it's replaced, but for the one case of `undo` below. A `skip` with nothing due changes nothing.
- A due plan is given when `next`, `week` or `year` is about to play the week. Each order is judged as
  things then stand, and prints `Plan: ORDER` and its usual answer.
- Being already there, already gathered, or having nothing to sell or buy doesn't interrupt a plan. Any
  other refusal drops the rest of it, and play stops before the week. Play also stops there if the last
  order leaves a trouble that wasn't there before the first, or leaves the camp on a different pasture
  with a warning about its digging or thin lichen. A camp that's moved away and back isn't different.
- An order that sells the last animal ends the game at once, even in the middle of a plan.
- Once the weeks are passing, `next` only stops for a trouble that wasn't there before the first of
  them, after any plan was given. The one exception is the debt warning, which always stops it before
  the last week of autumn-winter, with the usual line about trouble. `week` never has that line.
  So snow that goes from severe to hard and back within one `next` doesn't stop it.
- `year` is `next` repeated to the end of autumn-summer, so what's new is judged afresh each season. It
  prints every report, but an overview only where it stops. It also stops after a report, before the
  new season's plan, if the season's last week left a new trouble. The year's last report has no line
  about trouble.
- A `next`, `week` or `year` can be taken back, whole, unless it gave a plan or left any mat thinner, by
  even a kilogram. Then there's nothing to take back, not even the order before it. A `year` that
  reached a plan can't be taken back, even if none of its orders was carried out.
- If a plan stops play before the week with none of its orders carried out, the game hasn't changed,
  so `undo` passes over that line. If it returns to an earlier week, that season's plan is due when its
  week comes again. An `undo` within the same week revives no plan.
- When weeks are taken back, a later `skip` still drops the plan that it dropped, and no other.
- `undo` takes back the entries in the head count along with the animals, so no later report has them.
- `undo` names `keep`, `stock` and `move A or B` as they were ordered, and not by what they came to.
- Blank lines are ignored, and the end of the input ends the game with no verdict.
