# Notes

## Open questions about the spec
- How long is a generation, and when has the range lasted? The spec doesn't say. A game is ten years
  unless the player asks for another length, and README.md lists what has to be handed over.
- Should a ruined pasture lose the game? Each pair of winter pastures is judged together, and the
  other five aren't judged. So "The range will last" can follow a report that Highridge needs 5 years
  of rest, or Cloudmire 13. The alternative is a least mat for every pasture.
- Should every game have ice? A storm can melt thin snow away instead of icing it. Both usual
  pastures lock in about one winter in four, and in about 3% of ten-year games they never do. The
  alternative is to hold a storm back until there's enough snow.
- Should strays go hungry? They're off the range, so they eat nothing there and come back in the
  condition that they left in, even after an icy winter.
- Should a game be saved? The spec doesn't ask for it, so the program touches no files.

## Rules that must always hold
1. How hard my reindeer have to dig depends only on the snow layers lying on their own pasture.
2. Every snowfall, every thaw and the freeze that follows it leave their mark in those layers, and
   neither a snowfall nor a freeze ever makes the digging easier.
3. My reindeer never eat more than is there, on the ground or in the feed store.
4. Grazed lichen comes back only by slow growth. Nothing that I do brings it back sooner.
5. Births, sales, deaths and strays explain every change in my head count.
6. An order that's refused costs me nothing, and nothing that I type crashes the game.

## Other rules that a player would notice
- A year has 52 weeks and starts in autumn. Orders take no time, and each week the pastures get their
  weather, grow and are grazed before the animals drift. The rut or the calving comes after that.
- The weather depends only on the seed. In years 1 to 3, 4 to 6 and so on, at least one winter has a
  warm storm.
- Snow lies as powder, and is packed by the next fall unless a crust covers it. A thaw melts from the
  top and leaves slush, which freezes to a crust. Rain pools on the ground, and freezes to ice. The
  lightest snowfall leaves 1 cm of powder, even on a pasture that keeps little of its snow.
- Above an effort of 400, digging gives less and less until it's locked at 1,000. The share is
  rounded up to a whole percent, so it's still easy at 405.
- Animals eat greens before lichen, and only greens fatten them. A mat under 40% doesn't fill them.
- Where there's no snow, grazing animals also trample lichen.
- A pasture needs rest when its mat is under 55%. The years given assume that nothing grazes it.
- Only animals at the camp get feed, which never spoils. The ration starts as `topup`. When a `full`
  ration runs short, the animals graze for the rest, and end up as well filled as on `topup`.
- Only animals away from the camp stray. A gathering finds about 60% of the strays and the rest are
  lost, as are any that are still out at calving.
- Each leg of a migration costs condition, and a gathering costs the same from any distance. From the
  calving to the end of spring, both cost calves eight times as much. The herd can be gathered once a
  week, even in debt.
- Predators take calves twice as often as grown animals, and 15 times as often from their birth to
  the end of spring-summer.
- The rut is in week 5 of autumn, and needs a bull for every 15 cows. Calving is in week 3 of spring,
  when last year's calves become cows and bulls. Thin cows conceive less and lose more calves.
- The buyer comes from autumn to spring-winter, takes the oldest and then the thinnest, and pays by
  condition.
- Feed can be bought until the family owes 8,000 kr. Owing more as winter begins loses the game, and
  so does having no animals. The debt is judged once, before that week's orders.
- Feed is said to be low when the store holds less than was given last week, and less than the camp
  would take today.
- `next` only stops for a trouble that wasn't there when it was typed.
- Blank lines are ignored, and the end of the input ends the game with no verdict.
