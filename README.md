# Eight Seasons of Reindeer

A herding game for the terminal. Move a reindeer herd around nine pastures, and save the
slow-growing lichen for the winters when ice locks the usual ones. In ten years your daughter takes
over. You win if she gets 180 cows, no debt, at least 55% of a full lichen mat both on the usual
winter pastures and on the two reserves, and no ruined pasture. A pasture is ruined while its mat is
under 40%, which is too thin to fill an animal.

    stet build
    tmp/main                        # a new game
    tmp/main --seed 2 --years 3     # a shorter one. The same seed and commands give the same game

## Playing
Type one command on each line. The first year comes with advice for each season.

| Command | What it does |
|-|-|
| `move PASTURE` | Migrates with the animals at the camp, and leaves the others where they are |
| `move A or B` | Moves to the better digging: bare, easy or hard alike, then severe, then LOCKED. Between equals, the higher mat wins, and then A |
| `gather` | Brings every animal to the camp, and some strays home |
| `sell N cows`, `bulls` or `calves` | Sells, in the week of a gathering |
| `keep N cows`, `bulls` or `calves` | Sells those over N |
| `buy N` | Buys N tonnes of feed |
| `stock N` | Buys the fewest whole tonnes that bring the store to N or more |
| `feed off`, `topup` or `full` | Gives no feed, what the camp's animals can't graze, or all that they eat |
| `plan SEASON ORDER, ORDER, ...` | Replaces a season's plan, with any of the orders above |
| `plan SEASON none`, `plan`, `skip` | Removes a plan, lists them all, or drops the one that's due for this year |
| `next`, `week` | Plays to the season's report, stopping early for new trouble, or plays one week |
| `year` | Plays to the end of autumn-summer, with every report, stopping early for new trouble |
| `undo` | Takes back your last command that changed the game, within the limits below |
| `range`, `map`, `look PASTURE` | Shows the pastures, how they lie, or one of them and its snow |
| `prices`, `goals`, `help`, `quit` | |

The years of rest that a report or `look` gives assume no grazing, even by drifting animals.

A digging effort of 520 or more at the camp is a trouble, whatever the feed. Once the animals can dig
up less than half of what they need, that warning shows instead. Worsening to it is new trouble, and
easing from it isn't. After a move, any warning about the new camp's digging or thin lichen is new,
whatever the old camp had.

If the debt warning is up, however old it is, `next` and `year` stop before the last week of
autumn-winter. That's your last chance to sell. Typed in that week, they play it.

`undo` is free, and puts things as they were, luck included. It goes back one step, and can't itself
be taken back. It passes over lines that changed nothing, and over `plan` and `skip`, whose work
stands. Unless the game has ended, it takes back:
- any order that you typed.
- a `next`, `week` or `year`, but only if it gave no plan and left no mat any thinner. Lichen comes
  back only by growing, and a plan is given only once a year. Most weeks of grazing do thin a mat, and
  then there's nothing to take back, so mend a slip before you play on.

If `undo` returns to an earlier week, a later plan that had stopped with none of its orders carried
out doesn't count as given. That season's plan is due when you reach its week again.

A plan is given each year as you play its season's first week. If an order can't be carried out, or
the plan leaves a new trouble, you stop to rethink it. So you can set the round once, and then type
`year` until something needs you. This wins with `--seed 1 --years 1`:

    plan autumn move birchvale
    plan autumn-winter gather, keep 200 cows, keep 16 bulls, keep 50 calves, move pineheath or lakemoor
    plan spring gather, move sunslope
    plan spring-summer move gullcape
    plan autumn-summer move cloudmire
    year

This game runs into ice in its first winter:

    printf 'gather\nsell 90 calves\nnext\nmove pineheath\nnext\nnext\nlook pineheath\n' | tmp/main --seed 2

It ends with the snow that the herd is standing on:

      Snow, from the top        Depth  Effort
      powder                   1.0 cm       1
      crust                    2.0 cm      80
      packed snow (7 layers)  12.4 cm      62
      ground ice               3.1 cm     930
    Digging: LOCKED (1073). An animal can dig up 0% of the lichen that it needs.

## What's proved
- **Digging.** A pasture's effort is the sum over the layers lying on it. That effort limits what
  the animals there dig up, and is the one that they pay for in condition. Harder snow never gives
  more food, or makes the same meal cost less. Locked snow gives nothing.
- **Snow.** Each week, every pasture's layers change by just that week's snowfall, thaw or freeze.
  Every snowfall adds a layer. Every thaw melts from the top, and leaves slush on any snow that
  outlasts it. A cold week never makes digging easier, and after a thaw that left slush it makes it
  harder.
- **Food.** A meal is no more than the pasture and the feed store hold, and is taken out of them.
  The animals on a pasture live on their share of that meal and no more, and only those at the camp
  get feed. On a mat of 40% or more that holds a week's food for them, they get all that the snow
  lets them reach until they're full, whatever the ration.
- **Lichen.** No order changes a pasture. Whatever is typed, a mat gains at most 0.2% of a full mat
  for each week that passes, and only from spring-summer to autumn. In those four seasons, each
  week does add to a mat that's under 90% and has no animals on it. `undo` adds to no mat.
- **The head count** always equals the last report's, plus births and strays found, less sales,
  deaths and strays lost. Each report's figures lead from the previous count to the new one. A sale
  is booked for the number ordered. Births are booked only at the calving, one for each cow that
  gives birth. A report or a sale that's taken back no longer counts.
- **Orders.** An order is obeyed, once, unless one of the game's reasons for refusing it applies. A
  move takes the camp and the animals at it, and a ration is set as ordered. `keep`, `stock` and
  `move A or B` are obeyed or refused like the sale, purchase or move that they stand for. A choice
  never takes severe or LOCKED snow over better, or LOCKED over severe. A refused order, a look or a
  line that isn't understood leaves the game as it was.
- **Plans.** Making, listing or skipping a plan costs nothing. The only orders that you didn't type
  are those of a plan that's due, in its season's first week. They're given in turn, once each, and
  stop if one of them ends the game. Once any of a plan's orders is carried out, nothing that you type
  makes one due in that week again, even `undo`. One that stopped with nothing carried out only comes
  back if `undo` returns to an earlier week. No plan is used up for a week that's still ahead, unless
  you skipped it. A line that isn't understood keeps the old plans.
- **Undo.** An order that you type and that's obeyed can be taken back straight afterward, unless it
  ends the game. `undo` either leaves the game alone, or puts it back as it was just before the last
  command that changed it, luck included. It never changes a plan's orders. It goes one step only, and
  reopens no game that has ended. Looks, refused orders, `plan`, `skip` and lines that aren't
  understood don't change what it would take back.
- **Warnings about snow.** One is up just when the camp's snow keeps a fifth or more of their food
  from the animals, and it's the one about "less than half" just when that's so.
- **Debt.** The trader takes the herd just when the family owes over 8,000 kr as winter begins. That
  only happens on a command that you typed in the last week of autumn-winter, with the debt warning up.
- **The verdict.** The ending says "You win." just when you reach the handover with all five goals
  met, so never with a ruined pasture, and otherwise "You lose." You reach the handover once the
  years are up, if you have animals left and the trader hasn't taken them.
- **Ruin.** A pasture is ruined just when its mat is under 40%, and the goal for the thinnest mat is
  missed just when a pasture is ruined. The thinnest mat is the first with the lowest whole percent.
- **Crashes.** Reading a command never crashes. The game's own arithmetic and indexes are safe,
  apart from the totals that are checked at run time.

## Where the proofs stop
- Digging and meals are proved up to each animal's condition just after it eats, and it gets no other
  meal that week. That the rest of the week leaves its condition alone is only tested.
- What an order does to the game is proved. That play then goes on from the changed game is only
  tested, whether you typed the order or planned it.
- The proofs take the week's weather, the calendar and the tables of snow, pastures and animals as
  given. Those are tested, or are the game's own choices.
- The proofs start from the command that a line was read as, and end at the figures that are to
  be printed. Of the game's words, only the verdict's are proved.

## What's checked at run time
The purse has room for ten trillion crowns, and the counts of weeks, animals and kilograms for 2^56.
Passing either would stop the game, but no game is played for that long.

## What's only tested
- The weather that a seed brings, and that the snow is gone by the end of summer.
- That lichen comes back in the years of rest that a report gives, if nothing grazes it.
- Drifting, the cost of journeys and gatherings, the chances of births, deaths and strays, which
  cause a loss is put down to, and prices.
- That the printed goals, the season's report and the ending agree with `range` on which pastures
  are ruined, and that the ending is shown when the game is over.
- Which command a line is read as, how far `next`, `week` and `year` play, and that blank lines are
  ignored.
- Which troubles count as new, after a week, a move or a plan, and that a ration says when the store
  is empty.
- That the same orders in the same weeks give the herd, purse and pastures that they always have.
- That a plan is kept as you typed it and comes due every year, and which refusals and troubles stop it.
- That a skipped plan stays skipped for the year, and that no plan is begun once the game has ended.
- That a game played by plans and `year` is the one that you'd get by typing the same orders. Tests
  compare its words, herd, purse, store and pastures with those of a player who types it all by hand.
- That `undo` does take back weeks that gave no plan and thinned no mat, passes over a plan that
  stopped with nothing carried out, and names the command. Tests compare a game that has `undo` in it
  with one in which those commands were never typed.
- The printed text, including the warnings, each pasture's effort, the share of lichen that a look
  gives, and that the head count adds up.
- That the libraries which read lines and lay out tables don't crash, even on a 10 MB line or on
  bytes that aren't text.
- The balance. Over a hundred seeds, a simple careful herder wins more often than not. Over ten,
  herders who overstock, sit out the ice or spend the reserves on ordinary winters always lose.
