# Eight Seasons of Reindeer

This is a herding game for the terminal. You move a family's reindeer around a range of nine
pastures. All winter they dig through the snow for lichen, which takes years to grow back, and in
some winters ice seals the usual pastures. Your task is to keep the herd fed and still leave a range
that your daughter can live on when she takes over in ten years.

Build the game, and then start it:

    stet build
    tmp/main

`--years 3` makes a game of another length, and `--seed 2` picks its weather and luck. The same seed
and commands always give the same game.

## The words that the game uses
- The **camp** is the pasture where your family is. Animals drift away from it, toward food and away
  from insects, and only those at the camp follow you or get bought feed.
- A **mat** is the lichen on one pasture, shown as a percentage of the most that can grow there. A
  mat under 55% needs rest. While it's under 40% it's too thin to fill an animal, and the pasture is
  **ruined**. The years of rest that the game gives assume no grazing, even by drifting animals.
- **Effort** is a number for how hard it is to dig through a pasture's snow, added up over its layers.
  The digging is *easy* while the snow lets an animal reach all that it needs, *hard* while it can
  reach at least half, *severe* below that, and *LOCKED* when it can reach nothing.
- **Condition** is how fat the animals are, out of 100.
- A **trouble** is something that needs your attention, such as a starving herd. The game warns of
  each on a line that begins with `!`.
- An **order** is a command that acts on the herd or its feed. Orders take no time.

A year has 52 weeks, in eight seasons: autumn, autumn-winter, winter, spring-winter, spring,
spring-summer, summer and autumn-summer. Each ends with a report on the herd and the pastures.

## How to win
You win if you meet all five goals when your daughter takes over:
1. You have at least 180 cows.
2. Pineheath and Lakemoor, the usual winter pastures, together have at least 55% of their full mats.
3. So do Ravenwood and Highridge, the small reserves that are less apt to ice over.
4. No pasture is ruined.
5. You have no debt.

You lose at once if you have no animals left, or if you owe the trader more than 8,000 kr (crowns) as
winter begins.

## An ordinary year
Start a game of one year with `tmp/main --seed 1 --years 1`. It opens with a map, the goals, the help
and an overview of the pastures and the herd. In the first year, each overview has advice for the
season. Type one command on each line.

The herd is fat and has grass to eat, so let the autumn pass. Then gather the animals, sell the calves
that the lichen can't carry, and move to a winter pasture:

    next
    gather
    sell 80 calves
    move pineheath

The game answers those three orders like this:

    You gather 199 cows, 20 bulls, 128 calves for 250 kr.

    The buyer pays 7,693 kr, so your purse is at 10,943 kr. You keep 199 cows, 20 bulls, 48 calves.

    You drive 267 reindeer 1 leg to Pineheath.

Stay there for the three snowy seasons. Then take the herd to Sunslope to calve, to Gullcape to escape
the insects, and to Cloudmire to fatten:

    next
    next
    next
    gather
    move sunslope
    next
    move gullcape
    next
    next
    move cloudmire
    next

The year is up, and the game ends:

    After 1 year, your daughter takes over the herd.
    She has good cows, and lichen for the winter when the ice comes.
    The range will last. You win.

## A winter with ice
Not every winter is so kind. Run this from the shell:

    printf 'gather\nsell 90 calves\nnext\nmove pineheath\nnext\nnext\nlook pineheath\n' | tmp/main --seed 2

Rain freezes under the snow, so the last `next` stops early with a warning. The `look` ends with the
snow that the herd is standing on:

      Snow, from the top        Depth  Effort
      powder                   1.0 cm       1
      crust                    2.0 cm      80
      packed snow (7 layers)  12.4 cm      62
      ground ice               3.1 cm     930
    Digging: LOCKED (1073). An animal can dig up 0% of the lichen that it needs.

Now you have to move to a reserve, or buy feed.

## Commands
The first eight are the orders. `help` also gives the short forms, such as `m p` for `move pineheath`.

| Command | What it does |
|-|-|
| `move PASTURE` | Migrates with the animals at the camp, and leaves the others where they are |
| `move A or B` | Moves to the better digging: bare, easy or hard alike, then severe, then LOCKED. Between equals, the higher mat wins, and then A |
| `gather` | Brings every animal to the camp, and some strays home |
| `sell N cows`, `bulls` or `calves` | Sells, in the week of a gathering |
| `keep N cows`, `bulls` or `calves` | Sells those over N |
| `buy N` | Buys N tonnes of feed |
| `stock N` | Buys the fewest whole tonnes that bring the store to N or more |
| `feed off`, `topup` or `full` | Sets the ration: no feed, what the camp's animals can't graze, or all that they eat |
| `next`, `week` | Plays to the season's report, stopping early for new trouble, or plays one week |
| `year` | Plays to the end of autumn-summer, with every report, stopping early for new trouble |
| `plan SEASON ORDER, ORDER, ...` | Replaces a season's plan |
| `plan SEASON none`, `plan`, `skip` | Removes a plan, lists them all, or drops the one that's due for this year |
| `undo` | Takes back your last command that changed the game, within the limits below |
| `range`, `map`, `look PASTURE` | Shows the overview, how the pastures lie, or one of them and its snow |
| `prices`, `goals` | Shows what things cost and fetch, or how you stand against the goals |
| `help`, `quit` | Lists the commands, or leaves the game |

### Plans
A plan is a list of orders for one season. It's given each year as you play that season's first week.
If an order can't be carried out, or the plan leaves a new trouble, you stop to rethink it. So you can
set the round once, and then type `year` until something needs you. This also wins with
`--seed 1 --years 1`:

    plan autumn move birchvale
    plan autumn-winter gather, keep 200 cows, keep 16 bulls, keep 50 calves, move pineheath or lakemoor
    plan spring gather, move sunslope
    plan spring-summer move gullcape
    plan autumn-summer move cloudmire
    year

### When play stops for trouble
The game warns you when the camp's snow or thin lichen keeps the animals from filling up, when feed is
running out, when one animal in ten is starving, when most of the herd is away from the camp, and
when your debts would lose you the herd.

`next` and `year` stop for a new trouble, which is one that wasn't there when the weeks began to pass.
`year` judges that afresh in each season. There are three finer points.
- An effort of 520 or more at the camp is a trouble, whatever the feed. Once the digging is severe or
  LOCKED, a stronger warning shows instead. Worsening to that is new trouble, and easing from it isn't.
  Snow that goes from severe to hard and back within one `next` doesn't stop it.
- After a move, any warning about the new camp's digging or thin lichen is new, whatever the old camp
  had.
- If the debt warning is up, however old it is, `next` and `year` stop before the last week of
  autumn-winter. That's your last chance to sell. If you type them in that week, they play it.

### Taking back a slip
`undo` is free, and puts things as they were, luck included. It goes back one step, and can't itself
be taken back. It passes over lines that changed nothing, and over `plan` and `skip`, whose work
stands. Once the game has ended, it takes nothing back.

You can take back any order that you typed. You can take back a `next`, `week` or `year` only if it
gave no plan and left no mat any thinner, because a plan is given only once a year and lichen comes
back only by growing. Otherwise there's nothing to take back, not even the order before it. Most weeks
of grazing do thin a mat, so mend a slip before you play on.

A `year` that reached a plan can't be taken back, even if none of its orders was carried out. But a
command that stops at a plan straight away, with no week played and no order carried out, has changed
nothing, so `undo` passes over it. If `undo` then returns to an earlier week, that season's plan is due
again when you reach it. An `undo` within the same week brings back no plan.

## What's proved
The code states these rules as claims, and `stet prove` shows that they hold for every input, within
the limits in the next section.
- **Digging.** A pasture's effort is the sum over the layers lying on it. That effort limits what
  the animals there dig up, and is the one that they pay for in condition. Harder snow never gives
  more food, or makes the same meal cost less. Locked snow gives nothing.
- **Snow.** Each week, every pasture's layers change by just that week's snowfall, thaw or freeze.
  Every snowfall adds a layer. Every thaw melts from the top, and leaves slush on any snow that
  outlasts it. A cold week never makes digging easier, and after a thaw that left slush it makes it
  harder.
- **Food.** A meal is no more than the pasture and the feed store hold, and is taken out of them.
  The animals on a pasture live on their share of that meal and no more, and only those at the camp
  get feed. On a mat of 40% or more that holds a week's food for them, they get all that the snow
  lets them reach until they're full, whatever the ration.
- **Lichen.** No order changes a pasture. Whatever is typed, a mat gains at most 0.2% of a full mat
  for each week that passes. A week adds nothing unless it's in the four seasons from spring-summer to
  autumn, and then it does add to a mat that's under 90% and has no animals on it. `undo` adds to no mat.
- **The head count** always equals the last report's, plus births and strays found, less sales,
  deaths and strays lost. Each report's figures lead from the previous count to the new one. A sale
  is booked for the number ordered. Births are booked only at the calving, one for each cow that
  gives birth. A report or a sale that's taken back no longer counts.
- **Orders.** An order is obeyed, once, unless one of the game's reasons for refusing it applies. A
  move takes the camp and the animals at it, and a ration is set as ordered. `keep`, `stock` and
  `move A or B` are obeyed or refused like the sale, purchase or move that they stand for. A choice
  never takes severe or LOCKED snow over better, or LOCKED over severe. A refused order, a look or a
  line that isn't understood leaves the game as it was.
- **Plans.** Making, listing or skipping a plan costs nothing. The only orders that you didn't type
  are those of a plan that's due, in its season's first week. They're given in turn, once each, and
  stop if one of them ends the game. Once any of a plan's orders is carried out, nothing that you type
  makes one due in that week again, even `undo`. One that stopped with nothing carried out only comes
  back if `undo` returns to an earlier week. No plan is used up for a week that's still ahead, unless
  you skipped it. A line that isn't understood keeps the old plans.
- **Undo.** An order that you type and that's obeyed can be taken back straight afterward, unless it
  ends the game. `undo` either leaves the game alone, or puts it back as it was just before the last
  command that changed it, luck included. It never changes a plan's orders. It goes one step only, and
  reopens no game that has ended. Looks, refused orders, `plan`, `skip` and lines that aren't
  understood don't change what it would take back.
- **Warnings about snow.** One is up just when the camp's snow keeps a fifth or more of their food
  from the animals, and it's the one about "less than half" just when that's so.
- **Debt.** The trader takes the herd just when the family owes more than its credit limit as winter
  begins. That only happens on a command that you typed in the last week of autumn-winter, with the debt
  warning up. This proof leaves out `undo`, which only puts back a game that you've already had.
- **The verdict.** The ending says "You win." just when you reach the handover with all five goals
  met, so never with a ruined pasture, and otherwise "You lose." You reach the handover once the
  years are up, if you have animals left and the trader hasn't taken them.
- **Ruin.** A pasture is ruined just when its mat is under 40%, and the goal for the thinnest mat is
  missed just when a pasture is ruined. The thinnest mat is the first, in the order of `range`, with
  the lowest whole percent.
- **Crashes.** Reading a command never crashes. The game's own arithmetic and indexes are safe,
  apart from the totals that are checked at run time.

## Where the proofs stop
- Digging and meals are proved up to each animal's condition just after it eats, and it gets no other
  meal that week. That the rest of the week leaves its condition alone is only tested.
- What an order does to the game is proved. That play then goes on from the changed game is only
  tested, whether you typed the order or planned it.
- The proofs take the week's weather, the calendar, the credit limit of 8,000 kr and the tables of
  snow, pastures and animals as given. Those are tested, or are the game's own choices.
- The proofs start from the command that a line was read as, and end at the figures that are to
  be printed. Of the game's words, only the verdict's are proved.

## What's checked at run time
The purse has room for ten trillion crowns, and the counts of weeks, animals and kilograms for 2^56.
Passing either would stop the game, but no game is played for that long.

## What's only tested
`stet test --scripts` tries each of these on examples or on generated games, but none is proved.
- The weather that a seed brings, and that the snow is gone by the end of summer.
- That lichen comes back in the years of rest that a report gives, if nothing grazes it.
- Drifting, the cost of journeys and gatherings, the chances of births, deaths and strays, which
  cause a loss is put down to, and prices.
- That the printed goals, the season's report and the ending agree with `range` on which pastures
  are ruined, and that the ending is shown when the game is over.
- Which command a line is read as, how far `next`, `week` and `year` play, and that blank lines are
  ignored.
- Which troubles count as new, after a week, a move or a plan, and that a ration says when the store
  is empty.
- That the same orders in the same weeks give the same herd, purse and pastures. A test holds the
  figures for three games.
- That a plan is kept as you typed it and comes due every year, and which refusals and troubles stop it.
- That a skipped plan stays skipped for the year, and that no plan is begun once the game has ended.
- That a game played by plans and `year` is the one that you'd get by typing the same orders. Tests
  compare its words, herd, purse, store and pastures with those of a player who types it all by hand.
- That `undo` does take back weeks that gave no plan and thinned no mat, passes over a plan that
  stopped with nothing carried out, and names the command. Tests compare a game that has `undo` in it
  with one in which those commands were never typed.
- The printed text, including the warnings, the prices, each pasture's effort, the share of lichen that a look
  gives, and that the head count adds up.
- That the libraries which read lines and lay out tables don't crash, even on a 10 MB line or on
  bytes that aren't text.
- The balance. Over a hundred seeds, a simple careful herder wins more often than not. Over ten,
  herders who overstock, sit out the ice or spend the reserves on ordinary winters always lose.
