# Eight Seasons of Reindeer

A herding game for the terminal. Move a reindeer herd around nine pastures, and save the
slow-growing lichen for the winters when ice locks the usual ones. In ten years your daughter takes
over. You win if she gets 180 cows, no debt, and at least 55% of a full lichen mat both on the usual
winter pastures and on the two reserves.

    stet build
    tmp/main                        # a new game
    tmp/main --seed 2 --years 3     # a shorter one. The same seed and commands give the same game

## Playing
Type one command on each line. The first year comes with advice for each season.

| Command | What it does |
|-|-|
| `move PASTURE` | Migrates with the animals at the camp, and leaves the others where they are |
| `gather` | Brings every animal to the camp, and some strays home |
| `sell N cows`, `bulls` or `calves` | Sells, in the week of a gathering |
| `buy N` | Buys N tonnes of feed |
| `feed off`, `topup` or `full` | Gives no feed, what the camp's animals can't graze, or all that they eat |
| `next`, `week` | Plays to the season's report, stopping early for new trouble, or plays one week |
| `range`, `map`, `look PASTURE` | Shows the pastures, how they lie, or one of them and its snow |
| `prices`, `goals`, `help`, `quit` | |

This game runs into ice in its first winter:

    printf 'gather\nsell 90 calves\nnext\nmove pineheath\nnext\nnext\nlook pineheath\n' | tmp/main --seed 2

It ends with the snow that the herd is standing on:

      Snow, from the top        Depth  Effort
      powder                   1.0 cm       1
      crust                    2.0 cm      80
      packed snow (7 layers)  12.4 cm      62
      ground ice               3.1 cm     930
    Digging: LOCKED (1073). An animal can dig up 0% of what it needs.

## What's proved
- A pasture's digging effort is the sum over the layers lying on it, and grazing and growth leave
  those layers alone. Harder snow never lets an animal dig up more, and locked snow gives nothing.
- Snow that's laid on a pack adds a layer and makes digging harder. A freeze leaves no slush, and
  never makes digging easier.
- A meal is no more than the pasture and the feed store hold, and is taken out of them. On a thick
  enough mat, the animals get all that the snow lets them reach.
- No order changes a pasture. A week adds at most 0.2% of a full lichen mat, and nothing outside the
  four growing seasons.
- The head count always equals the last report's, plus births and strays found, less sales, deaths
  and strays lost. Each report's figures lead from the previous count to the new one.
- An order that's refused changes nothing.

## What's only tested
- What a thaw does to the layers, and which weather brings a snowfall, a thaw or a freeze.
- That lichen does grow back, and in the years of rest that a report gives.
- Drifting, condition, the chances of births and deaths, prices and the endings.
- Reading commands, and the printed text, including that the printed head count adds up.
- That nothing you type crashes the game. Arithmetic and indexes that aren't proved safe are checked
  at run time.
- The balance. Over a hundred seeds, a simple careful herder wins more often than not. Over ten,
  herders who overstock, sit out the ice or spend the reserves on ordinary winters always lose.
