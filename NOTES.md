# Notes

## Open questions about the spec
- How long is a generation, and when has the range lasted? The spec doesn't say. A game is ten years
  unless the player asks for another length, and README.md lists what has to be handed over.
- Should a game be saved? The spec doesn't ask for it, so the program touches no files.

## Rules that must always hold
1. How hard my reindeer have to dig depends only on the snow layers lying on their own pasture.
2. Every snowfall, thaw and freeze leaves its mark in those layers, and neither a snowfall nor a
   freeze ever makes the digging easier.
3. My reindeer never eat more than is there, on the ground or in the feed store.
4. Grazed lichen comes back only by slow growth. Nothing that I do brings it back sooner.
5. Births, sales, deaths and strays explain every change in my head count.
6. An order that's refused costs me nothing, and nothing that I type crashes the game.
