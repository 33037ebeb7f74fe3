# Reviews

## 2027-01-07, at 4d4cd00 (after `undo` was added)
Every input below is a new game with `--seed 1`, unless it says otherwise. `;` parts the lines.

### Bug: `undo` goes back a season, but next season's plan stays used up
    buy 60; feed full; plan autumn-winter sell 90 calves; next; next; undo
    plan autumn-winter gather, sell 90 calves; year

The first `next` plays autumn. The second stops at once, since the plan forgot to gather. `undo` says
`You take back: next`, and goes back to autumn, week 1. The player mends the plan and plays on.

- **Right answer:** the mended plan is given seven weeks later, as autumn-winter begins, and the game
  goes on into winter with -657 kr. That's what happens if the first `next` and the `undo` are left
  out, with or without the second `next`. TICKET.md says that the game must go on "just as if I'd
  never typed it", and README.md that a plan is given "as you play its season's first week".
- **What it did:** `plan` lists the mended plan, but `year` plays through autumn-winter without giving
  it, stopping, or saying that it's dropped. The game ends: `You owe 8,200 kr as winter begins. The
  trader takes the herd.` The player never typed `skip`.
- NOTES.md does say that a plan which stopped with nothing carried out "isn't due again", and the
  ticket that orders passed over "aren't tried again". That's fair within the same week. Here the date
  has gone back, the season is still ahead, and the plan that's lost is a new one.

### For the owner to decide
These follow README.md or NOTES.md, but could hurt a player.
1. **A slip of `w`, `n` or `y` usually can't be taken back**, though the ticket asks for any command
   (the open question in NOTES.md). `y; undo` plays 29 weeks, and then says only `There's nothing that
   you can take back.` Full feed is no sure cure, since a few animals drift off and graze: after
   `g; sell 130 calves; sell 100 cows; f full; stock 120`, no week of winter or spring-winter can be.
2. **The ticket's own slip stands if it's in a plan**, even when no week has passed.
   `plan autumn gather, sell 90 cows, sell 500 calves; next; undo` leaves 110 cows in week 1.
3. **`year` plays into a bankruptcy without stopping, if the debt warning was already up.**
   `buy 70; plan autumn-winter gather, sell 5 calves; year` warns once, at the purchase. The planned
   sale falls short, nothing says so, and the trader takes the herd.
4. **A plan made in its season's first week is given that same week**, and the reply to `plan` doesn't
   say so. `g; sell 60 calves; plan autumn gather, sell 60 calves; next` sells 120, with no `undo`.
5. **Two bad escapes from ice get no warning.** With `--seed 2`, after `g; sell 90 calves; n; m p; n; n`,
   `m l` doesn't say that Lakemoor is LOCKED too, and `f full` says that the animals "live on feed"
   with 0 t in store. The next `n` plays two weeks on the ice, which leaves them `fair (62)`.

### What else was tried, with no bug found
- 600 games of random commands, of up to four years. Each was replayed without the commands that were
  taken back (about 4,600), and again with plans, `next` and `year` typed out as orders and weeks. Two
  differed by the bug above, and four by a `skip` that outlasts `undo`, as NOTES.md says it does. All
  6,500 head counts, 3,800 snow pits and every purse added up.
- The ticket's first two cases, README.md's winning game, and a 1,000-year game, lost in year 17.
- Extreme integers as amounts, seed and years, bad options, capitals, CRLF, malformed
  plans, and a plan of 1.6 million orders (3 s).

### What README.md called proved
Each of these slips, made in a scratch copy of src/session.stet, left all 203 claims proved. The tests
caught all three, so README.md now calls those parts only tested.
- `give` throws away the result of a typed order.
- `skip` deletes the season's plan without recording the week, so a new plan is due in it at once.
- `pass_weeks` plays on after the game has ended, so a later season's plan can be given.

## 2027-01-08, at 1f74a14 (the range, the herd and the printed figures)
**No new bug found.** The review above tried `undo` and plans, so this one looked at the rest. That
review's bug is still there. `;` parts the lines, and each input is a new game.

### For the owner to decide
These follow README.md, NOTES.md or a ticket, but could hurt a player.
1. **`next` and `year` let the herd go hungry for months on `hard` snow.** Nothing warns until the
   animals dig up less than half of their food, or one in ten is starving. With `--seed 54`,
   `g; sell 90 calves; n; m p; y` plays on through winter, whose report has `down 31` and one starved.
   It stops in week 7 of spring-winter at `thin (35)`, down from `fat (87)`.
2. **`move A or B` takes nearly locked snow over easy digging, for 1% of mat.** With `--seed 32`,
   `g; sell 90 calves; n; m p; n; n; m l or r` goes to Lakemoor, 61% and `severe (921)`, and not to
   Ravenwood, 60% and `easy (395)`. It warns after the move, which `undo` can't take back in a plan.
3. **Nothing warns of a rut with no bulls.** With `--seed 1`, `g; keep 0 bulls; keep 40 calves; n; m p; y`
   plays the whole year, and no calf is born. The only sign is that the reports leave out "cows in calf".
4. **The years of rest can fall short, since drifting animals graze there too.** NOTES.md says that they
   assume no grazing, but the report doesn't. After one autumn and autumn-winter on Gullcape, `look`
   typically gave 8 years. For a careful herder who never camped there again, it took a median of 8.8
   and up to 11.6 (the 34 of 40 seeds in which it was back before the game ended).
5. **The game ends when the last animal strays**, though a gathering might find it. With `--seed 10`,
   `g; keep 0 bulls; keep 0 calves; keep 1 cow; y; y` ends in week 7 of winter, and charges the whole
   season's living. It only matters to a herd that's almost gone.

### What else was tried
- 2,000 games of random orders, played week by week, a quarter with herds of under ten. In all 32,000
  reports, the causes added up to the deaths. Wherever the game went on, the calves, condition and years
  of rest agreed with the overview and `look`. The warnings about snow and scattering matched `range`,
  the debt warning was up in the week before every bankruptcy, and `move A or B` picked by its rule.
- 400 ten-year games by a careful herder, who won 236, and eight of 300 years (under 2 s each). No mat
  grew in a cold season or shrank while LOCKED, calves came only in spring, and every three years had a
  storm. A usual winter pasture locked in 35% of years, as the welcome says, and both did in 25%.
- A real terminal with an arrow key and Ctrl-D, a driver that waits for each reply through pipes, and
  the game piped into itself. A byte-order mark, tabs, no-break spaces, `1,000`, no last line break and
  a 300 MB line. Input that's closed or a folder, and a full disk for output, each end with a message.

As the issue asked, what README.md calls proved wasn't checked again.
