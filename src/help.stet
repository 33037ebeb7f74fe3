// What a new player is told: the welcome, and the help that's part of it.
import ./game { Game }
import ./legacy
import ./overview
import ./plan { Plans }
import ./views

pub fn welcome(state: Game) -> Text {
  """
    EIGHT SEASONS OF REINDEER (seed {state.seed})

    In {views.years(state.years)} your daughter will take over the herd, and the range has to last for her.
    Your reindeer dig for lichen all winter, and it takes years to grow back. About one winter in
    three, rain on the snow locks the usual pastures under ice. Keep something back for those.

    {views.map(state)}

    {legacy.standing(state)}

    {text}

    {overview.of(state, Plans())}
    """
}

pub const text = """
  move (m) PASTURE    migrate with the animals at the camp. Each leg costs condition
  move (m) A or B     move to the better digging: bare, easy or hard alike, then severe, then LOCKED.
                      Between equals, the higher mat wins, and then A
  gather (g)          bring all the animals to the camp, and ask after strays
  sell (s) N KIND     sell cows, bulls or calves, in the week of a gathering
  keep N KIND         sell those over N, which may be 0
  buy (b) N           buy N tonnes of feed
  stock N             buy the fewest whole tonnes that bring the store to N or more
  feed (f) RATION     off, topup (what the camp's animals can't graze) or full
  plan SEASON ORDERS  replace a season's plan, or remove it with "plan SEASON none"
  plan                list your plans
  skip                drop the plan that's due, for this year
  next (n)            play to the end of the season, or until there's new trouble
  week (w)            play one week
  year (y)            play to the end of autumn-summer, with every report, or until there's new trouble
  undo                take back your last command that changed the game, within the limits below
  range (r)           every pasture's reindeer, food and snow
  look (l) PASTURE    one pasture, and the layers of its snow
  map                 how the pastures lie
  prices              what things cost and fetch
  goals               what you have to hand over, and how you stand
  help (?), quit
  A pasture's first letter is enough to name it.

  Digging of 520 or more at the camp is a trouble, whatever the feed. It's a new one if it turns severe.
  After a move, any warning about the new camp's digging or lichen is new, whatever the old camp had.
  If the debt warning is up, however old it is, next and year stop before the last week of autumn-winter.
  That's your last chance to sell. Typed in that week, they play it.

  A plan names its season in full, and has any orders from move to feed, with commas between them:
    plan autumn-winter gather, keep 200 cows, move pineheath or lakemoor
  It's due in that season's first week, and is given when next, week or year is about to play that week.
  Being already there, already gathered, or having nothing to sell or buy doesn't interrupt it. Any other
  refusal drops the rest, and stops you before the week. So does a new trouble that the plan leaves.
  Once given, cut short or skipped, it isn't due until next year, even if you replace it (but see undo).
  If a season's last week brings new trouble, year stops after the report, before the new season's plan.

  undo is free, and puts things as they were, luck included. It goes back one step, and can't be undone.
  It takes back any order that you typed, unless that ended the game. It takes back a next, week or year
  only if that gave no plan and left no mat any thinner. Most weeks of grazing do thin one, so they stand.
  It passes over lines that changed nothing, and over plan and skip, whose work stands.
  If it returns to an earlier week, a later plan that stopped with no order carried out comes due again.
  """
