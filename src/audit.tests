// Types anything at all, and checks the land, the store and the head count after every line.
import ./animal
import ./feed
import ./game { Game }
import ./places { Place }
import ./playing { Player }
import ./printed

type Count = Int where 1 <= it <= 400
type Weeks = Int where 1 <= it <= 30

type Action =
  | move(Place)
  | gather
  | sell(Count, animal.Kind)
  | buy(Int)
  | feed(feed.Ration)
  | look(Place)
  | wait(Weeks)
  | next
  | year
  | scribble(Text)

fn Action.lines(self) -> List<Text> {
  match self {
    :move(place) => ["move {place.name}"]
    :gather => ["gather"]
    :sell(count, kind) => ["gather", "sell {count} {kind.many}"]
    :buy(tonnes) => ["buy {tonnes}"]
    :feed(ration) => ["feed {ration.name}"]
    :look(place) => ["look {place.name}", "map", "range", "goals"]
    :wait(weeks) => List.filled(weeks, "week")
    :next => ["next"]
    :year => ["year"]
    :scribble(text) => [text]
  }
}

fn play_and_audit(seed: Int, actions: [Action]) {
  var player = Player(seed, years: 2), reported = 350, reported_by_week = Map<Int, Int>()
  for line in actions.flat_map(action => action.lines()) {
    before = copy player.state()
    reported_by_week[before.week.number] = reported
    shown = player.enter(line)
    state = player.state()
    expect not shown.is_empty() and not shown.ends_with("\n")
    if state.week == before.week { expect state.pastures == before.pastures }

    // A scribble may happen to be `undo`, whose reports no longer count, or to make a plan, whose
    // orders are mixed in with the weeks.
    (is_taken_back, has_plan) = (shown.starts_with("You take back"), shown.contains("Plan: "))
    if is_taken_back {
      reported = reported_by_week.get(state.week.number) else panic("a line was typed that week")
    } else if not has_plan {
      audit_store(before, state)
    }

    // The printed reports follow on from each other, and the last one leads to today's book.
    counts = printed.head_counts(shown)
    for count in counts {
      expect count.opening == reported and count.adds_up()
      reported = count.closing
    }

    // Only `year` plays on after a report, and then its last week has brought trouble.
    has_played_on = shown.contains("before the year's end") and state.week.of_season() > 1
    if not (counts.is_empty() or has_played_on or has_plan) { expect reported == state.herd.size() }
    expect state.herd.book.opening == reported
    if player.is_done { return }
  }
}

fn audit_store(before: Game, after: Game) {
  if after.store.kilograms > before.store.kilograms { expect after.crowns < before.crowns }
  if after.week.number == before.week.number + 1 {
    expect after.store.kilograms == before.store.kilograms - after.fed_last_week
    expect after.fed_last_week <= before.herd.appetite_at(before.camp)
  }
}

test "whatever is typed, only time changes the land, only buying fills the store, and reports add up" (
  seed: Int,
  actions: List<Action>,
) {
  set_time_limit(120s)
  play_and_audit(seed, actions)
}

test "the reports add up when year plays on past the last of them" { play_and_audit(0, [:year]) }

test "the reports add up after one is taken back, and around a plan's sale" {
  lines = [
    "buy 55",
    "feed full",
    "next",
    "undo",
    "plan autumn-winter g, s 9 cows, s 999 cows",
    "y",
    "y",
  ]
  play_and_audit(1, lines.map(line => Action.scribble(line)))
}
