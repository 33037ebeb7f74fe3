// What the next generation needs, and how the family is judged at the handover.
import unicode
import ./game { Game }
import ./pasture { Pasture }
import ./places { Place }
import ./snow
import ./views

// `least` is in the unit that `measure` gives.
pub table Goal   | title: Str                          | least: Int {
  cows           | "Cows"                              | 180
  usual_lichen   | "Lichen on Pineheath and Lakemoor"  | pasture.healthy_percent
  reserve_lichen | "Lichen on Ravenwood and Highridge" | pasture.healthy_percent
  thinnest_mat   | "Thinnest mat"                      | pasture.thin_percent
  purse          | "Purse"                             | 0
}

pub fn Goal.measure(self, state: Game) -> Int {
  match self {
    :cows => state.herd.count(:cow)
    :usual_lichen => lichen_percent(state, :pineheath, :lakemoor)
    :reserve_lichen => lichen_percent(state, :ravenwood, :highridge)
    :thinnest_mat => thinnest(state).lichen_percent()
    :purse => state.crowns
  }
}

pub fn Goal.is_met(self, state: Game) -> Bool {
  // The goals judge ruin as a report and the handover do.
  claim if self == :thinnest_mat { result == not state.pastures.any(land => land.is_ruined()) }

  @measure(state) >= @least
}

// Two pastures' lichen, as a percentage of their full mats together.
fn lichen_percent(state: Game, first: Place, second: Place) -> Int {
  lichen = state.pasture(first).lichen + state.pasture(second).lichen
  lichen * 100 / (pasture.full_mat(first) + pasture.full_mat(second))
}

fn thinnest(state: Game) -> read Pasture {
  claim never panics
  claim result == state.pasture(result.place)
  claim every land in state.pastures { result.lichen_percent() <= land.lichen_percent() }

  // Of pastures that show the same whole percent, it's the first.
  claim every earlier in 0..Int(result.place) {
    result.lichen_percent() < state.pastures[earlier].lichen_percent()
  }

  state.pastures.min_by(land => land.lichen_percent()) else panic("the range has nine pastures")
}

spec fn is_healthy_pair(first: Pasture, second: Pasture) -> Bool {
  full = pasture.full_mat(first.place) + pasture.full_mat(second.place)
  (first.lichen + second.lichen) * 100 >= full * 55
}

pub fn is_won(state: Game) -> Bool {
  spec meets_goals = state.herd.count(:cow) >= 180
    and is_healthy_pair(state.pasture(:pineheath), state.pasture(:lakemoor))
    and is_healthy_pair(state.pasture(:ravenwood), state.pasture(:highridge))
    and not state.pastures.any(land => land.is_ruined())
    and state.crowns >= 0
  claim result == (state.ending() == game.Ending.handover and meets_goals)

  // A winner hands on no mat that's too thin to fill an animal: only the snow limits what it gives.
  claim if result {
    every land in state.pastures { land.lichen_share() == snow.reach(land.snow.effort()) }
  }

  state.ending() == game.Ending.handover and Goal.all.all(goal => goal.is_met(state))
}

// How things stand against each goal.
pub fn standing(state: Game) -> Text {
  var rows: List<List<Text>> = [["To hand over", "Needed", "You have"]]
  for goal in Goal.all {
    mark: Text = if goal.is_met(state) { "" } else { "SHORT" }
    rows.push([
      label(goal, state),
      amount(goal, goal.least),
      amount(goal, goal.measure(state)),
      mark,
    ])
  }

  unicode.format_table(rows, [:left, :right, :right]).trim_end()
}

fn label(goal: Goal, state: Game) -> Text {
  if goal == :thinnest_mat { "{goal.title} ({thinnest(state).place.title})" } else { goal.title }
}

fn amount(goal: Goal, value: Int) -> Text {
  match goal {
    :cows => "{value}"
    :usual_lichen | :reserve_lichen | :thinnest_mat => "{value}%"
    :purse => views.crowns(value)
  }
}

pub fn epilogue(state: Game, ending: game.Ending) -> Text {
  claim result.ends_with(if is_won(state) { "You win." } else { "You lose." })

  story: Text = match ending {
    :no_herd => "The last of your reindeer is gone, and there's nothing to hand on."
    :bankrupt =>
      "You owe {views.crowns(-state.crowns)} as winter begins. The trader takes the herd."
    :handover => {
      var lines: List<Text> = [
        "After {views.years(state.years)}, your daughter takes over the herd.",
      ]
      for goal in Goal.all {
        if not goal.is_met(state) { lines.append(regrets(goal, state)) }
      }

      if is_won(state) {
        lines.push("She has good cows, and lichen for the winter when the ice comes.")
      }

      lines.join("\n")
    }
  }

  verdict = if is_won(state) { "The range will last. You win." } else { "You lose." }
  "=== The end ===\n{standing(state)}\n\n{story}\n{verdict}"
}

// What the handover says of a goal that was missed.
fn regrets(goal: Goal, state: Game) -> List<Text> {
  match goal {
    :cows => ["There are too few cows to keep a family."]
    :usual_lichen => ["The winter pastures are worn, and she'll spend her youth waiting for them."]
    :reserve_lichen => ["The reserves are eaten down, and she'll dread every winter rain."]
    :thinnest_mat => state.pastures.filter(land => land.is_ruined()).map(ruin_line)
    :purse => ["Her first calves will go to pay your debts."]
  }
}

fn ruin_line(land: Pasture) -> Text {
  "{land.place.title} is ruined, and needs {views.years(land.years_of_rest())} of rest."
}
