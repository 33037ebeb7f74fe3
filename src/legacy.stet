// What the next generation needs, and how the family is judged at the handover.
import unicode
import ./game { Game }
import ./pasture { Pasture }
import ./places { Place }
import ./views

// `least` is in the unit that `measure` gives.
pub table Goal   | title: Str                          | least: Int {
  cows           | "Cows"                              | 180
  usual_lichen   | "Lichen on Pineheath and Lakemoor"  | pasture.healthy_percent
  reserve_lichen | "Lichen on Ravenwood and Highridge" | pasture.healthy_percent
  thinnest_mat   | "Thinnest mat"                      | pasture.thin_percent
  purse          | "Purse"                             | 0
}

pub fn Goal.measure(self, state: Game) -> Int {
  match self {
    :cows => state.herd.count(:cow)
    :usual_lichen => lichen_percent(state, :pineheath, :lakemoor)
    :reserve_lichen => lichen_percent(state, :ravenwood, :highridge)
    :thinnest_mat => thinnest(state).lichen_percent()
    :purse => state.crowns
  }
}

pub fn Goal.is_met(self, state: Game) -> Bool { @measure(state) >= @least }

// Two pastures' lichen, as a percentage of their full mats together.
fn lichen_percent(state: Game, first: Place, second: Place) -> Int {
  lichen = state.pasture(first).lichen + state.pasture(second).lichen
  lichen * 100 / (pasture.full_mat(first) + pasture.full_mat(second))
}

// Of pastures that show the same whole percent, this is the first.
fn thinnest(state: Game) -> read Pasture {
  state.pastures.min_by(land => land.lichen_percent()) else panic("the range has nine pastures")
}

pub fn is_won(state: Game) -> Bool {
  state.ending() == game.Ending.handover and Goal.all.all(goal => goal.is_met(state))
}

// How things stand against each goal.
pub fn standing(state: Game) -> Text {
  var rows: List<List<Text>> = [["To hand over", "Needed", "You have"]]
  for goal in Goal.all {
    mark: Text = if goal.is_met(state) { "" } else { "SHORT" }
    rows.push([
      label(goal, state),
      amount(goal, goal.least),
      amount(goal, goal.measure(state)),
      mark,
    ])
  }

  unicode.format_table(rows, [:left, :right, :right]).trim_end()
}

fn label(goal: Goal, state: Game) -> Text {
  if goal == :thinnest_mat { "{goal.title} ({thinnest(state).place.title})" } else { goal.title }
}

fn amount(goal: Goal, value: Int) -> Text {
  match goal {
    :cows => "{value}"
    :usual_lichen | :reserve_lichen | :thinnest_mat => "{value}%"
    :purse => views.crowns(value)
  }
}

pub fn epilogue(state: Game, ending: game.Ending) -> Text {
  story: Text = match ending {
    :no_herd => "The last of your reindeer is gone, and there's nothing to hand on."
    :bankrupt =>
      "You owe {views.crowns(-state.crowns)} as winter begins. The trader takes the herd."
    :handover => {
      var lines: List<Text> = [
        "After {views.years(state.years)}, your daughter takes over the herd.",
      ]
      for goal in Goal.all {
        if not goal.is_met(state) { lines.append(regrets(goal, state)) }
      }

      if is_won(state) {
        lines.push("She has good cows, and lichen for the winter when the ice comes.")
      }

      lines.join("\n")
    }
  }

  verdict = if is_won(state) { "The range will last. You win." } else { "You lose." }
  "=== The end ===\n{standing(state)}\n\n{story}\n{verdict}"
}

// What the handover says of a goal that was missed.
fn regrets(goal: Goal, state: Game) -> List<Text> {
  match goal {
    :cows => ["There are too few cows to keep a family."]
    :usual_lichen => ["The winter pastures are worn, and she'll spend her youth waiting for them."]
    :reserve_lichen => ["The reserves are eaten down, and she'll dread every winter rain."]
    :thinnest_mat => state.pastures.filter(land => land.is_ruined()).map(ruin_line)
    :purse => ["Her first calves will go to pay your debts."]
  }
}

fn ruin_line(land: Pasture) -> Text {
  "{land.place.title} is ruined, and needs {views.years(land.years_of_rest())} of rest."
}
