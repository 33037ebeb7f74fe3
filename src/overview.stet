// Where things stand, as `range` shows it and as play leaves it.
import ./calendar { Season }
import ./game { Game }
import ./plan { Plans }
import ./trouble
import ./views
import ./wording

pub fn of(state: Game, plans: Plans) -> Text {
  var lines: List<Text> = [views.range(state), "", views.status(state)]
  lines.append(wording.warnings(trouble.of(state)))
  if state.week.year() == 1 { lines.push("Advice: {advice(state.week.season())}") }

  due = plans.due(state.week)
  if not due.is_empty() { lines.push("Plan due: {wording.list_orders(due)}") }
  lines.join("\n")
}

// What a herder's season is for.
table advice(season: Season) -> Str {
  :autumn        => "The herd is at its fattest, and feed is cheap. Gather, and sell what the lichen can't carry."
  :autumn_winter => "Snow is coming. Move to Pineheath or Lakemoor, whichever has rested longer."
  :winter        => "If rain ices the usual pastures, fall back on Ravenwood, Highridge or feed."
  :spring_winter => "The snow is at its deepest. Cows that grow thin now will lose their calves."
  :spring        => "Calves come in week 3, and a journey is hard on them. Sunslope is the safest place."
  :spring_summer => "Grass is up. Keep the herd off the bare lichen, which its hooves would crush."
  :summer        => "The insects are at their worst. Whitefell and Gullcape give some relief."
  :autumn_summer => "The insects are fading. Fatten the cows for the rut, as on Cloudmire."
}
