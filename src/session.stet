// Answers each line that the player types.
import ./command { Command }
import ./game { Game }
import ./views

pub data Reply { text: Text, is_last: Bool = false }

const help = """
  next (n)            play to the end of the season
  week (w)            play one week
  range (r)           every pasture's reindeer, food and snow
  look (l) PASTURE    one pasture, and the layers of its snow
  help (?), quit
  A pasture's first letter is enough to name it.
  """

pub fn welcome(game: Game) -> Text {
  "EIGHT SEASONS OF REINDEER (seed {game.seed})\n\n{overview(game)}"
}

fn overview(game: Game) -> Text { "{views.range(game)}\n\n{views.status(game)}" }

pub fn answer(edit game: Game, line: Str) -> Reply {
  wish = command.parse(line) catch e { return Reply { text: e.advice } }
  text: Text = match wish {
    :next => play(edit game, is_one_week: false)
    :week => play(edit game, is_one_week: true)
    :range => overview(game)
    :look(place) => views.look(game, place)
    :help => help
    :quit => return Reply { text: "You leave the herd to the wind. Farewell.", is_last: true }
  }

  Reply { text, is_last: game.is_over() }
}

fn play(edit game: Game, is_one_week: Bool) -> Text {
  while game.pass_week() is none and not is_one_week {}
  if game.is_over() { "The game is over." } else { overview(game) }
}
