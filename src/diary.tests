// A slow model of undo. It restates the rules in README.md, so it mustn't share the code that it
// checks.
import ./playing { Player }
import ./printed { nothing_taken_back, taken_back }

// It saves no game, but keeps the lines that count, and types them all into a new one after leaving
// out the last that changed it.
data Diary { seed: Int, lines: List<Text> = [], last_change: Size? = none }

fn Diary.replay(self) -> Player {
  var player = Player(@seed, years: 1)
  for line in @lines { _ = player.say(line) }
  player
}

const carried_out = ["You drive", "You gather", "The buyer pays", "You pay", "From now on"]

fn Diary.write(edit self, line: Str, said: Str) {
  if line is "week" | "next" | "year" or carried_out.any(start => said.starts_with(start)) {
    @last_change = @lines.size
    @lines.push(line)
  }
}

// What `undo` should print.
fn Diary.undo(edit self) -> Text {
  at = @last_change.take() else return nothing_taken_back
  var shorter = copy self
  line = shorter.lines.remove(at)
  var earlier = shorter.replay()
  today = @replay()
  for index, land in earlier.state().pastures {
    if land.lichen > today.state().pastures[index].lichen { return nothing_taken_back }
  }

  self = shorter
  taken_back(line) + earlier.say("range")
}

table Entry  | lines: Str {
  gather     | "gather"
  sell       | "gather;sell 60 cows"
  keep       | "keep 40 calves"
  move       | "move ravenwood"
  choose     | "move pineheath or lakemoor"
  buy        | "buy 40"
  feed_full  | "stock 35;feed full"
  feed_topup | "feed topup"
  idle       | "look r;map;prices;goals;help;dance;plan;skip"
  week       | "week"
  next       | "next"
  year       | "year"
  undo       | "undo"
}

test "after any undo, the game goes on as one in which the command was never typed" (
  seed: Int,
  entries: List<(Entry, Bool)>,
) {
  set_time_limit(120s)
  var player = Player(seed, years: 1), diary = Diary { seed }
  for (entry, is_regretted) in entries {
    commands = entry.lines + if is_regretted { ";undo" } else { "" }
    for line in commands.split(';') {
      said = player.say(line)
      if player.is_done { return }
      if line == "undo" { expect said == diary.undo() } else { diary.write(line, said) }
    }
  }

  var unerring = diary.replay()
  expect player.say("year") == unerring.say("year")
  expect player.state().herd == unerring.state().herd
    and player.state().pastures == unerring.state().pastures
  expect player.purse_and_store() == unerring.purse_and_store()
}
