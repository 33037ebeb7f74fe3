fn Game.pass_season(edit self) -> Review {
  loop {
    if @pass_week() is some(review) { return review }
  }
}

test "each season's book opens where the last one closed" {
  var game = Game(1, 1), count = 350
  for season in calendar.Season.all {
    review = game.pass_season()
    book = review.book
    expect review.week.season() == season and book.opening == count
    count += book.born + book.returned - book.sold - book.died() - book.strayed
    expect game.herd.size() == count
  }

  expect game.is_over()
}

test "under snow, the lichen that's gone is the lichen that was eaten" {
  var game = Game(1, 1)
  _ = game.pass_season()
  _ = game.pass_season()
  before = game.pastures.sum(land => land.lichen)
  eaten = game.pass_season().tally.lichen_eaten
  expect eaten > 0 and game.pastures.sum(land => land.lichen) == before - eaten
}
