fn change_on(fare: Fare) -> Int {
  var cow = Animal { is_female: true, age: 4, condition: 600, at: :pineheath }, rng = random.new(1)
  cow.live_on(fare, edit rng)
  cow.condition - 600
}

test "greens are better than feed, feed than lichen, and lichen than nothing" {
  expect change_on(Fare { greens: 100 }) > change_on(Fare { feed: 100 })
  expect change_on(Fare { feed: 100 }) > change_on(Fare { lichen: 100 })
  expect change_on(Fare { lichen: 100 }) > change_on(Fare {})
}

test "digging and insects cost condition" {
  expect change_on(Fare { lichen: 100, effort: 400 }) == change_on(Fare { lichen: 100 }) - 5
  expect change_on(Fare { greens: 100, insects: 100 }) == change_on(Fare { greens: 100 }) - 50
  expect change_on(Fare { feed: 100, effort: 2000 }) == change_on(Fare { feed: 100 })
}
