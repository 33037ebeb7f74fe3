expect parse("  NEXT ") == :next
expect parse("look Raven") == :look(:ravenwood)
expect parse("look ravenwoods") fails Unclear { .. }
expect parse("look") fails Unclear { .. }
expect parse("next year") fails Unclear { .. }

test "a pasture's first letter names it" {
  place = each(Place.all)
  expect parse("look {place.title.first_bytes(1)}") == :look(place)
}

expect parse("m p") == :order(:move(:pineheath))
expect parse("gather") == :order(:gather)
