expect deal(1).evening == evening.first()
expect deal(2).evening.crew is not none and deal(3).evening.air == :loudspeakers

test "every evening of the season is dealt, and no two are the same" {
  set_time_limit(180s)
  var seen = List<Evening>()
  for number in 1..=evening.season_length {
    tonight = deal(number).evening
    expect tonight.number == number
    seen.push_unique(Evening { ..tonight, number: 1, has_marshal: false })
  }

  expect seen.size == 99
}
