import codec
import sha256

expect deal(1).evening == evening.first()
expect deal(2).evening.crew is not none and deal(3).evening.air == :loudspeakers

fn layout(tonight: Evening) -> Text {
  rounds = Helper.all.map(who => "{tonight.round_of(who)}").join(" ")
  "{tonight.air} {tonight.crew?.name else "none"} {tonight.entourage} {rounds}"
}

test "every evening of the season is dealt, and no two are the same" {
  set_time_limit(180s)
  var seen = List<Evening>()
  for number in 1..=evening.season_length {
    tonight = deal(number).evening
    expect tonight.number == number and tonight.has_marshal == (number >= 10)
    seen.push_unique(Evening { ..tonight, number: 1, has_marshal: false })
  }

  expect seen.size == 99

  // This was taken before there was a marshal. A change to the planner can change what's dealt.
  expect codec.hex(sha256.sha256(seen.map(each => layout(each)).join("\n")))
    == "a1ebf2702b60d2e6124b89e3226fe7c20091aa45dd908543a75bcd8d2b0dfee5"
}
