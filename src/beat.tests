const stage = Stage { air: :clear, spots: Spots.all_at(:stands), entourage: :yard, crew: none }
const still = Beat { spots: stage.spots }
const bring = Task { who: :awa, deed: :bring }
const distract = Task { who: :fatou, deed: :clear(:steward) }
const sing = Task { who: :yacine, deed: :clear(:entourage) }

test "Maam needs both an arm and an open gate" {
  expect still.next(stage, [], [distract]).maam == :street
  expect still.next(stage, [], [bring]).maam == :street
  expect still.next(stage, [], [bring, distract]).maam == :gate
}

test "a way stays open for two beats" {
  first = still.next(stage, [], [distract])
  expect first.next(stage, [], [bring]).maam == :gate
  expect first.next(stage, []).next(stage, [], [bring]).maam == :street
}

test "Maam waits at an obstacle, and goes on when it gives way" {
  waiting = still.next(stage, [], [bring, distract]).next(stage, []).next(stage, [])
  expect waiting.maam == :gate
  moving = waiting.next(stage, [], [sing])
  expect moving.maam == :yard and moving.spots.of(:awa) == :yard
  expect moving.next(stage, []).maam == :tunnel
}

test "a wave is given before its giver moves off, and lasts one beat" {
  waving = still.next(stage, [], [distract, Task { who: :fatou, deed: :wave }])
  expect waving.spots.of(:fatou) == :gate
  expect waving.signs.has(Sign { cue: :wave(:fatou), from: :stands })
  expect not waving.is_noticed(stage, :pape, :wave(:awa))
  expect not waving.next(stage, []).is_noticed(stage, :pape, :any_wave)
}

test "the banners hide the yard, except while the entourage makes way" {
  sign = Sign { cue: :any_wave, from: :yard }
  expect still.barrier(stage, :pape, sign) == :banners
  expect still.next(stage, [], [sing]).barrier(stage, :pape, sign) is none
}
