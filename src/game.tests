const lion = Cue.word("lion")

fn arrangements() -> List<Act> {
  [
    :ask(:fatou, [:on_cue(:clear(:steward), lion)]),
    :ask(:awa, [:on_cue(:bring, :clear(:steward))]),
    :ask(:pape, [:on_cue(:wave, :maam_coming)]),
    :ask(:yacine, [:on_cue(:clear(:entourage), :maam_coming)]),
    :ask(:mbaye, [:on_cue(:clear(:crowd), :any_wave)]),
    :go(:gate),
  ]
}

// Plays these acts on the first evening, and then waits for the last turn.
fn before_last_word(acts: [Act]) -> Game {
  var game = Game.new(evening.first())
  for act in acts { _ = game.play(act) }
  while game.turn < drums.last_turn { _ = game.play(:wait) }
  game
}

test "the first evening is won by the agreed word, and not by silence" {
  var game = before_last_word(arrangements())
  var silent = copy game
  _ = game.play(:shout("lion"))
  _ = silent.play(:wait)
  expect game.is_won()
  expect silent.is_over() and not silent.is_won()
}

test "a rehearsal doesn't win, and doesn't use up any promise" {
  var game = Game.new(evening.first())
  for act in arrangements() + [:wait, :wait] { _ = game.play(act) }
  expect game.play(:shout("lion")).maam() == :ringside
  expect not game.is_won()
  _ = game.play(:shout("lion"))
  expect game.is_won()
}

test "asking takes you to the helper, and a post outlasts their errands" {
  game = before_last_word([:ask(:pape, [:stay]), :ask(:awa, [:post(:gate)])])
  expect game.you == :street
  expect game.stage().spots.of(:pape) == :tunnel and game.stage().spots.of(:awa) == :gate
}

test "forgetting releases one person from their promises" {
  game = before_last_word(arrangements() + [:ask(:pape, [:forget])])
  expect game.promises.map(promise => promise.task.who) == [:fatou, :awa, :yacine, :mbaye]
}

test "what can't be done is refused" {
  var game = Game.new(evening.first())
  expect game.play(:go(:yard)) fails :rites(:yard)
  expect game.play(:ask(:awa, [:now(:whistle)])) fails :cannot(:awa, :whistle)
  expect game.play(:ask(:awa, [:on_cue(:bring, :wave(:mbaye))])) fails :cannot(:mbaye, :wave)
  expect game.play(:ask(:fatou, [:stay])) fails :has_errands(:fatou)
  expect game.play(:ask(:pape, [:now(:wave), :post(:drums)])) fails :no_pass(:pape, :drums)
  expect game.play(:ask(:samba, [:now(:clear(:crew))])) fails :no_crew
  expect game.play(:ask(:awa, [:forget])) fails :nothing_promised(:awa)
}

test "you can talk beside the entourage if it came to you" {
  var game = Game.new(evening.first())
  for _ in 0..7 {
    _ = game.play(if game.turn == 7 { :go(:tunnel) } else { :wait })
  }

  expect game.stage().entourage == :tunnel and game.refusal(:go(:tunnel)) is none
}

test "the drums are slowed for one turn, once in an evening" {
  var game = Game.new(evening.first())
  game.slow()
  expect game.slow() fails :already_slowed
  expect (game.turn, game.room()) == (1, 18)
  _ = game.play(:wait)
  expect game.slow() fails :already_slowed
  expect (game.turn, game.room()) == (2, 14)
}

test "the drums aren't slowed for the last word" {
  var game = before_last_word([])
  expect game.slow() fails :last_word
  expect game.room() == 1
}
