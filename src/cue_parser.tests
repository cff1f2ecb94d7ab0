import ./helpers { first_evening }

fn cue(text: Str) -> Cue { parse(drums.words_of(text), first_evening) }

test "a word to listen for" {
  text = each(
    "I shout lion",
    "you shout 'Lion!'",
    "she hears me yell the word lion",
    "hears lion",
    "lion",
  )
  expect cue(text) == :word("lion")
}

test "the gate" {
  text = each(
    "the gate is clear",
    "the gate's open",
    "clear",
    "gate",
    "the coast is clear",
    "Fatou distracts the steward",
    "the steward is distracted",
    "the gate is clear for Maam",
  )
  expect cue(text) == :clear(:steward)
}

test "Maam on her way" {
  expect cue(each("maam", "he sees Grandmother coming", "he sees her", "Awa brings Maam"))
    == :maam_coming
  expect cue(each("yard", "she reaches the yard", "Maam is in the yard")) == :maam_at(:yard)
}

expect cue("I shout gate") == :word("gate")
expect cue("Maam is through the gate") == :maam_at(:gate)
expect cue("the entourage makes way") == :clear(:entourage)
expect cue("the tunnel is clear") == :clear(:entourage)
expect cue("the crowd parts") == :clear(:crowd)
expect cue("Pape waves") == :wave(:pape)
expect cue("he sees a wave") == :any_wave
expect cue("she hears the whistle") == :whistle
expect cue("Yacine sings") == :song
expect cue("Mbaye plays Maam's rhythm") == :drum

expect cue("I shout") fails :not_one_word
expect cue("I shout big lion") fails :not_one_word
expect cue("I give the signal") fails :not_one_word
expect cue("I shout help") fails :reserved("help")
expect cue("I wave") fails :hands_full
expect cue("my brother kneels") fails :procession_cue

test "a cue that nobody could agree on isn't guessed at" {
  text = each(
    "",
    "it rains",
    "pape",
    "the steward returns",
    "the yard is clear",
    "Fatou reaches the gate",
    "I reach the yard",
    "Maam is in the stands",
    "they make way",
  )
  expect cue(text) fails :no_cue
}

expect reject_negatives(["gate", "isnt", "clear"]) fails :negative("isnt")
test "a negative can still be a word to shout" { reject_negatives(["i", "shout", "never"]) }
