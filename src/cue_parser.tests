import ./cast { Deed, Helper }
import ./helpers { asks, expect_heard, first_evening, listening_for, read_line }
import ./phrases { lion, wordings }
import ./wording

fn read_cue(text: Str) -> Cue { parse(drums.words_of(text), first_evening) }

test "a word to listen for" {
  text = each(
    "I shout lion",
    "you shout 'Lion!'",
    "she hears me yell the word lion",
    "hears lion",
    "lion",
  )
  expect read_cue(text) == :word("lion")
}

test "the gate" {
  text = each(
    "the gate is clear",
    "the gate's open",
    "clear",
    "gate",
    "the coast is clear",
    "Fatou distracts the steward",
    "the steward is distracted",
    "the gate is clear for Maam",
  )
  expect read_cue(text) == :clear(:steward)
}

test "Maam on her way" {
  expect read_cue(each("maam", "he sees Grandmother coming", "he sees her", "Awa brings Maam"))
    == :maam_coming
  expect read_cue(each("yard", "she reaches the yard", "Maam is in the yard")) == :maam_at(:yard)
}

expect read_cue("I shout gate") == :word("gate")
expect read_cue("Maam is through the gate") == :maam_at(:gate)
expect read_cue("the entourage makes way") == :clear(:entourage)
expect read_cue("the tunnel is clear") == :clear(:entourage)
expect read_cue("the crowd parts") == :clear(:crowd)
expect read_cue("Pape waves") == :wave(:pape)
expect read_cue("he sees a wave") == :any_wave
expect read_cue("she hears the whistle") == :whistle
expect read_cue("Yacine sings") == :song
expect read_cue("Mbaye plays Maam's rhythm") == :drum

expect read_cue("I shout") fails :not_one_word
expect read_cue("I shout big lion") fails :not_one_word
expect read_cue("I give the signal") fails :not_one_word
expect read_cue("I shout help") fails :reserved("help")
expect read_cue("I wave") fails :hands_full
expect read_cue("my brother kneels") fails :procession_cue

test "a cue that nobody could agree on isn't guessed at" {
  text = each(
    "",
    "it rains",
    "pape",
    "the steward returns",
    "the yard is clear",
    "Fatou reaches the gate",
    "I reach the yard",
    "Maam is in the stands",
    "they make way",
  )
  expect read_cue(text) fails :no_cue
}

test "a cue is about the one who does something in it" {
  expect read_line("tell Awa to bring Maam when the steward makes way for Maam")
    == asks(:awa, [:on_cue(:bring, :clear(:steward))])
  expect read_line("tell Pape to whistle when Pape sees Awa wave")
    == asks(:pape, [:on_cue(:whistle, :wave(:awa))])
}

expect read_line("tell Pape to wave when the rival's entourage makes way")
  == asks(:pape, [:on_cue(:wave, :clear(:entourage))])

test "a cue is the same when the one who's to notice it is named" {
  set_time_limit(120s)
  for who in Helper.all {
    for (cue_text, cue) in phrases.cues {
      ["you", "see" | "hear", ..] = drums.words_of(cue_text) else continue
      for name in [who.title, who.role] {
        named = cue_text.replace("you see", "{name} sees").replace("you hear", "{name} hears")
        for line in wordings(who, "wave", named) { expect_heard(line, who, [:on_cue(:wave, cue)]) }
      }
    }
  }
}

test "whoever makes way is the cue, by the game's own name, and whoever it's for" {
  obstacle = each(Obstacle.all)
  for verb in ["makes way", "moves aside", "is clear"] {
    for tail in ["", "for Maam", "for Awa", "for my grandmother"] {
      for line in wordings(:pape, "wave", "{obstacle.title} {verb} {tail}") {
        expect_heard(line, :pape, [:on_cue(:wave, :clear(obstacle))])
      }
    }
  }
}

test "the whistle is still Pape's when someone is listening for WHISTLE" {
  game = listening_for(["whistle"])
  expect read_line("Yacine, sing when you hear the whistle", game)
    == asks(:yacine, [:on_cue(:clear(:entourage), :whistle)])
}

test "an agreed word changes no cue that's more than that word" {
  more: List<(Text, Cue)> = [
    ("it's clear", :clear(:steward)),
    ("you hear a whistle", :whistle),
    ("you hear the song", :song),
    ("you hear the drum", :drum),
    ("a wave", :any_wave),
  ]
  for (cue_text, cue) in phrases.cues + more {
    words = drums.words_of(cue_text)
    game = listening_for(words)
    meant = if words is [word] { Cue.word(word) } else { cue }
    expect (cue_text, parse(words, game)) == (cue_text, meant)
  }
}

test "an agreed word is the cue by itself, or when it's what is heard" {
  word = each("whistle", "clear", "gate", "maam", "drum", "lion")
  words = drums.words_of("{each("", "you hear", "she hears", "you hear me")} {word}")
  expect parse(words, listening_for([word])) == :word(word)
}

test "a promise that's typed just as the game says it back is the same promise" {
  set_time_limit(120s)
  var cues: List<Cue> = [lion, :any_wave, :whistle, :song, :drum, :maam_coming]
  cues += Helper.all.map(who => Cue.wave(who)) + Obstacle.all.map(obstacle => Cue.clear(obstacle))
  cues += [:maam_at(:gate), :maam_at(:yard), :maam_at(:tunnel), :maam_at(:ringside)]
  var tasks: List<(Helper, Deed)> = [
    (:awa, :bring),
    (:pape, :whistle),
    (:pape, :wave),
    (:awa, :shout("go")),
  ]
  tasks += Obstacle.all.map(obstacle => (obstacle.opener, Deed.clear(obstacle)))
  for (who, deed) in tasks {
    for cue in cues {
      for line in wordings(who, wording.deed(deed), "you {wording.sense(cue)} {wording.cue(cue)}") {
        expect_heard(line, who, [:on_cue(deed, cue)])
      }
    }
  }
}
