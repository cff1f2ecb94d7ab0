import ./arena { Place }
import ./cast { Cue, Helper, Obstacle }
import ./drums
import ./game { Favor }
import ./grammar
import ./helpers { asks, expect_heard, expect_refused, reading }
import ./phrases { wordings }

fn askers_that_take(line: Str) -> List<Asker> {
  words = drums.words_of(line)
  Asker.all.filter(asker => is_shouted(words, words.size - 1, asker))
}

test askers_that_take {
  "lion"                  => []
  "wave lion"             => []
  "shout lion"            => [:key_word, :cue_end, :reason, :second_name, :negative, :comma]
  "shout call shout lion" => [:key_word, :cue_end, :reason, :second_name, :negative, :comma]
  "shout call lion"       => [:negative, :comma]
  "the drum call lion"    => [:negative, :comma]
  "shout the word lion"   => [:cue_end, :reason, :second_name, :negative, :comma]
  "hear the word lion"    => [:cue_end, :second_name, :negative, :comma]
  "shout out lion"        => [:cue_end, :reason]
  "come out lion"         => [:cue_end]
}

const joining_words: List<Text> = [
  "and", "then", "out", "as", "please", "when", "once", "if", "after",
]

// A player may choose any word to shout, and these all mean something else to the parser too.
fn loaded_words() -> List<Text> {
  lists = [
    "{verbs.say_verbs} {verbs.walk_verbs} {verbs.stay_verbs} {verbs.repeat_verbs}",
    "{verbs.vague_verbs} {grammar.fillers} {grammar.unfinished}",
    "bring serve distract sing drum whistle wave clear forget song signal word maam saliou",
    "now on from in to or but while not stop coffee water uncle",
  ]
  words = lists.join(" ").words().map(word => Text(word))
    + Helper.all.map(who => Text(who.name))
    + Obstacle.all.map(obstacle => Text(obstacle.name))
    + Place.all.map(place => Text(place.name))
  words.filter(word => not vocabulary.is_reserved(word) and not joining_words.has(word))
}

test "any word can be a cue, on either side, and asks for no deed" {
  set_time_limit(120s)
  for word in loaded_words() {
    cue = Cue.word(word)
    promised: List<Favor> = [:on_cue(:whistle, cue), :on_cue(:wave, cue)]
    for line in wordings(:pape, "whistle, wave", "I shout {word}") {
      expect_heard(line, :pape, promised)
    }
  }
}

test "any word can be shouted on a cue, wherever that comes in a list" {
  set_time_limit(120s)
  wave = Favor.on_cue(:wave, :song)
  for word in loaded_words() {
    shout = Favor.on_cue(:shout(word), :song)
    for line in wordings(:samba, "shout {word}, wave", "Yacine sings") {
      expect_heard(line, :samba, [shout, wave])
    }

    for line in wordings(:samba, "wave, shout {word}", "Yacine sings") {
      expect_heard(line, :samba, [wave, shout])
    }
  }
}

test "a word that holds sentences together is shouted as it was meant, or else refused" {
  word = each(joining_words)
  cue = Cue.word(word)
  cases: List<(Text, Text, List<Favor>)> = [
    ("whistle, wave", "I shout {word}", [:on_cue(:whistle, cue), :on_cue(:wave, cue)]),
    ("shout {word}, wave", "Yacine sings", [:on_cue(:shout(word), :song), :on_cue(:wave, :song)]),
  ]
  for (deeds, cue_text, promised) in cases {
    for line in wordings(:pape, deeds, cue_text) {
      if reading(line) != :understood(asks(:pape, promised)) { expect_refused(line) }
    }
  }
}
