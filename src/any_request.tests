// Holds rules 7 and 8 against requests that nobody picked: any word may be the one to shout.
import ./arena { Place }
import ./cast { Helper, Obstacle }
import ./game { Act, Favor }
import ./requests { expect_heard, expect_refused, misheard }
import ./verbs
import ./cue_parser
import ./leading_cue
import ./vocabulary

// Every way of putting a cue before or after the deeds.
fn wordings(who: Helper, deeds: Str, cue: Str) -> List<Text> {
  name = who.title
  [
    "{name}, {deeds} when {cue}",
    "{name}, {deeds}, when {cue}",
    "ask {name} to {deeds} when {cue}",
    "{name}, when {cue}, {deeds}",
    "when {cue}, ask {name} to {deeds}",
    "when {cue}, {name}, {deeds}",
    "when {cue}, {deeds}, {name}",
  ]
}

const joining_words: List<Text> = [
  "and", "then", "out", "as", "please", "when", "once", "if", "after",
]

// A player may choose any word to shout, and these all mean something else to the parser too.
fn loaded_words() -> List<Text> {
  lists = [
    "{verbs.say_verbs} {verbs.walk_verbs} {verbs.stay_verbs} {verbs.repeat_verbs}",
    "{verbs.vague_verbs} {cue_parser.fillers} {leading_cue.unfinished}",
    "bring serve distract sing drum whistle wave clear forget song signal word maam saliou",
    "now on from in to or but while not stop coffee water uncle",
  ]
  words = lists.join(" ").words().map(word => Text(word))
    + Helper.all.map(who => Text(who.name))
    + Obstacle.all.map(obstacle => Text(obstacle.name))
    + Place.all.map(place => Text(place.name))
  words.filter(word => not vocabulary.is_reserved(word) and not joining_words.has(word))
}

test "any word can be a cue, on either side, and asks for no deed" {
  set_time_limit(120s)
  for word in loaded_words() {
    cue = cast.Cue.word(word)
    promised: List<Favor> = [:on_cue(:whistle, cue), :on_cue(:wave, cue)]
    for line in wordings(:pape, "whistle, wave", "I shout {word}") {
      expect_heard(line, :pape, promised)
    }
  }
}

test "any word can be shouted on a cue, wherever that comes in a list" {
  set_time_limit(120s)
  wave = Favor.on_cue(:wave, :song)
  for word in loaded_words() {
    shout = Favor.on_cue(:shout(word), :song)
    for line in wordings(:samba, "shout {word}, wave", "Yacine sings") {
      expect_heard(line, :samba, [shout, wave])
    }

    for line in wordings(:samba, "wave, shout {word}", "Yacine sings") {
      expect_heard(line, :samba, [wave, shout])
    }
  }
}

test "a word that holds sentences together is shouted as it was meant, or else refused" {
  word = each(joining_words)
  cue = cast.Cue.word(word)
  cases: List<(Text, Text, List<Favor>)> = [
    ("whistle, wave", "I shout {word}", [:on_cue(:whistle, cue), :on_cue(:wave, cue)]),
    ("shout {word}, wave", "Yacine sings", [:on_cue(:shout(word), :song), :on_cue(:wave, :song)]),
  ]
  for (deeds, cue_text, promised) in cases {
    for line in wordings(:pape, deeds, cue_text) {
      if misheard(line, Act.ask(:pape, promised)) is not none { expect_refused(line) }
    }
  }
}
