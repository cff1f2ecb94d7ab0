// Help for a player who's stuck: a hint from their own promises, or a whole solution.
import ./arena { Place }
import ./beat { Stage }
import ./cast { Cue, Deed }
import ./chain { Chain }
import ./drums
import ./game { Act, Game }
import ./verdict
import ./wording { loud }

data Attempt { word: Text, stand: Place, set_off: Chain }

// Where the player could be on the last turn.
fn stands(game: Game) -> List<Place> {
  if game.turn == drums.last_turn { return [game.you] }
  barred = game.evening.entourage.at(drums.last_turn - 1)
  Place.all.filter(place => place != barred or place == game.you)
}

// How the arena stands at the last word, if the player waits and then walks to `stand` just in
// time.
fn last_stage(game: Game, stand: Place) -> Stage {
  if game.finale is some(last) { return last.stage }
  var stage = game.stage_on(drums.last_turn)
  for turn in game.turn..drums.last_turn {
    you = if turn == drums.last_turn - 1 { stand } else { game.you }
    stage.marshal = stage.marshal?.after_step(you)
  }

  stage
}

// Tries each agreed word from each place, and says how the best try would go.
pub fn hint(game: Game) -> List<Text> {
  var attempts = List<Attempt>()
  for word in game.agreed_words() {
    for stand in stands(game) {
      set_off = chain.run(last_stage(game, stand), game.promises, chain.shout(word, stand))
      attempts.push(Attempt { word, stand, set_off })
    }
  }

  best = attempts.min_by(attempt => shortfall(attempt.set_off)) else return [
    "Nobody is listening for a word yet. Everything starts from one: FATOU DISTRACT LION.",
  ]

  is_followed = game.evening.has_marshal and game.turn < drums.last_turn
  walking = if is_followed { "wait until turn 9 and then walk, and that you " } else { "" }
  supposing = "You think it through. Suppose that you {walking}shout {loud(best.word)} {best.stand.at} when Saliou kneels."
  if best.set_off.maam() == :ringside { return ["{supposing} Yes: she reaches him."] }
  failed = verdict.explain(best.set_off).map(line => "- {line}")
  ["{supposing} Maam would be left {best.set_off.maam().at}. Afterward you'd hear why:"] + failed
}

fn shortfall(set_off: Chain) -> (Int, Int) {
  (verdict.obstacles_ahead(set_off).size, verdict.faults(set_off).size)
}

// Returns what to type on each turn, in whole sentences for as long as they fit.
pub fn script(acts: [Act]) -> List<Text> {
  require acts.size == drums.last_turn

  var lines = List<Text>()
  for at, act in acts {
    fitting =
      phrasings(act).first_where(line => drums.words_of(line).size <= drums.word_limit(at + 1))
    lines.push(fitting else panic("the planner asks for nothing that's too long for its turn"))
  }

  lines
}

pub fn solution(acts: [Act]) -> List<Text> {
  var numbered = List<Text>()
  for at, line in script(acts) { numbered.push("{"{at + 1}".pad_start(4)}. {line}") }
  [
    "Here's one way to win this evening from its start (AGAIN takes you there):",
    numbered.join("\n"),
  ]
}

// Lists ways to say one of the planner's acts, longest first.
fn phrasings(act: Act) -> List<Text> {
  match act {
    :wait => ["wait"]
    :go(place) => ["go {place.name}"]
    :shout(word) => [word]
    :ask(who, [:post(place)]) => ["tell {who.title} to wait {place.at}", "{who.name} {place.name}"]
    :ask(who, [:on_cue(deed, cue)]) => [
      "ask {who.title} to {verb(deed)} when {clause(cue)}",
      "{who.name} {verb(deed)} when {name(cue)}",
      "{who.name} {short_verb(deed)} {name(cue)}",
    ]
    :ask(..) => panic("the planner asks for one post or promise at a time")
  }
}

fn verb(deed: Deed) -> Text {
  match deed {
    :bring => "bring Maam"
    :clear(:steward) => "distract the steward"
    :clear(:crew) => "distract the crew"
    :clear(:entourage) => "sing"
    :clear(:crowd) => "drum"
    :whistle => "whistle"
    :wave => "wave"
    :shout(word) => "shout {word}"
  }
}

// "Distract" won't do here, because the cue in "Samba distract entourage" would be read as its
// object.
fn short_verb(deed: Deed) -> Text {
  match deed {
    :bring => "bring"
    :clear(:steward) => "serve"
    :clear(:crew) => "interview"
    else => verb(deed)
  }
}

fn clause(cue: Cue) -> Text {
  match cue {
    :word(word) => "I shout {word}"
    :wave(who) => "{who.title} waves"
    :any_wave => "someone waves"
    :whistle => "Pape whistles"
    :song => "Yacine sings"
    :drum => "Mbaye plays"
    :clear(:steward) => "the gate is clear"
    :clear(obstacle) => "the {obstacle.name} makes way"
    :maam_at(place) => "Maam reaches {place.title}"
    :maam_coming => "Maam is coming"
  }
}

fn name(cue: Cue) -> Text {
  match cue {
    :word(word) => word
    :wave(who) => "{who.name} waves"
    :any_wave => "wave"
    :whistle => "whistle"
    :song => "song"
    :drum => "drum"
    :clear(:steward) => "clear"
    :clear(obstacle) => obstacle.name
    :maam_at(:gate) => "maam gate"  // Alone, "gate" means that it's clear.
    :maam_at(place) => place.name
    :maam_coming => "maam"
  }
}
