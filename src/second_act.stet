// Notices that the player's own walk or wait has a second act after it, which no turn has room for.
import ./game { Game }
import ./grammar { could_be_subject, cue_markers, is_pause }
import ./sentence { Sentence }
import ./verbs { cue_say_verbs, say_verbs, sense_verbs, stay_verbs, walk_verbs }
import ./vocabulary { Puzzle, first_place, is_in, mentions, place_named, without }

// What follows one of these says when or why, as in "wait for Awa to shout".
const conditions = "{cue_markers} until till for so where hear"

// Fails with a Puzzle if a shout follows a walk or a wait, or if a request follows a wait.
// `request_at` is where the line's request begins, if it has one.
pub fn reject(said: Sentence, request_at: Size?, game: Game) {
  var has_acted = place_named(said.words[0]) is not none
  for at, phrase in phrases(said, request_at else said.words.size) {
    if request_at is not none and is_wait(phrase, has_acted) { fail Puzzle.two_acts }
    if is_in(phrase[0], "{walk_verbs} {stay_verbs}") { has_acted = true }

    // Before a request, any shout in a condition is that request's cue.
    has_shout = if request_at is none {
      has_own_shout(phrase) or (at > 0 and phrase is [word] and is_rehearsed(word, game))
    } else {
      has_own_shout(before_condition(phrase))
    }

    if has_acted and has_shout { fail Puzzle.two_acts }
  }
}

// Tests whether a word is shouted when it's typed by itself.
pub fn is_rehearsed(word: Str, game: Game) -> Bool {
  game.agreed_words().has(word) and place_named(word) is none
}

// Splits the words before `end` at each comma, "and" and "then". No phrase is empty.
fn phrases(said: Sentence, end: Size) -> List<List<Text>> {
  var words = List<Text>()
  for at in 0..end {
    if is_pause(said, at) { words.push("and") }
    if not is_in(said.words[at], "please just first") { words.push(said.words[at]) }
  }

  words
    .split_where(word => is_in(word, "and then"))
    .filter(phrase => not phrase.is_empty())
    .map(phrase => copy phrase)
}

// "Wait at the gate" is a walk, and "stand beside her" only says more about one.
fn is_wait(phrase: [Text], follows_walk: Bool) -> Bool {
  if phrase[0] == "wait" or (is_in(phrase[0], stay_verbs) and not follows_walk) {
    return first_place(before_condition(phrase)) is none
  }

  // It's the player's in "when Maam comes wait", but not in "when you see Maam wait".
  [.., last, "wait"] = phrase else return false
  not could_be_subject(last) and not mentions(phrase, sense_verbs)
}

fn before_condition(phrase: [Text]) -> [Text] {
  phrase[..phrase.find_where(word => is_in(word, conditions)) else phrase.size]
}

fn has_own_shout(phrase: [Text]) -> Bool {
  at = phrase.find_where(word => is_in(word, say_verbs)) else return false
  before = without(phrase[..at], "to")
  last = before.last() else return true
  if is_in(phrase[at], cue_say_verbs) or phrase[..=at] is [.., "drum", "call"] { return false }

  // A shout isn't seen, so it's not Maam's in "when I see Maam shout lion".
  could_be_anothers = last != "i" and could_be_subject(last) and not before.has("see")
  not (could_be_anothers and mentions(before, conditions))
}
