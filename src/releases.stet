// Tells "forget it" from "forget the whistle". A helper's promises are only released all together.
import ./cast { Helper }
import ./game { Game }
import ./grammar { is_link }
import ./shouted_words { ends_with_shouted_word }
import ./verbs { is_verb }
import ./vocabulary { Puzzle, figure_named, is_in, place_named, without }

// These single out no promise, even if someone is listening for one of them.
const general_words =
  "it everything all anything whatever this these those them promise promises plan plans "
    + "altogether already again too thanks ok okay sorry"

// Fails with a Puzzle if the clause has a "forget" that names a deed, a cue or a place.
pub fn reject_partial(who: Helper, clause: [Text], game: Game) {
  at = clause.find("forget") else return
  if ends_with_shouted_word(clause[..=at]) { return }
  if is_partial(who, clause[at + 1..], game) { fail Puzzle.partial_release }
}

// `objects` is the words after "forget".
pub fn is_partial(who: Helper, objects: [Text], game: Game) -> Bool {
  told = objects.filter(word => word != "about" and not is_link(who, word))
  named = without(told, general_words)

  // A word by itself is a cue, as it is in "pape wave tiger".
  is_lone_word = told is [word] and named == told and not word.ends_with("ly")
  is_lone_word
    or objects is [.., "the", "word", _]
    or named.any(word => names_deed(who, word) or names_cue_or_place(word, game))
}

// Tests whether `objects` leave nothing more to be said of what's forgotten.
pub fn is_complete(objects: [Text]) -> Bool { objects is [.., "it" | "everything"] }

fn names_deed(who: Helper, word: Str) -> Bool {
  stem = word.strip_suffix("ing") else word.trim_suffix("s")
  is_verb(who, word)
    or is_verb(who, stem)
    or is_verb(who, "{stem}e")
    or is_in(word, "drumming rhythm song scarf coffee distraction")
}

fn names_cue_or_place(word: Str, game: Game) -> Bool {
  figure_named(word) is :maam | :helper(_) | :obstacle(_)
    or place_named(word) is not none
    or game.agreed_words().has(word)
}
