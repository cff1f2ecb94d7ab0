// The small words that hold a line together, and what a word or a comma can be from where it
// stands.
import ./cast { Helper }
import ./game { can_be_posted }
import ./sentence { Sentence }
import ./shouted_words { ends_with_shouted_word, is_shouted }
import ./verbs { is_any_verb, say_verbs, sense_verbs }
import ./vocabulary { figure_named, helper_named, is_in, place_named, without }

// These can begin a cue, and the comments call any of them a "when".
pub const cue_markers = "when whenever once if after upon soon"

// These say nothing of which cue is meant.
pub const fillers =
  "a an the my our i me you she he her his it is are has as that can {sense_verbs}"

// A "to" after one of these goes on with the cue, as in "Awa starts to wave".
pub const starting = "start starts started begin begins about goes going"

// These can come between a name, a cue and a deed, and belong to none of them.
pub const links =
  "please then that as to only just also both first now quickly i want need you he she should "
    + "must can could will would"

// A cue doesn't end with one of these, unless it's the word that's shouted.
pub const unfinished = "the a an my his someone somebody anyone anybody they people all coast"

// After a comma, one of these says more about what came before it.
const connectives =
  "or but while so for from in at on by with near past through behind beside like rather instead"

// Finds the "when" that begins a cue. "At once" and "if you can" begin none.
pub fn find_marker(words: [Text]) -> Size? {
  for at, word in words {
    if not is_in(word, cue_markers) { continue }
    next = without(words[at + 1..], "as you can will would please possible").first()
    if word == "when" or (next is some(told) and not is_in(told, "{cue_markers} and then")) {
      return at
    }
  }

  none
}

pub fn is_link(who: Helper, word: Str) -> Bool { is_in(word, links) or helper_named(word) == who }

// Drops the "she should" from "I shout lion she should", and any word in `extra` too.
pub fn without_links(who: Helper, words: [Text], extra: Str = "") -> List<Text> {
  var kept = copy words
  while kept.size > 1 and not ends_with_shouted_word(kept) {
    last = kept[kept.size - 1]
    if not is_link(who, last) and not is_in(last, extra) { break }
    kept.truncate(kept.size - 1)
  }

  kept
}

// A comma ends nothing in "I shout, go" or "the gate is, at last, clear".
pub fn is_pause(request: Sentence, at: Size) -> Bool {
  if at == 0 or not request.follows_comma[at] { return false }
  if request.words[..at] is [.., "drum", "call"] { return true }
  last = request.words[at - 1]
  (is_shouted(request.words, at - 1, :comma) and last != "out")
    or not is_in(last, "{say_verbs} word out is are {unfinished}")
}

pub fn could_be_subject(word: Str) -> Bool {
  figure_named(word) is not none or is_in(word, "{fillers} {unfinished} {say_verbs} word to")
}

// Tests whether a phrase is a deed in the player's own words, as "be sure to wave" and "flirt with
// the steward" are, and "walking past the steward" isn't.
pub fn is_loose_order(who: Helper, phrase: [Text]) -> Bool {
  start = phrase.find_where(word => not is_link(who, word)) else return false
  first = phrase[start]
  goes_on = is_in(first, "{fillers} {unfinished} {cue_markers} {connectives}")
    or first.ends_with("ing")
    or figure_named(first) is not none
    or place_named(first) is not none
  not goes_on
    and not is_any_verb(who, first)
    and phrase.any(word => is_any_verb(who, word) or figure_named(word) is :maam | :obstacle(_))
}

// Tests whether the word at `at` is a place by itself, as in "Pape, stands, wave when lion".
pub fn is_lone_post(who: Helper, request: Sentence, at: Size) -> Bool {
  next = request.phrase_at(at).get(1) else "and"
  can_be_posted(who) and place_named(request.words[at]) is not none and is_in(next, "and then when")
}
