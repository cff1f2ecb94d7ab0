// Notices that a comma turns to a second helper, as it does in "awa stay, pape stands".
import ./cast { Helper }
import ./cue_parser
import ./sentence { Sentence }
import ./verbs { is_shouted, is_verb }
import ./vocabulary {
  Puzzle, figure_named, first_clause, helper_named, is_in, place_named, without,
}

// These can begin a name, as in "the water boy".
const name_words = "a an the my our {vocabulary.role_words}"

// These can come between a comma and the name of someone who's being told something.
const lead_ins =
  "please now also just but hey ok okay meanwhile i want need can ask tell get have let"

// The comma is just before `start`, and what's said to `who`, or of them, begins at `after_name`.
pub data Order { who: Helper, start: Size, after_name: Size }

// Finds each comma that has another helper's name after it, and then a deed or a place.
pub fn orders(first: Helper, said: Sentence) -> List<Order> {
  var found = List<Order>()
  for start in 0..said.words.size {
    order = name_after_comma(said, start) else continue
    if order.who != first and has_deed(said, order) and not goes_on(said, order) {
      found.push(order)
    }
  }

  found
}

// Fails with a Puzzle on "when Maam comes, Awa wave, Pape whistle". `first` is named at `at`.
pub fn reject_before(first: Helper, said: Sentence, at: Size) {
  if orders(first, said).any(order => order.start < at) { fail Puzzle.two_helpers }
}

// Returns the order's words, unless they're put in a way that no cue is, as in "Awa, wave", "Awa
// should wave" and "tell Awa to wave".
pub fn as_cue(said: Sentence, order: Order) -> [Text]? {
  phrase = first_clause(said.phrase_at(order.start))
  told = phrase[order.after_name - order.start..]
  next = try told.first()
  name = without(said.words[order.start..order.after_name], name_words)
  is_doing =
    is_verb(order.who, next) or (next.ends_with("s") and next != "as") or next.ends_with("ing")
  is_somewhere = (is_in(next, "in at") or place_named(next) is not none)
    and not told.any(word => is_verb(order.who, word))
  is_named = name.all(word => helper_named(word) == order.who)
  if is_named and (is_doing or is_somewhere) { phrase } else { none }
}

fn name_after_comma(said: Sentence, start: Size) -> Order? {
  if not said.follows_comma[start] { return none }
  phrase = said.phrase_at(start)
  at = try phrase.find_where(word => not is_in(word, "{lead_ins} {name_words}"))
  who = try helper_named(phrase[at])
  name = phrase[at..].find_where(word => helper_named(word) != who) else phrase.size - at
  Order { who, start, after_name: start + at + name }
}

// The deed needn't come straight after the name, as it doesn't in "Awa, when Maam comes, wave".
fn has_deed(said: Sentence, order: Order) -> Bool {
  rest = said.words[order.after_name..]
  if rest.is_empty() { return false }
  phrase = said.phrase_at(order.after_name)

  // "Awa beside her" only says more about what came before it.
  told = if is_in(rest[0], "with beside behind") { phrase } else { rest }
  told.any(word => is_verb_form(order.who, word) or place_named(word) is not none)
    or phrase.any(word => figure_named(word) is :maam | :obstacle(_))
}

fn is_verb_form(who: Helper, word: Str) -> Bool {
  is_verb(who, word) or is_verb(who, word.trim_suffix("s")) or is_verb(who, word.trim_suffix("es"))
}

// Tests whether the name finishes the words before its comma, as it does in "I shout, Awa", "my
// cousin, Awa," and "when Awa, Pape or Fatou shouts".
fn goes_on(said: Sentence, order: Order) -> Bool {
  before = said.words[..order.start]
  last = before.last() else return false
  is_alone = said.phrase_at(order.start).size == order.after_name - order.start
  is_word = is_shouted(said.words, order.start) or last == "word"
  if is_alone and (is_word or helper_named(last) == order.who) { return true }
  marker = before.find_last_where(word => is_in(word, cue_parser.cue_markers)) else return false
  next = said.words[order.after_name..].first_where(word => helper_named(word) is none)
  without(before[marker + 1..], "as see sees hear hears you").is_empty() or next == "or"
}
