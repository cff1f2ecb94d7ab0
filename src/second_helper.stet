// There's time to talk to only one person in a turn. This notices a line that turns to a second.
//
// There are two checks. After "and" or "then", another name before the verb can only be an order,
// so `reject_named` refuses it as the clause is read. After a comma it may be a cue instead, as in
// "mbaye drum, pape waves". Only reading the request both ways can tell, so `reject_orders` does
// that first.
import ./cast { Deed, Helper }
import ./cue_parser
import ./deed_parser { read_alone }
import ./favor_parser { Preface }
import ./game { Favor, Game }
import ./grammar { cue_markers, find_marker }
import ./sentence { Sentence }
import ./shouted_words { is_shouted }
import ./verbs { is_verb, sense_verbs }
import ./vocabulary {
  Puzzle, figure_named, first_clause, helper_named, is_in, mentions, place_named, without,
}

// These can begin a name, as in "the water boy".
const name_words = "a an the my our {vocabulary.role_words}"

// These can come between a comma and the name of someone who's being told something.
const lead_ins =
  "please now also just but hey ok okay meanwhile i want need can ask tell get have let"

// The comma is just before `start`, and what's said to `who`, or of them, begins at `after_name`.
data Order { who: Helper, start: Size, after_name: Size }

// Fails with a Puzzle on the last clause of "ask Awa to wave and Pape to whistle".
pub fn reject_named(first: Helper, clause: [Text]) {
  if names_another(first, clause) { fail Puzzle.two_helpers }
}

// Tests whether someone else is named as the one who's to do the deed.
pub fn names_another(who: Helper, clause: [Text]) -> Bool {
  end = clause.find_where(word => is_verb(who, word) or is_in(word, cue_markers)) else clause.size
  clause[..end].any(word => helper_named(word) is some(other) and other != who)
}

// Fails with a Puzzle on "awa stay, pape stands". `said` is the words after the first name.
pub fn reject_orders(first: Helper, said: Sentence, game: Game, preface: Preface?) {
  for order in orders(first, said) {
    is_cue = is_only_cue(first, said, order, game, preface) catch puzzle {
      if puzzle is :cannot_give(..) { fail puzzle }
      false
    }

    if not is_cue { fail Puzzle.two_helpers }
  }
}

// Fails with a Puzzle on "when Maam comes, Awa wave, Pape whistle". `first` is named at `at`, and
// an order before that is never a deed's only cue.
pub fn reject_before(first: Helper, said: Sentence, at: Size) {
  if orders(first, said).any(order => order.start < at) { fail Puzzle.two_helpers }
}

// Finds each comma that has another helper's name after it, and then a deed or a place.
fn orders(first: Helper, said: Sentence) -> List<Order> {
  var found = List<Order>()
  for start in 0..said.words.size {
    order = name_after_comma(said, start) else continue
    if order.who != first and has_deed(said, order) and not goes_on(said, order) {
      found.push(order)
    }
  }

  found
}

// Tests whether what looks like an order is the cue of a deed that would have none without it, as
// in "mbaye drum, pape waves". Fails with a Puzzle if either way of reading the request does.
fn is_only_cue(who: Helper, said: Sentence, order: Order, game: Game, preface: Preface?) -> Bool {
  cue_words = as_cue(said, order) else return false
  end = order.start + cue_words.size
  if said.words.has("now") or find_marker(cue_words) is not none { return false }

  // "Pape wave" can be a cue too, but not with a cue, a post or another deed of Pape's after it.
  told = without(said.words[order.after_name..end], "please")
  if is_verb(order.who, told[0]) {
    has_more = order.start > 0 and end < said.words.size
    if has_more or read_alone(order.who, told, game) is not [:now(_)] { return false }
  }

  uncued = uncued_favors(who, said.cut(order.start, end), game, preface)
  if not uncued.any(favor => favor is :now(_)) { return false }
  cue = cue_parser.parse(cue_words, game)
  cued = favor_parser.favors(who, said, game, preface)
  cued.map(deed_of) == uncued.map(deed_of)
    and cued.filter_map(favor_parser.cue_of).count(own => own == cue)
      > uncued.filter_map(favor_parser.cue_of).count(own => own == cue)
}

// Reads what's left of a request without a cue.
fn uncued_favors(who: Helper, rest: Sentence, game: Game, preface: Preface?) -> List<Favor> {
  is_one_deed = preface is none
    and not rest.words.is_empty()
    and rest.phrase_at(0) == rest.words
    and not mentions(rest.words, "and then {cue_markers}")
  if is_one_deed {
    favor_parser.at_once(who, rest.words, game)
  } else {
    favor_parser.favors(who, rest, game, preface)
  }
}

fn deed_of(favor: Favor) -> Deed? {
  if favor is :now(deed) | :on_cue(deed, _) { deed } else { none }
}

// Returns the order's words, unless they're put in a way that no cue is, as in "Awa, wave", "Awa
// should wave" and "tell Awa to wave".
fn as_cue(said: Sentence, order: Order) -> [Text]? {
  phrase = first_clause(said.phrase_at(order.start))
  told = phrase[order.after_name - order.start..]
  next = try told.first()
  name = without(said.words[order.start..order.after_name], name_words)
  is_doing =
    is_verb(order.who, next) or (next.ends_with("s") and next != "as") or next.ends_with("ing")
  is_somewhere = (is_in(next, "in at") or place_named(next) is not none)
    and not told.any(word => is_verb(order.who, word))
  is_named = name.all(word => helper_named(word) == order.who)
  if is_named and (is_doing or is_somewhere) { phrase } else { none }
}

fn name_after_comma(said: Sentence, start: Size) -> Order? {
  if not said.follows_comma[start] { return none }
  phrase = said.phrase_at(start)
  at = try phrase.find_where(word => not is_in(word, "{lead_ins} {name_words}"))
  who = try helper_named(phrase[at])
  name = phrase[at..].find_where(word => helper_named(word) != who) else phrase.size - at
  Order { who, start, after_name: start + at + name }
}

// The deed needn't come straight after the name, as it doesn't in "Awa, when Maam comes, wave".
fn has_deed(said: Sentence, order: Order) -> Bool {
  rest = said.words[order.after_name..]
  if rest.is_empty() { return false }
  phrase = said.phrase_at(order.after_name)

  // "Awa beside her" only says more about what came before it.
  told = if is_in(rest[0], "with beside behind") { phrase } else { rest }
  told.any(word => is_verb_form(order.who, word) or place_named(word) is not none)
    or phrase.any(word => figure_named(word) is :maam | :obstacle(_))
}

fn is_verb_form(who: Helper, word: Str) -> Bool {
  is_verb(who, word) or is_verb(who, word.trim_suffix("s")) or is_verb(who, word.trim_suffix("es"))
}

// Tests whether the name finishes the words before its comma, as it does in "I shout, Awa", "my
// cousin, Awa," and "when Awa, Pape or Fatou shouts".
fn goes_on(said: Sentence, order: Order) -> Bool {
  before = said.words[..order.start]
  last = before.last() else return false
  is_alone = said.phrase_at(order.start).size == order.after_name - order.start
  is_word = is_shouted(said.words, order.start, :second_name)
  if is_alone and (is_word or helper_named(last) == order.who) { return true }
  marker = before.find_last_where(word => is_in(word, cue_markers)) else return false
  next = said.words[order.after_name..].first_where(word => helper_named(word) is none)
  without(before[marker + 1..], "as {sense_verbs} you").is_empty() or next == "or"
}
