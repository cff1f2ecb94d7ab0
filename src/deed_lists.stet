// Hears a comma between two deeds as "and". Without it, "whistle wave" is a deed and its cue.
import ./cast { Helper }
import ./game { Game }
import ./grammar { cue_markers, find_marker, is_link, is_lone_post, is_loose_order, is_pause }
import ./leading_cue
import ./releases
import ./sentence { Sentence }
import ./verbs { cue_say_verbs, deed_named, is_verb, vague_verbs }
import ./vocabulary { Puzzle, figure_named, first_clause, is_in, mentions }

// Returns the request with an "and" for each comma, from `start` on, that comes between two deeds.
// `follows_cue` says whether a cue came first. Fails with a Puzzle.
pub fn joined(
  who: Helper,
  request: Sentence,
  start: Size,
  follows_cue: Bool,
  game: Game,
) -> Sentence {
  var heard = copy request
  var verb: Size? = none     // This is where the latest deed's verb is, if this clause has one.
  var has_loose_cue = false  // A cue has come after that deed, and after a comma.
  var at = start

  // With no other cue, the place in "Pape, gate, wave" may be one.
  has_cue = follows_cue or mentions(request.words, cue_markers)
  while at < heard.words.size {
    if at == start or is_in(heard.words[at - 1], "and then") {
      verb = verb_of_deed(who, heard, at, has_cue)
      has_loose_cue = false
    } else if verb is some(earlier) and follows_release(who, heard, earlier, at, game) {
      heard = heard.with_and(at)
    } else if is_pause(heard, at) {
      follows_deed = verb is some(earlier) and earlier < at
      is_in_cue = mentions(heard.words[min(verb else 0, at)..at], cue_markers)
      if verb_of_deed(who, heard, at, has_cue and not is_in_cue) is some(next) {
        // In "whistle, when Maam comes, wave", the cue could be either deed's.
        if has_loose_cue { fail Puzzle.no_deed(who) }
        if follows_deed and (follows_cue or not is_terse_cue(heard, at, game)) {
          heard = heard.with_and(at)
        }

        verb = next
      } else if follows_deed and find_marker(heard.phrase_at(at)) is not none {
        has_loose_cue = true
      }
    } else if may_end_with_out(who, heard, at) {
      fail Puzzle.not_one_word
    }

    at += 1
  }

  heard
}

// Returns where the verb is, if the words from `start` begin a deed. A post needs no verb, and its
// place stands for one. `has_cue` says that the cue is elsewhere, so these words can't be it.
fn verb_of_deed(who: Helper, request: Sentence, start: Size, has_cue: Bool) -> Size? {
  words = request.words
  at = start + try words[start..].find_where(word => word == "then" or not is_link(who, word))
  is_cue =
    words[start..at].has("as") or words[start..at].last() == "i" or is_in(words[at], cue_say_verbs)
  if is_cue { return none }
  if is_verb(who, words[at]) { return at }
  if has_cue and is_lone_post(who, request, at) { return at }

  // "Keep the steward busy" is a deed, but "keep him talking" only says more about one.
  phrase = first_clause(request.phrase_at(at))
  head = phrase[..find_marker(phrase) else phrase.size]
  has_object = head.any(word => figure_named(word) is :maam | :obstacle(_))
  if is_in(words[at], vague_verbs) and has_object { return at }
  if not has_cue or not is_loose_order(who, head) { return none }
  at + try head.find_where(word => is_verb(who, word))
}

// Tests whether a new request begins at `at`, just after a "forget it" whose verb is at `verb`.
// Otherwise its words would be taken to name what's forgotten.
fn follows_release(who: Helper, request: Sentence, verb: Size, at: Size, game: Game) -> Bool {
  if verb >= at or request.words[verb] != "forget" { return false }
  objects = request.words[verb + 1..at]
  has_ended = request.follows_comma[at] or releases.is_complete(objects)
  if not has_ended or releases.is_partial(who, objects, game) { return false }
  first = first_clause(request.words[at..]).first_where(word => word != "please") else return false
  is_post = request.follows_comma[at] and is_lone_post(who, request, at)

  // "Pape, forget, whistle" may be "forget the whistle", with commas in it.
  if is_post or is_verb(who, first) { return not objects.is_empty() }
  opening = leading_cue.read(who, request.from(at), game) catch puzzle {
    return puzzle is :cannot_give(..)
  }

  opening?.deed_at is not none
}

// In "shout out, wave", the word to shout could be OUT or WAVE.
fn may_end_with_out(who: Helper, request: Sentence, at: Size) -> Bool {
  request.follows_comma[at]
    and request.words[at - 1] == "out"
    and deed_named(who, request.words[at], []) is not none
}

// "Mbaye, drum, wave" is the three-word form of a promise, with commas in it.
fn is_terse_cue(request: Sentence, at: Size, game: Game) -> Bool {
  at == request.words.size - 1
    and not mentions(request.words, "and then {cue_markers}")
    and (is_in(request.words[at], "wave whistle sing drum play clear")
      or game.agreed_words().has(request.words[at]))
}
