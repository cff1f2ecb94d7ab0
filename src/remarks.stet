// Drops the words that say why a deed is done, or that a wave is with a scarf. They ask for
// nothing, but are full of the names and verbs that a request is read by.
//
// This is done at three points, since each knows something that the others don't.
// - `dropped_from_line` goes first, so that nothing else sees a reason. It knows no cue or deed
//   yet, and takes only what's a remark anywhere, such as "because…" or "so Mbaye can…".
// - `dropped_from_cue` takes any other "so", and "to" and "with". These can be part of a cue, so
//   they begin a remark only after a whole one.
// - `is_after_deed` takes any other "so" after a deed, once its object is known to have ended.
import ./cast { Helper }
import ./cue_parser
import ./game { Game }
import ./grammar { fillers, find_marker, starting, unfinished }
import ./sentence { Sentence }
import ./shouted_words { is_shouted }
import ./verbs { is_verb }
import ./vocabulary {
  figure_named, figures, first_helper, helper_named, is_in, mentions, place_named, without,
}

// With a name, these ask for nothing yet.
const addressing =
  "ask tell go find to and her him that please a an the my our {vocabulary.role_words}"

const auxiliaries = "will would can could may might is are has have"

const cue_verbs =
  "is are reaches enters gets comes walks moves makes parts opens waves whistles sings plays shouts"

// Returns the line as it is unless it still names a helper without them, as a request does.
pub fn dropped_from_line(line: Sentence) -> Sentence {
  who = first_helper(line.words) else return line
  var said = copy line, at = 0
  while at < said.words.size {
    end = if begins_reason(who, said, at) { reason_end(said, at) } else { scarf_end(said, at) }
    if end is some(next) { said = said.cut(at, next) } else { at += 1 }
  }

  if first_helper(said.words) is none { line } else { said }
}

fn begins_reason(who: Helper, said: Sentence, at: Size) -> Bool {
  words = said.words
  if not is_in(words[at], "because since so") or is_shouted(words, at, :reason) { return false }
  if words[at] != "so" { return true }

  // It begins none in "be so kind", "so when Maam comes" and "so you should bring her in".
  [subject, next, ..] = words[at + 1..] else return false
  if subject == "you" {
    return not is_in(next, "should must") and not is_verb(who, next)
  }

  is_in(subject, "{fillers} {unfinished} we everyone nobody")
    or figure_named(subject) is not none
    or is_in(next, auxiliaries)
}

// A reason runs to the next comma, or to an "and" that ends it, or to the cue of its deed.
fn reason_end(said: Sentence, start: Size) -> Size? {
  words = said.words
  comma = start + said.phrase_at(start).size
  var end = start + 1
  while end < comma and not ends_reason(words[start..end], words[end..comma]) { end += 1 }

  if is_address(words[..start]) {
    // Only a comma could show where the deed begins in "Pape since you are here wave".
    if end < comma or end == words.size { return none }
  } else if find_marker(words[end..].first_items(2)) != 0 and not has_cue(said, start) {
    reason = words[start..end]
    end = start + (reason.find("when") else find_marker(reason) else reason.size)
  }

  // By itself it's a cue, as in "pape wave since".
  if end > start + 1 { end } else { none }
}

// A reason goes on in "because Awa can then wave", "because Awa and Pape need it" and "because
// Yacine sings and the crowd will part".
fn ends_reason(reason: [Text], rest: [Text]) -> Bool {
  last = reason[reason.size - 1]
  if rest[0] == "then" {
    return not is_in(last, "because since so that {auxiliaries}")
  }

  if rest[0] != "and" { return false }
  [subject, verb, ..] = without(rest[1..], "the my") else return true
  has_subject = figure_named(subject) is not none
    or place_named(subject) is not none
    or is_in(subject, "i we he she it they")
  is_told = is_in(verb, auxiliaries) or verb.ends_with("s") or figure_named(last) is not none
  not (has_subject and is_told)
}

fn is_address(words: [Text]) -> Bool {
  without(words, addressing).all(word => helper_named(word) is not none)
}

// Tests whether the deed before `at` has a "when", either after it or at the start of the request.
fn has_cue(said: Sentence, at: Size) -> Bool {
  before = said.words[..at]
  first = find_marker(before) else return false
  joiner = before.find_last_where(word => is_in(word, "and then")) else 0
  comma = said.follows_comma[..at].find_last_where(is_after => is_after) else 0
  is_address(without(before[..first], "as"))
    or find_marker(before[max(joiner, comma)..]) is not none
}

// Finds the end of "with your scarf" anywhere after a wave, or of "his red scarf" just after one.
fn scarf_end(said: Sentence, start: Size) -> Size? {
  before = said.words[..start]
  phrase = said.phrase_at(start)
  owner = if phrase[0] == "with" { 1 } else { 0 }
  scarf = try phrase.first_items(owner + 3).find("scarf")
  is_waved = if before.last() is "wave" | "signal" {
    is_in(phrase[owner], "your his her")
  } else {
    phrase is ["with", "your", ..] and mentions(before, "wave signal")
  }

  if is_waved { start + scarf + 1 } else { none }
}

// Drops the "to clear the yard", "with your scarf" or "so much" that follows a whole cue.
pub fn dropped_from_cue(words: [Text], game: Game) -> [Text] {
  for at in 0..words.size {
    if begins_remark(words, at) and cue_parser.is_cue(words[..at], game) { return words[..at] }
  }

  words
}

fn begins_remark(words: [Text], at: Size) -> Bool {
  ([.., last], [word, next, ..]) = (words[..at], words[at..]) else return false
  if is_in(last, "is are") { return false }
  if word == "with" { return not goes_on_past_with(words[..at], words[at + 1..]) }
  is_noun = is_in(next, fillers) or figure_named(next) is not none or place_named(next) is not none
  word == "so" or (word == "to" and not is_noun and not is_in(last, starting))
}

// The cue isn't whole at the "with" of "Awa signals with her scarf", "Maam, with Awa, reaches the
// yard" or "Awa comes with Maam into the yard".
fn goes_on_past_with(before: [Text], after: [Text]) -> Bool {
  if is_in(before.last() else "", "signals talks speaks meets up level") { return true }
  is_name = without(before, fillers)
    .all(word => figure_named(word) is not none or place_named(word) is not none)
  if is_name and mentions(after, cue_verbs) { return true }
  escort = without(after, fillers)
  next =
    escort.find_where(word => figure_named(word) is not :maam | :helper(:awa)) else return false
  is_escort = next > 0 or after[0] == "her"
  is_escort
    and figures(before).first() is :maam | :helper(:awa)
    and is_in(escort[next], cue_parser.arriving)
}

// Tests whether the words after a deed and its object are a reason, as "so much" is, and so no cue.
pub fn is_after_deed(tail: [Text]) -> Bool { tail is ["so", _, ..] }
