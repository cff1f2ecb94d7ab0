// Drops the words that say why a deed is done, or that a wave is with a scarf. They ask for
// nothing, but are full of the names and verbs that a request is read by.
import ./cast { Helper }
import ./cue_parser
import ./leading_cue
import ./sentence { Sentence }
import ./verbs { is_shouted, is_verb, say_verbs }
import ./vocabulary {
  figure_named, first_helper, helper_named, is_in, mentions, place_named, without,
}

// With a name, these ask for nothing yet.
const addressing =
  "ask tell go find to and her him that please a an the my our {vocabulary.role_words}"

const auxiliaries = "will would can could may might is are has have"

// Returns the line as it is unless it still names a helper without them, as a request does.
pub fn dropped(line: Sentence) -> Sentence {
  who = first_helper(line.words) else return line
  var said = copy line, at = 0
  while at < said.words.size {
    end = if begins_reason(who, said, at) { reason_end(said, at) } else { scarf_end(said, at) }
    if end is some(next) { said = said.cut(at, next) } else { at += 1 }
  }

  if first_helper(said.words) is none { line } else { said }
}

fn begins_reason(who: Helper, said: Sentence, at: Size) -> Bool {
  words = said.words
  if not is_in(words[at], "because since so") or is_word_to_shout(words, at) { return false }
  if words[at] != "so" { return true }

  // It begins none in "be so kind", "so when Maam comes" and "so you should bring her in".
  [subject, next, ..] = words[at + 1..] else return false
  if subject == "you" {
    return not is_in(next, "should must") and not is_verb(who, next)
  }

  is_in(subject, "{cue_parser.fillers} {leading_cue.unfinished} we everyone nobody")
    or figure_named(subject) is not none
    or is_in(next, auxiliaries)
}

fn is_word_to_shout(words: [Text], at: Size) -> Bool {
  before = words[..at]
  is_shouted(words, at)
    or (before.last() is "word" | "out"
      and is_in(without(before, "the word out").last() else "", say_verbs))
}

// A reason runs to the next comma, or to an "and" that ends it, or to the cue of its deed.
fn reason_end(said: Sentence, start: Size) -> Size? {
  words = said.words
  comma = start + said.phrase_at(start).size
  var end = start + 1
  while end < comma and not ends_reason(words[start..end], words[end..comma]) { end += 1 }

  if is_address(words[..start]) {
    // Only a comma could show where the deed begins in "Pape since you are here wave".
    if end < comma or end == words.size { return none }
  } else if cue_parser.find_marker(words[end..].first_items(2)) != 0 and not has_cue(said, start) {
    reason = words[start..end]
    end = start + (reason.find("when") else cue_parser.find_marker(reason) else reason.size)
  }

  // By itself it's a cue, as in "pape wave since".
  if end > start + 1 { end } else { none }
}

// A reason goes on in "because Awa can then wave", "because Awa and Pape need it" and "because
// Yacine sings and the crowd will part".
fn ends_reason(reason: [Text], rest: [Text]) -> Bool {
  last = reason[reason.size - 1]
  if rest[0] == "then" {
    return not is_in(last, "because since so that {auxiliaries}")
  }

  if rest[0] != "and" { return false }
  [subject, verb, ..] = without(rest[1..], "the my") else return true
  has_subject = figure_named(subject) is not none
    or place_named(subject) is not none
    or is_in(subject, "i we he she it they")
  is_told = is_in(verb, auxiliaries) or verb.ends_with("s") or figure_named(last) is not none
  not (has_subject and is_told)
}

fn is_address(words: [Text]) -> Bool {
  without(words, addressing).all(word => helper_named(word) is not none)
}

// Tests whether the deed before `at` has a "when", either after it or at the start of the request.
fn has_cue(said: Sentence, at: Size) -> Bool {
  before = said.words[..at]
  first = cue_parser.find_marker(before) else return false
  joiner = before.find_last_where(word => is_in(word, "and then")) else 0
  comma = said.follows_comma[..at].find_last_where(is_after => is_after) else 0
  is_address(without(before[..first], "as"))
    or cue_parser.find_marker(before[max(joiner, comma)..]) is not none
}

// Finds the end of "with your scarf" anywhere after a wave, or of "his red scarf" just after one.
fn scarf_end(said: Sentence, start: Size) -> Size? {
  before = said.words[..start]
  phrase = said.phrase_at(start)
  owner = if phrase[0] == "with" { 1 } else { 0 }
  scarf = try phrase.first_items(owner + 3).find("scarf")
  is_waved = if before.last() is "wave" | "signal" {
    is_in(phrase[owner], "your his her")
  } else {
    phrase is ["with", "your", ..] and mentions(before, "wave signal")
  }

  if is_waved { start + scarf + 1 } else { none }
}
