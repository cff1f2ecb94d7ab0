// Notices that a deed is asked for later than the beat after its cue, which nobody can promise.
import ./cast { Helper }
import ./grammar { is_link }
import ./shouted_words { is_shouted }
import ./verbs { is_verb }
import ./vocabulary { Puzzle, first_place, is_in, place_named, without }

const counts =
  "a an another one two three four five six seven eight nine ten eleven twelve thirteen fourteen "
    + "fifteen sixteen seventeen eighteen nineteen twenty thirty forty fifty sixty seventy eighty "
    + "ninety hundred dozen half couple few several some many"

// Fails with a Puzzle on "two beats after", "a beat later" and "wait two beats".
pub fn reject_counted_beats(request: [Text]) {
  words = without(request, "of more full whole extra single or so")
  for at in 1..words.size {
    is_counted = is_count(words[at - 1]) and not is_shouted(words, at - 1)
    noun = if words[at..] is ["drum", "beats", ..] { at + 1 } else { at }
    if not is_counted or not is_in(words[noun], "beat beats drumbeats") { continue }
    before = words[..at].last_where(word => not is_count(word) and not goes_with_wait(word)) else ""
    after = words[noun + 1..].first_where(word => not is_count(word)) else ""
    if before == "wait" or is_in(after, "after later") { fail Puzzle.delay }
  }
}

fn is_count(word: Str) -> Bool {
  is_in(word, counts) or word.bytes.all(byte => byte.is_digit())
}

// These can come between "wait" and its count, as in "wait in the stands for two beats".
fn goes_with_wait(word: Str) -> Bool {
  is_in(word, "for just only about here there in at the") or place_named(word) is not none
}

// Tests whether a clause's verb is a "wait" with no words of its own. "Wait to wave" has some.
pub fn is_bare_wait(who: Helper, clause: [Text]) -> Bool {
  at = clause.find_where(word => is_verb(who, word)) else return false
  if clause[at] != "wait" or first_place(clause[..at]) is not none { return false }
  next = clause[at + 1..].first_where(word => word == "to" or not is_link(who, word))
  is_verb(who, next else return true)
}
