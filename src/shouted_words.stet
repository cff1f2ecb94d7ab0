// Any word can be one to shout, and then it has none of its usual meaning. This says when it is.
import ./verbs { say_verbs }
import ./vocabulary { is_in, without }

// Who wants to know. All agree on "shout lion", and the columns are for where they don't.
//
// Two differences are meant. A cue can end in "the word lion" with no verb, but a reason can follow
// "pass the word". And a comma after "shout out" may leave OUT as the word, so a name after it
// isn't taken. The rest have no reason, and are kept because each decides the answer to some odd
// line.
pub table Asker | after_spent_verb: Bool | after_word: Verdict | after_out: Verdict {
  key_word      | false                  | :no                 | :no
  cue_end       | false                  | :yes                | :yes
  reason        | false                  | :if_verb            | :if_verb
  second_name   | false                  | :yes                | :no
  negative      | true                   | :yes                | :no
  comma         | true                   | :yes                | :no
}

// With `if_verb`, it takes "shout out" or "shout the word", and not just "out" or "word".
pub type Verdict = yes | no | if_verb

// Tests whether the word at `at` is one to shout.
pub fn is_shouted(words: [Text], at: Size, asker: Asker = :key_word) -> Bool {
  before = words[..at]
  last = before.last() else return false
  if is_in(last, say_verbs) { return asker.after_spent_verb or not is_spent(before) }
  verdict = match last {
    "word" => asker.after_word
    "out" => asker.after_out
    else => return false
  }

  match verdict {
    :yes => true
    :no => false
    :if_verb => is_in(without(before, "the word out").last() else "", say_verbs)
  }
}

pub fn ends_with_shouted_word(words: [Text]) -> Bool {
  not words.is_empty() and is_shouted(words, words.size - 1, :cue_end)
}

// The verb that these end with asks for no shout in "I shout call" or "the drum call".
fn is_spent(words: [Text]) -> Bool {
  words is [.., "drum", "call"] or is_shouted(words, words.size - 1)
}
