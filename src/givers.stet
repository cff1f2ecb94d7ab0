// Reads a wave, a whistle, a song or a drum as a cue, and refuses one that its giver can't give.
//
// `reject_unable` is the rule. It fails with `cannot_give`, once a cue's end has been found. Two
// cases are refused elsewhere, because to move either would change some answers:
// - "I wave" fails sooner, in `signal`, with `hands_full`. That has the same wording, but isn't
//   taken for a cue at all. So `yacine when lion sing I wave` is a promise with some words passed
//   over, while with "me wave" it's refused for having two cues.
// - "Mbaye waves" is left to `Game.refusal`. A wave is the only cue that keeps its giver's name,
//   and so the only one that the game can check. It tells of the rites, or of a deed that the
//   helper can't do, first.
import ./cast { Cue, Deed }
import ./verbs { sense_verbs }
import ./vocabulary { Giver, Puzzle, figure_named, first_helper, is_in, mentions, without }

const wave_words = "wave waves waving scarf"
const whistle_words = "whistle whistles whistling"
const song_words = "song sing sings singing"
const drum_words = "drum drums drumming play plays rhythm"

const articles = "a an the her his your"

// These say which signal it is, as in "my first whistle".
const adjectives = "own first second next last loud big"

// Reads a cue that someone gives on purpose, whoever is said to give it but "I". Fails with a
// Puzzle.
pub fn signal(words: [Text]) -> Cue? {
  if words is ["i", verb, ..] and is_in(verb, "wave whistle sing drum") { fail Puzzle.hands_full }
  if mentions(words, "signal cue") { fail Puzzle.not_one_word }
  if mentions(words, wave_words) {
    return if first_helper(words) is some(who) { :wave(who) } else { :any_wave }
  }

  if mentions(words, whistle_words) { return :whistle }
  if mentions(words, song_words) { return :song }
  if mentions(words, drum_words) { return :drum }
  none
}

// `words` were read as `cue`. Fails with a Puzzle.
pub fn reject_unable(words: [Text], cue: Cue) {
  (deed, names) = match cue {
    :wave(_) | :any_wave => (Deed.wave, wave_words)
    :whistle => (Deed.whistle, whistle_words)
    :song => (Deed.clear(:entourage), song_words)
    :drum => (Deed.clear(:crowd), drum_words)
    :word(_) | :clear(_) | :maam_at(_) | :maam_coming => return
  }

  at = words.find_where(word => is_in(word, names)) else return
  giver = giver_of(words, at) else return

  // A helper's own wave is left to the game.
  if giver is :helper(who) and (who.can(deed) or cue == :wave(who)) { return }
  fail Puzzle.cannot_give(giver, deed)
}

// The giver of the signal at `signal` is the last one named before it, or else the one it's from.
fn giver_of(words: [Text], signal: Size) -> Giver? {
  if words[..=signal] is [.., name, "rhythm"] and figure_named(name) is :maam { return none }
  sense = words[..signal].find_last_where(word => is_in(word, sense_verbs))
  subject = words[sense.map(at => at + 1) else 0..signal]

  // In "wave to Awa on the song" she isn't the singer, as she is in "you hear Awa on the drum".
  if sense is none
      and without(subject, articles) is [.., last, "on"]
      and not is_in(last, "beat beats") {
    return none
  }

  for at in reverse 0..subject.size {
    if is_in(subject[at], "someone somebody anyone anybody") { return none }
    if giver_named(subject[at..]) is some(giver) and not is_bystander(subject, at) { return giver }
  }

  if not without(subject, "{articles} {adjectives} there is").is_empty() { return none }
  after = without(words[signal + 1..], "comes the my rival ngor {vocabulary.role_words}")
  ["from" | "of" | "by", name, ..] = after else return none
  giver_named([name])
}

// `words` go from a name up to the signal. It's mine in "my whistle", but not in "my friend waves".
fn giver_named(words: [Text]) -> Giver? {
  if is_in(words[0], "i im ive me mine") or without(words, adjectives) is ["my"] { return :player }
  match try figure_named(words[0]) {
    :helper(who) => :helper(who)
    :maam | :obstacle(_) => :other
    :saliou | :rival => none
  }
}

// Tests whether the name at `at` only says where the signal is given, or to whom, as in "Pape in
// the crowd whistles" and "Pape gives me a wave".
fn is_bystander(subject: [Text], at: Size) -> Bool {
  is_in(subject.get(at + 1) else "", articles)
    or (without(subject[..at], "the my") is [_, .., last]
      and is_in(last, "in at by near beside behind with"))
}
