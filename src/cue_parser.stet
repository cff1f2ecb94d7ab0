// Reads the part of a request that follows "when".
import ./cast { Cue, Obstacle }
import ./drums
import ./game { Game }
import ./givers
import ./grammar { cue_markers, fillers }
import ./remarks
import ./shouted_words { is_shouted }
import ./verbs { say_verbs, sense_verbs }
import ./vocabulary {
  Puzzle, figure_named, figures, first_helper, first_obstacle, first_place, is_in, mentions,
  place_named, without,
}

const plainly_clear = "clear cleared open opens free"

const giving_way =
  "distracts distracted drinks drinking busy part parts way move moves aside away leaves gone"

const moving = "walk walks walking go goes going come comes coming move moves moving"

pub const arriving =
  "for to toward towards into in inside at on by near through via reaches reaching enters entering"

const leaving = "leave leaves leaving left"

// Skipping one of these would turn the sentence into its opposite.
const negatives =
  "no not never nobody none neither nor except unless until till before closed closes shut stops "
    + "ends aint arent cannot cant couldnt didnt doesnt dont hadnt hasnt havent isnt mightnt mustnt "
    + "neednt shant shouldnt wasnt werent wont wouldnt"

// Any of them can still be a word to shout, as in "I shout never", and then "Awa wave never".
pub fn reject_negatives(words: [Text], agreed: [Text] = []) {
  for at, word in words {
    if not is_in(word, negatives) or is_shouted(words, at, :negative) { continue }
    is_cue = agreed.has(word) and vocabulary.first_clause(words[at..]).size == 1
    if not is_cue { fail Puzzle.negative(word) }
  }
}

// Returns the word to be shouted, given all that follows "shout".
pub fn cue_word(words: [Text]) -> Text {
  named = if words.size == 1 { copy words } else { without(words, "the word out") }
  [word] = named else fail Puzzle.not_one_word
  if vocabulary.is_reserved(word) { fail Puzzle.reserved(word) }
  word
}

// Fails with a Puzzle.
pub fn parse(words: [Text], game: Game) -> Cue {
  reject_placeless(vocabulary.first_clause(words), game)
  cue = rough_cue(words, game)
  givers.reject_unable(remarks.dropped_from_cue(words, game), cue)
  cue
}

// Fails with a Puzzle on "Maam reaches the crowd" and "Maam leaves the yard".
pub fn reject_placeless(cue_words: [Text], game: Game) {
  cue = likeliest_cue(cue_words, game) catch _ { return }
  if cue == :maam_coming
      and is_placeless(without_onlooker(remarks.dropped_from_cue(cue_words, game))) {
    fail Puzzle.no_place_for_maam
  }
}

// This is for finding where a cue ends, and not for a promise, since it takes "Maam leaves the
// yard" for any sight of her, and "Fatou whistles" for Pape's whistle. Fails with a Puzzle.
pub fn rough_cue(words: [Text], game: Game) -> Cue {
  if mentions(words, "and then") { fail Puzzle.two_cues }
  cue = likeliest_cue(words, game)
  for at, word in words {
    if is_in(word, "or but while {cue_markers}")
        and are_two_cues(words[..at], words[at + 1..], game) {
      fail Puzzle.two_cues
    }
  }

  cue
}

pub fn is_cue(words: [Text], game: Game) -> Bool {
  _ = likeliest_cue(words, game) catch _ { return false }
  true
}

// "Awa or Pape shouts lion" is one cue, and so are "Maam comes if possible" and "I shout lion from
// the gate or the yard".
fn are_two_cues(left: [Text], right: [Text], game: Game) -> Bool {
  if left.has("from") and without(right, "from the") is [name] and place_named(name) is not none {
    return false
  }

  first = likeliest_cue(left, game) catch _ { return false }
  second = likeliest_cue(right, game) catch _ { return false }
  if second is not :word(_) { return first != second }
  is_shouter = without(left, "the my you hear hears").all(word => figure_named(word) is not none)
  first != second and right.size > 1 and not is_shouter
}

// Goes by key words, so a second cue among them would go unnoticed.
fn likeliest_cue(cue_words: [Text], game: Game) -> Cue {
  words = without_onlooker(remarks.dropped_from_cue(cue_words, game))
  if words is [.., "drum", "call"] { return likeliest_cue(words[..words.size - 1], game) }
  if words.find_where(word => is_in(word, say_verbs) or word == "word") is some(at) {
    said = words[at + 1..]
    end = said.find_last_where(word => word == "from") else 0  // As in "lion from the gate".
    return :word(cue_word(if end > 0 { said[..end] } else { said }))
  }

  if mentions(words, "or when once") { fail Puzzle.two_cues }

  content = without(words, fillers)

  // Even if someone is listening for WHISTLE, "the whistle" is Pape's.
  is_agreed = content is [word] and game.agreed_words().has(word)
  is_heard = words is [_] | [.., "hear" | "hears", _] | ["me", _] | [.., "hear" | "hears", "me", _]
  if is_agreed and is_heard { return :word(content[0]) }

  // A wrestler can be named in a signal, as in "Yacine sings Ngor's line", but can't give one.
  named = figures(words)
  if named.first() is not :saliou | :rival and givers.signal(words) is some(cue) { return cue }
  if named.any(figure => figure is :saliou | :rival) { fail Puzzle.procession_cue }
  if event(words, content, game) is some(cue) { return cue }

  // What's left is a word for shouting, as in "when lion" or "when she hears lion".
  [word] = content else fail Puzzle.no_cue
  if is_agreed and not mentions(words, "see sees") { return :word(word) }
  if words.size > 1 and not mentions(words, "hear hears") { fail Puzzle.no_cue }
  if figure_named(word) is not none { fail Puzzle.no_cue }
  :word(cue_word(content))
}

// Drops the "Pape" from "Pape sees Awa wave", which isn't about him.
pub fn without_onlooker(words: [Text]) -> [Text] {
  at = words.find_where(word => is_in(word, sense_verbs)) else return words
  name = without(words[..at], "{fillers} your {vocabulary.role_words}")
  is_named = not name.is_empty() and name.all(word => vocabulary.helper_named(word) is not none)
  if is_named { words[at..] } else { words }
}

// A way that opens, or Maam's progress. `content` is the words without their fillers.
fn event(words: [Text], content: [Text], game: Game) -> Cue? {
  if is_placeless(words) { return :maam_coming }
  is_about_maam = figures(content).first() is :maam | :helper(:awa)
  if mentions(content, plainly_clear) { return :clear(try obstacle_meant(content, game)) }
  if not is_about_maam {
    is_bare = content.size == 1 and (first_obstacle(content) is not none or words == ["gate"])
    if is_bare or mentions(content, giving_way) { return :clear(try obstacle_meant(content, game)) }
    if first_obstacle(content) is not none or first_helper(content) is not none { return none }
  }

  if (vocabulary.destination(content) else first_place(content)) is some(place) {
    is_on_route = place is :gate | :yard | :tunnel | :ringside
    could_be_maam = is_about_maam or content.size == 1 or mentions(words, "she her")
    return if is_on_route and could_be_maam { :maam_at(place) } else { none }
  }

  if is_about_maam or (content.is_empty() and words.has("her")) { :maam_coming } else { none }
}

// Tests whether a cue says whom Maam meets, or where she has been, and not where she'll be.
fn is_placeless(words: [Text]) -> Bool {
  content = without(words, fillers)
  if not is_maams_progress(words, content) { return false }
  places = content.count(word => place_named(word) is not none)
  if places == 0 {
    first_obstacle(content) is not none
  } else {
    places == 1 and leaves_first_place(content)
  }
}

// "Maam's way is clear" and "she distracts the steward" are about a way that opens.
fn is_maams_progress(words: [Text], content: [Text]) -> Bool {
  if content.find_where(word => is_in(word, plainly_clear)) is some(at) {
    if content.has("way") or first_obstacle(content[at..]) is none { return false }
  }

  if figures(content).first() is :maam | :helper(:awa) { return true }
  step = without(content, "get gets {moving}").first() else return false
  mentions(words, "she her")
    and (is_in(step, "reach reaches reached at to near through pass passes past out {leaving}")
      or (step == "clear" and content.has("of")))
}

// She doesn't in "Maam leaves for the yard", and she's still in sight as she "walks past the gate".
fn leaves_first_place(content: [Text]) -> Bool {
  before = content[..content.find_where(word => place_named(word) is not none) else content.size]
  at = before.find_last_where(word => is_in(word, "out past {leaving}")) else return false
  if before[..=at] is [.., verb, "past"] and is_in(verb, moving) { return false }

  // One word may describe the place, as in "the main gate".
  between = without(before[at + 1..], "of from")
  between.size <= 1 and figures(between).is_empty() and not mentions(between, arriving)
}

// A place stands for whoever will be blocking it at the last word.
fn obstacle_meant(words: [Text], game: Game) -> Obstacle? {
  if first_obstacle(words) is some(obstacle) { return obstacle }
  if first_place(words) is some(place) {
    stage = game.stage_on(drums.last_turn)
    return Obstacle.all.first_where(obstacle => stage.place_of(obstacle) == place)
  }

  if first_helper(words) is some(who) {
    return Obstacle.all.first_where(obstacle => obstacle.opener == who)
  }

  if mentions(words, plainly_clear) and not words.has("they") { :steward } else { none }
}
