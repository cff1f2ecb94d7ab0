// Decides whether a deed's words name a cue of its own, with no "when" before it.
//
// Whether it wins over another cue depends on how firmly they name it. From the firmest down:
// 1. A word after "on" or "repeat", or a plain cue as in "wave song", is the deed's cue. To give
//    the deed another is refused.
// 2. Words that may only say more about the deed, as in "signal Maam", are passed over if it's
//    given a cue. But in a list they can still keep it from sharing one, as `Timing` says.
// 3. A word that nobody is listening for, as in "wave tiger", is a cue only in a request with no
//    "when". In one with a "when" it's a stray, and its deed needs another cue.
import ./cast { Cue, Deed, Helper, Task }
import ./cue_parser
import ./deed_parser
import ./game { Game }
import ./grammar { fillers }
import ./shouted_words { ends_with_shouted_word }
import ./verbs { deed_named, is_verb, stay_verbs, vague_verbs, walk_verbs }
import ./vocabulary { Puzzle, figure_named, first_place, is_in }

// What a deed does about the cue of the list that it's in.
pub type Timing =
  | own      // It says its own time, as "wave song" and "wave now" do.
  | now      // It has "now" just before its verb, and says no other time.
  | unclear  // It has more words, which make no sense without a cue.
  | shared   // It takes the list's cue.

pub type OwnCue {
  pub readonly cue: Cue?,  // This is what the deed waits for if it's given no other cue.
  pub readonly timing: Timing,
  pub readonly is_stray: Bool,
  pub readonly is_named_word: Bool,  // `cue` is the word after "on" or "repeat".
  firmness: Firmness,
}

// What comes of giving the deed a cue.
type Firmness = yields | insists(Cue) | refused(Puzzle)

// What the words after the verb look like, before any cue is looked for in them.
type Shape = timed | descriptive | bare

// What comes of reading the deed as if it were the whole request.
type Trial =
  | uncued
  | cued(Deed, Cue)
  | bad_cue(Puzzle)  // It names a cue that's refused, as "wave on my whistle" does.
  | command          // Its cue would be a word that's a command, as in "wave again".
  | unreadable

// These describe a deed, so what follows its verb is no cue if it has one of them.
const describers =
  "a an your his to for with like it word out inside monsieur too twice again hard high loud "
    + "aside apart away along off up over him them"

// `has_when` says whether the request has a "when" anywhere.
pub fn read(who: Helper, head: [Text], has_when: Bool, game: Game) -> OwnCue {
  shape = shape_of(who, head, game)
  as_said = trial(who, head, game)

  // After "to", as in "ask Pape to wave tiger", a cue needs an "on". So what the words could name
  // is read from the verb on.
  terse = head[head.find_where(word => is_verb(who, word)) else 0..]
  if_terse = if terse.size == head.size { as_said } else { trial(who, terse, game) }

  repeats = deed_parser.is_repeat(who, head)
  word = named_word(who, head, repeats, game)
  is_stray =
    has_when and not repeats and is_new_word(if_terse, game) and not has_cue_after_on(terse)
  timing = if is_stray { Timing.shared } else { timing_of(shape, as_said) }
  OwnCue {
    cue: if as_said is :cued(_, cue) and not is_stray { cue } else { none },
    timing: if timing != :own and follows_now(who, head) { :now } else { timing },
    is_stray,
    is_named_word: as_said is :cued(_, :word(heard)) and (repeats or word == heard),
    firmness: match (word, shape) {
      (some(named), _) => :insists(:word(named))
      (none, :descriptive) => :yields
      (none, :timed | :bare) => firmness_of(who, terse, if_terse, game)
    },
  }
}

// Fails with a Puzzle unless the deed can be given this cue.
pub fn OwnCue.reject_other(self, given: Cue) {
  match @firmness {
    :yields => {}
    :insists(cue) => if cue != given { fail Puzzle.two_cues }
    :refused(puzzle) => fail puzzle
  }
}

fn trial(who: Helper, head: [Text], game: Game) -> Trial {
  favors = deed_parser.read_alone(who, head, game) catch puzzle {
    return match puzzle {
      :no_place_for_maam | :cannot_give(..) => :bad_cue(puzzle)
      :reserved(word) if head.last() == word and not ends_with_shouted_word(head) => :command
      else => :unreadable
    }
  }

  if favors.last() is some(:on_cue(deed, cue)) { :cued(deed, cue) } else { :uncued }
}

// "Wave now" and "wave on the song" are timed, "wave at Mbaye" is descriptive, and "wave song" is
// bare.
fn shape_of(who: Helper, head: [Text], game: Game) -> Shape {
  if head is [.., "now"] | [.., "right", "away"] and not ends_with_shouted_word(head) {
    return :timed
  }

  at = head.find_where(word => is_verb(who, word) and not is_in(word, walk_verbs))
    else return :descriptive
  objects = head[at + 1..]
  if has_cue_after_on(objects) { return :timed }
  if only_describe(objects, game) { return :descriptive }

  // "Bring Maam" names no cue, even if someone is listening for the word MAAM.
  is_object = objects is [word]
    and deed_named(who, head[at], objects) is some(deed)
    and is_in(word, deed_parser.objects_of(deed))
  if is_object { :descriptive } else { :bare }
}

table timing_of(shape: Shape, as_said: Trial) -> Timing {
  :timed       | _                        => :own
  :descriptive | _                        => :shared
  :bare        | :cued(..) or :bad_cue(_) => :own
  :bare        | :command or :unreadable  => :unclear
  :bare        | :uncued                  => :shared
}

// A deed insists on the cue in "wave on the song", but not where the words may only say more about
// it, as in "beat on the drum", "signal Maam", "clear tunnel" and "wave back".
fn firmness_of(who: Helper, terse: [Text], if_terse: Trial, game: Game) -> Firmness {
  has_on = terse.has("on")
  match if_terse {
    :cued(deed, cue) => {
      is_on_maam = terse is [.., "on", name] and figure_named(name) is :maam
      is_object =
        (cue == :maam_coming and not is_on_maam) or (first_place(terse) is not none and not has_on)
      is_loose = is_new_word(if_terse, game) or is_object or Task { who, deed }.gives(cue)
      if is_loose { :yields } else { :insists(cue) }
    }
    :bad_cue(:no_place_for_maam) if has_on => :refused(:no_place_for_maam)
    // "Sing my song" names the deed twice, and no cue.
    :bad_cue(:cannot_give(_, signal)) if has_on or deed_named(who, terse[0], []) != signal =>
      :refused(:two_cues)
    :bad_cue(_) | :uncued | :command | :unreadable => :yields
  }
}

// Tests whether the cue would be a word that nobody is listening for.
fn is_new_word(tried: Trial, game: Game) -> Bool {
  tried is :command or (tried is :cued(_, :word(word)) and not game.agreed_words().has(word))
}

// Returns the word in "wave on tiger" or "repeat tiger", whether or not anyone is listening for it.
fn named_word(who: Helper, head: [Text], repeats: Bool, game: Game) -> Text? {
  deed_at = try head.find_where(word => {
    (is_verb(who, word) and not is_in(word, "{walk_verbs} {stay_verbs}"))
      or figure_named(word) is :maam | :obstacle(_)
  })

  objects = head[deed_at + 1..]
  if repeats and lone_word(objects, game) is some(word) { return word }
  word = try lone_word(objects[try objects.find("on") + 1..], game)
  cue = cue_parser.parse([word], game) catch _ { return none }
  if cue == :word(word) and has_cue_after_on(head) { word } else { none }
}

// Returns the word that these begin with, unless it only describes a deed, as "loudly" does, or
// begins a longer phrase, as in "what you hear".
fn lone_word(words: [Text], game: Game) -> Text? {
  named = words[words.first_items(2).find("word").map(at => at + 1) else 0..]
  word = try named.first()
  others = "{describers} {fillers} this everything on in from through well now"
  describes = is_in(word, others) or word.ends_with("ly")
  is_word = not describes or (named.size == 1 and word != "it" and game.agreed_words().has(word))
  next = named.get(1) else "on"
  is_alone = (is_in(next, others) and not is_in(next, fillers)) or next.ends_with("ly")
  if is_word and is_alone { word } else { none }
}

// The "on" is part of the deed in "pass it on too" and "bring Maam on in".
fn has_cue_after_on(words: [Text]) -> Bool {
  if words is [.., "it", "on", "too" | "well"] | [.., "maam" | "her", "on", "in" | "through"] {
    return false
  }

  words.find("on") is some(on) and on < words.size - 1
}

fn only_describe(objects: [Text], game: Game) -> Bool {
  if objects is [word] and game.agreed_words().has(word) { return false }
  if objects is ["at", "the", "song" | "whistle" | "drum"] { return false }
  objects.is_empty()
    or objects.any(word => is_in(word, describers) or word.ends_with("ly"))
    or objects is [.., "the", _] | ["her", "song"]
    or (objects.first() == "at" and objects.any(word => figure_named(word) is not none))
}

// Tests whether "now" comes just before a clause's verb.
fn follows_now(who: Helper, head: [Text]) -> Bool {
  verb = head.find_where(word => is_verb(who, word))
    else head.find_where(word => is_in(word, vague_verbs))
    else return false

  // In "now go to the stands to wave", it's only the post that's taken up now.
  next = head[verb + 1..].find_where(word => is_verb(who, word)) else 0
  head[..verb].last() == "now"
    and not (is_in(head[verb], "{walk_verbs} {stay_verbs}")
      and first_place(head[verb..=verb + next]) is not none)
}
