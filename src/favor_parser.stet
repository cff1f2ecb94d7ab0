// Reads what a helper is being asked to do: the part of a request that follows their name.
import ./cast { Cue, Deed, Helper, Task }
import ./clauses { Clause, Group }
import ./cue_parser
import ./deed_parser { objects_of, read_alone, read_with_cue }
import ./delays
import ./game { Favor, Game }
import ./leading_cue
import ./second_helper { Order }
import ./sentence { Sentence }
import ./verbs { deed_named, is_verb, repeat_verbs, stay_verbs, vague_verbs, walk_verbs }
import ./vocabulary { Puzzle, figure_named, first_place, is_in, mentions, without }

// These describe a deed, so what follows its verb is no cue if it has one of them.
const describers =
  "a an your his to for with like it word out inside monsieur too twice again hard high loud "
    + "aside apart away along off up over him them"

// A cue that came before the helper's name. It has no "when" if it began with "on" or "as".
pub data Preface { cue_words: List<Text>, has_when: Bool }

// Reads one or more clauses that are joined by "and", "then" or a comma. Fails with a Puzzle.
pub fn favors(who: Helper, said: Sentence, game: Game, preface: Preface? = none) -> List<Favor> {
  for order in second_helper.orders(who, said) {
    is_cue = is_only_cue(who, said, order, game, preface) catch puzzle {
      if puzzle is :cannot_give(..) { fail puzzle }
      false
    }

    if not is_cue { fail Puzzle.two_helpers }
  }

  read_favors(who, said, game, preface)
}

// Tests whether what looks like an order is the cue of a deed that would have none without it, as
// in "mbaye drum, pape waves". Fails with a Puzzle if either way of reading the request does.
fn is_only_cue(who: Helper, said: Sentence, order: Order, game: Game, preface: Preface?) -> Bool {
  cue_words = second_helper.as_cue(said, order) else return false
  end = order.start + cue_words.size
  if said.words.has("now") or cue_parser.find_marker(cue_words) is not none { return false }

  // "Pape wave" can be a cue too, but not with a cue, a post or another deed of Pape's after it.
  told = without(said.words[order.after_name..end], "please")
  if is_verb(order.who, told[0]) {
    has_more = order.start > 0 and end < said.words.size
    if has_more or read_alone(order.who, told, game) is not [:now(_)] { return false }
  }

  uncued = uncued_favors(who, said.cut(order.start, end), game, preface)
  if not uncued.any(favor => favor is :now(_)) { return false }
  cue = cue_parser.parse(cue_words, game)
  cued = read_favors(who, said, game, preface)
  cued.map(deed_of) == uncued.map(deed_of)
    and cued.filter_map(cue_of).count(own => own == cue)
      > uncued.filter_map(cue_of).count(own => own == cue)
}

// Reads what's left of a request without a cue. The APART in "drum the crowd apart" isn't another.
fn uncued_favors(who: Helper, rest: Sentence, game: Game, preface: Preface?) -> List<Favor> {
  is_one_deed = preface is none
    and not rest.words.is_empty()
    and rest.phrase_at(0) == rest.words
    and not mentions(rest.words, "and then {cue_parser.cue_markers}")
  if is_one_deed {
    hurried_favors(who, rest.words, :any_wave, false, game)
  } else {
    read_favors(who, rest, game, preface)
  }
}

fn read_favors(who: Helper, said: Sentence, game: Game, preface: Preface?) -> List<Favor> {
  cue_parser.reject_negatives(said.words, game.agreed_words())
  var leading: Cue? = none
  if preface?.cue_words is some(cue_words) {
    cue_parser.reject_negatives(cue_words, game.agreed_words())
    leading = cue_parser.parse(cue_words, game)
  }

  has_when = preface?.has_when == true or cue_parser.find_marker(said.words) is not none
  groups = clauses.split(who, said, leading, game, head => {
    if has_when and has_stray_word(who, head, game) { none } else { terse_cue(who, head, game) }
  })

  if groups.all(group => group.clauses.is_empty()) { fail Puzzle.no_deed(who) }
  if waits_with_cue(who, groups, game) { fail Puzzle.delay }
  var found = List<Favor>()
  for group in groups { found.append(group_favors(who, group, has_when, game)) }
  found
}

// "Wait" by itself is a post, unless the request has a cue that it could be putting off.
fn waits_with_cue(who: Helper, groups: [Group], game: Game) -> Bool {
  all = groups.flat_map(group => group.clauses)
  all.any(clause => delays.is_bare_wait(who, clause.head))
    and (groups.any(group => group.leading is not none)
      or all.any(clause => (clause.stated else terse_cue(who, clause.head, game)) is not none))
}

// A deed with no cue of its own shares the one that came first. If none did, it shares the next, as
// in "sing and wave when I shout lion".
fn group_favors(who: Helper, group: Group, has_when: Bool, game: Game) -> List<Favor> {
  if group.leading is some(cue) and group.clauses is [only] and only.stated is none {
    return cued_favors(who, only.head, cue, game)
  }

  // In "wave and repeat tiger when lion", the last deed has its cue, so LION is the wave's. So it
  // is in "wave and whistle on tiger when lion".
  if group.leading is none
      and group.clauses is [_, .., last]
      and last.stated is some(cue)
      and group.clauses.count(clause => clause.stated is not none) == 1
      and terse_cue(who, last.head, game) is :word(word)
      and (is_repeat(who, last.head) or named_word(who, last.head, game) == word) {
    uncued = group.clauses.map(clause => Clause { head: clause.head, stated: none })
    return group_favors(who, Group { leading: cue, clauses: uncued }, has_when, game)
  }

  var found = List<Favor>()
  for at, clause in reverse group.clauses {
    shared = group.leading else found.filter_map(favor => cue_of(favor)).first()
    has_stray = has_when and clause.stated is none and has_stray_word(who, clause.head, game)
    asked = if clause.stated is none and shared is some(cue) and follows_now(who, clause.head) {
      hurried_favors(who, clause.head, cue, has_stray, game)
    } else if has_stray {
      cued_favors(who, clause.head, shared else fail Puzzle.no_cue, game)
    } else {
      clause_favors(who, clause, shared, at == group.clauses.size - 1, game)
    }

    found = asked + found
  }

  // In "when I shout lion, wave when Yacine sings", both cues are for the one deed.
  if group.leading is some(cue) and not found.any(favor => cue_of(favor) == cue) {
    fail Puzzle.two_cues
  }

  found
}

// Tests whether "now" comes just before a clause's verb.
fn follows_now(who: Helper, head: [Text]) -> Bool {
  verb = head.find_where(word => is_verb(who, word))
    else head.find_where(word => is_in(word, vague_verbs))
    else return false

  // In "now go to the stands to wave", it's only the post that's taken up now.
  next = head[verb + 1..].find_where(word => is_verb(who, word)) else 0
  head[..verb].last() == "now"
    and not (is_in(head[verb], "{walk_verbs} {stay_verbs}")
      and first_place(head[verb..=verb + next]) is not none)
}

// "Now wave at Mbaye" is read as if it took the `shared` cue, so that its other words are passed
// over in the same way. Then it's done at once.
fn hurried_favors(
  who: Helper,
  head: [Text],
  shared: Cue,
  has_stray: Bool,
  game: Game,
) -> List<Favor> {
  if is_repeat(who, head) or (not has_stray and has_own_time(who, head, true, game)) {
    return read_alone(who, head, game)
  }

  promised = cued_favors(who, head, shared, game) catch _ { read_alone(who, head, game) }
  promised.map(favor => if favor is :on_cue(deed, _) { Favor.now(deed) } else { favor })
}

fn cue_of(favor: Favor) -> Cue? {
  if favor is :on_cue(_, cue) { cue } else { none }
}

fn deed_of(favor: Favor) -> Deed? {
  if favor is :now(deed) | :on_cue(deed, _) { deed } else { none }
}

fn terse_cue(who: Helper, head: [Text], game: Game) -> Cue? {
  alone = read_alone(who, head, game) catch _ { return none }
  alone.filter_map(favor => cue_of(favor)).first()
}

// A new word is no cue in a request that has a "when", unless it's the one to repeat.
fn has_stray_word(who: Helper, words: [Text], game: Game) -> Bool {
  not is_repeat(who, words) and has_new_word(who, words, game)
}

// Tests whether a clause's only cue would be a word that nobody is listening for, with no "on"
// before it. That's TIGER in "pape wave tiger".
fn has_new_word(who: Helper, words: [Text], game: Game) -> Bool {
  verb = words.find_where(word => is_verb(who, word)) else return false
  head = words[verb..]
  if has_cue_after_on(head) { return false }
  alone = read_alone(who, head, game) catch puzzle {
    // The word may be a command, as in "wave again".
    return puzzle is :reserved(word)
      and head.last() == word
      and not leading_cue.ends_with_shouted_word(head)
  }

  alone.any(favor => cue_of(favor) is :word(word) and not game.agreed_words().has(word))
}

// "Repeat lion" and "go to the stands to repeat lion" name the word that they wait for.
fn is_repeat(who: Helper, head: [Text]) -> Bool {
  verb = without(head, "{walk_verbs} {stay_verbs}").first_where(word => is_verb(who, word))
    else return false
  is_in(verb, repeat_verbs)
}

fn clause_favors(
  who: Helper,
  clause: Clause,
  shared: Cue?,
  is_last: Bool,
  game: Game,
) -> List<Favor> {
  head = clause.head
  if clause.stated is some(cue) { return cued_favors(who, head, cue, game) }
  cue = shared else return read_alone(who, head, game)
  if has_own_time(who, head, is_last, game) { return read_alone(who, head, game) }

  // A post can't wait for a cue, but can be taken up first, as in "go to the stands and wave".
  if is_last { return cued_favors(who, head, cue, game) }
  cued_favors(who, head, cue, game) catch _ { read_alone(who, head, game) }
}

// Tests whether a clause with no "when" still says when, as "wave now", "wave on the song" and
// "wave song" do, and "wave your scarf" doesn't.
fn has_own_time(who: Helper, head: [Text], is_last: Bool, game: Game) -> Bool {
  is_shouted = leading_cue.ends_with_shouted_word(head)
  if head is [.., "now"] | [.., "right", "away"] and not is_shouted { return true }
  at = head.find_where(word => is_verb(who, word) and not is_in(word, walk_verbs)) else return false
  objects = head[at + 1..]
  if has_cue_after_on(objects) { return true }
  if only_describe(objects, game) { return false }

  // "Bring Maam" names no cue, even if someone is listening for the word MAAM.
  if objects is [word]
      and deed_named(who, head[at], objects) is some(deed)
      and is_in(word, objects_of(deed)) {
    return false
  }

  // The last deed can have any words after it, as it could if its cue came next.
  alone = read_alone(who, head, game) catch puzzle {
    return not is_last or puzzle is :no_place_for_maam | :cannot_give(..)
  }

  alone.any(favor => cue_of(favor) is not none)
}

// The "on" is part of the deed in "pass it on too" and "bring Maam on in".
fn has_cue_after_on(words: [Text]) -> Bool {
  if words is [.., "it", "on", "too" | "well"] | [.., "maam" | "her", "on", "in" | "through"] {
    return false
  }

  words.find("on") is some(on) and on < words.size - 1
}

fn only_describe(objects: [Text], game: Game) -> Bool {
  if objects is [word] and game.agreed_words().has(word) { return false }
  if objects is ["at", "the", "song" | "whistle" | "drum"] { return false }
  objects.is_empty()
    or objects.any(word => is_in(word, describers) or word.ends_with("ly"))
    or objects is [.., "the", _] | ["her", "song"]
    or (objects.first() == "at" and objects.any(word => figure_named(word) is not none))
}

fn cued_favors(who: Helper, head: [Text], cue: Cue, game: Game) -> List<Favor> {
  own = named_word(who, head, game).map(word => Cue.word(word)) else plain_cue(who, head, game)
  if own is not none and own != cue { fail Puzzle.two_cues }
  read_with_cue(who, head, cue, game)
}

// Returns the word in "wave on tiger" or "repeat tiger", whether or not anyone is listening for it.
fn named_word(who: Helper, head: [Text], game: Game) -> Text? {
  deed_at = try head.find_where(word => {
    (is_verb(who, word) and not is_in(word, "{walk_verbs} {stay_verbs}"))
      or figure_named(word) is :maam | :obstacle(_)
  })

  objects = head[deed_at + 1..]
  if is_repeat(who, head) and lone_word(objects, game) is some(word) { return word }
  word = try lone_word(objects[try objects.find("on") + 1..], game)
  cue = cue_parser.parse([word], game) catch _ { return none }
  if cue == :word(word) and has_cue_after_on(head) { word } else { none }
}

// Returns the word that these begin with, unless it only describes a deed, as "loudly" does, or
// begins a longer phrase, as in "what you hear".
fn lone_word(words: [Text], game: Game) -> Text? {
  named = words[words.first_items(2).find("word").map(at => at + 1) else 0..]
  word = try named.first()
  others = "{describers} {cue_parser.fillers} this everything on in from through well now"
  describes = is_in(word, others) or word.ends_with("ly")
  is_word = not describes or (named.size == 1 and word != "it" and game.agreed_words().has(word))
  next = named.get(1) else "on"
  is_alone = (is_in(next, others) and not is_in(next, cue_parser.fillers)) or next.ends_with("ly")
  if is_word and is_alone { word } else { none }
}

// Returns the cue in "wave on the song", but none where the words may only say more about the deed,
// as in "beat on the drum", "signal Maam", "clear tunnel" and "wave back".
fn plain_cue(who: Helper, words: [Text], game: Game) -> Cue? {
  head = words[try words.find_where(word => is_verb(who, word))..]
  if not has_own_time(who, head, true, game) { return none }
  alone = read_alone(who, head, game) catch puzzle {
    if puzzle is :no_place_for_maam and head.has("on") { fail puzzle }

    // "Sing my song" names the deed twice, and no cue.
    if puzzle is :cannot_give(_, signal)
        and (head.has("on") or deed_named(who, head[0], []) != signal) {
      fail Puzzle.two_cues
    }

    return none
  }

  some(:on_cue(deed, cue)) = alone.last() else return none
  is_new_word = cue is :word(word) and not game.agreed_words().has(word)
  is_on_maam = head is [.., "on", name] and figure_named(name) is :maam
  is_object = (cue == :maam_coming and not is_on_maam)
    or (first_place(head) is not none and not head.has("on"))
  if is_new_word or is_object or Task { who, deed }.gives(cue) { none } else { cue }
}
