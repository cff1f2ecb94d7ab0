// Reads a single deed or post. Its `head` is its clause without any "when" and the cue after that.
import ./arena { Place }
import ./cast { Cue, Deed, Helper }
import ./cue_parser
import ./game { Favor, Game }
import ./releases
import ./remarks
import ./verbs { deed_named, is_verb, repeat_verbs, say_verbs, stay_verbs, walk_verbs }
import ./vocabulary { Puzzle, destination, figure_named, is_in, mentions, place_named, without }

// Any words after the deed's own are its cue, as in "distract steward lion". Fails with a Puzzle.
pub fn read_alone(who: Helper, head: [Text], game: Game) -> List<Favor> {
  head_favors(who, head, none, game)
}

// Any words after the deed's own are passed over. Fails with a Puzzle.
pub fn read_with_cue(who: Helper, head: [Text], cue: Cue, game: Game) -> List<Favor> {
  if deed_by_object(who, head) is some(deed) { return [:on_cue(deed, cue)] }
  head_favors(who, head, cue, game)
}

// "Repeat lion" and "go to the stands to repeat lion" name the word that they wait for.
pub fn is_repeat(who: Helper, head: [Text]) -> Bool {
  verb = without(head, "{walk_verbs} {stay_verbs}").first_where(word => is_verb(who, word))
    else return false
  is_in(verb, repeat_verbs)
}

// With a vague verb, as in "keep the steward busy" or "walk Maam in", the object gives the deed.
fn deed_by_object(who: Helper, head: [Text]) -> Deed? {
  vague = "bring take lead walk move"
  if head.any(word => is_verb(who, word) and not is_in(word, vague)) { return none }
  for word in head {
    if figure_named(word) is :obstacle(obstacle) { return :clear(obstacle) }
    if figure_named(word) is :maam { return :bring }
  }

  none
}

// `stated` is the cue that the deed has been given, if any.
fn head_favors(who: Helper, head: [Text], stated: Cue?, game: Game) -> List<Favor> {
  releases.reject_partial(who, head, game)
  at = head.find_where(word => is_verb(who, word)) else {
    // "Pape stands" needs no verb.
    [word] = without(head, "to the") else fail Puzzle.no_deed(who)
    place = place_named(word) else fail Puzzle.no_deed(who)
    return if stated is none { [:post(place)] } else { fail Puzzle.post_on_cue }
  }

  verb = head[at]
  objects = head[at + 1..]
  if verb == "forget" {
    if stated is none { return [:forget] }

    // "Forget about when Maam comes" names a cue, but "forget it when Maam comes" waits for one.
    fail (if releases.is_complete(objects) { Puzzle.no_deed(who) } else { Puzzle.partial_release })
  }

  if not is_in(verb, "{walk_verbs} {stay_verbs}") {
    return deed_favors(who, verb, objects, stated, not head[..at].has("to"), game)
  }

  if objects.has("for") { fail Puzzle.no_cue }  // "Wait for the song" doesn't say what to do then.

  // In "run to the stands to wave" and "go fetch Maam", another deed follows.
  next = objects.find_where(word => is_verb(who, word))
  place = destination(objects[..next else objects.size])
  posts: List<Favor> = if place is some(post) { [:post(post)] } else { [] }
  if next is some(deed_at) {
    return posts + head_favors(who, objects[deed_at..], stated, game)
  }

  if stated is not none { fail Puzzle.post_on_cue }
  if place is not none { return posts }
  if is_in(verb, stay_verbs) { [:stay] } else { fail Puzzle.no_place }
}

fn deed_favors(
  who: Helper,
  verb: Str,
  objects: [Text],
  stated: Cue?,
  is_terse: Bool,
  game: Game,
) -> List<Favor> {
  if is_in(verb, repeat_verbs) {
    cue = stated else cue_parser.parse(objects, game)
    :word(word) = cue else fail Puzzle.not_one_word
    return [:on_cue(:shout(word), cue)]
  }

  var found = List<Favor>(), rest = copy objects
  if is_in(verb, "wave signal whistle {say_verbs}")
      and find_post(rest, stated is none) is some((start, end, place)) {
    found.push(:post(place))
    rest.remove_range(start, if stated is none { end } else { rest.size })
  }

  deed = deed_named(who, verb, rest) else {
    // In "Pape shout go lion", the first word is his and the second is his cue. In "shout go too
    // when lion", the second is passed over.
    is_first = if stated is none {
      is_terse
    } else {
      rest is [first, "too" | "well"] and not is_in(first, "word out")
    }

    end = if is_first { min(1, rest.size) } else { rest.size }
    word = cue_parser.cue_word(rest[..end])
    rest.remove_range(0, end)
    :shout(word)
  }

  cue = stated else implied_cue(deed, rest, is_terse, game)
  found.push(if cue is some(agreed) { :on_cue(deed, agreed) } else { :now(deed) })
  found
}

// Finds where "from the stands" starts and ends in the words after a verb. If they may hold a cue,
// the place in "Maam is in the yard" or "I shout lion from the gate" is that cue's.
fn find_post(words: [Text], may_hold_cue: Bool) -> (Size, Size, Place)? {
  start = try words.find_where(word => is_in(word, "from in"))
  at = start + try words[start..].find_where(word => place_named(word) is not none)
  place = try place_named(words[at])
  before = words[..start]
  is_maams = words[start] == "in"
    and place is :gate | :yard | :tunnel | :ringside
    and before.any(word => word == "she" or figure_named(word) is :maam | :helper(:awa))
  if may_hold_cue and (is_maams or mentions(before, say_verbs)) { return none }
  (start, at + 1, place)
}

// Returns the cue in "Fatou distract lion" or "to wave on the whistle", which have no "when".
fn implied_cue(deed: Deed, words: [Text], is_terse: Bool, game: Game) -> Cue? {
  if words is [word] and game.agreed_words().has(word) { return :word(word) }
  phrase = "{objects_of(deed)} the a an of to with at for"

  // In "Maam's rhythm", she's no cue.
  start = if words.find("rhythm") is some(at) { at } else { 0 }
  end = words[start..].find_where(word => not is_in(word, phrase)) else return none
  tail = words[start + end..]
  if without(tail, "now right away here").is_empty() { return none }
  if remarks.is_after_deed(tail) { return none }
  if tail[0] == "on" { return cue_parser.parse(tail[1..], game) }
  if not is_terse { fail Puzzle.no_cue }
  cue_parser.parse(tail, game)
}

// The words that finish a deed's own phrase, and so can't begin its cue.
pub table objects_of(deed: Deed) -> Str {
  :bring                => "maam coumba grandmother grandma granny her in through gate saliou brother ringside"
  :clear(:steward)      => "steward diop guard him coffee cup gate"
  :clear(:entourage)    => "entourage rival ngor praises"
  :clear(:crew)         => "crew television tv camera cameras interview"
  :clear(:crowd)        => "crowd rhythm drum drums sabar"
  :wave                 => "scarf"
  :whistle or :shout(_) => "loudly"
}
