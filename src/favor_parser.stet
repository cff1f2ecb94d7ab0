// Reads what a helper is being asked to do: the part of a request that follows their name.
import ./cast { Cue, Deed, Helper }
import ./cue_parser { cue_markers }
import ./game { Favor, Game }
import ./leading_cue
import ./verbs { deed_named, is_verb, repeat_verbs, say_verbs, stay_verbs, walk_verbs }
import ./vocabulary { Puzzle, first_place, figure_named, helper_named, is_in, without }

// Reads one or more clauses that are joined by "and" or "then". Fails with a Puzzle.
pub fn favors(who: Helper, words: [Text], game: Game) -> List<Favor> {
  cue_parser.reject_negatives(words)
  var found = List<Favor>(), rest = copy words, leading: Cue? = none
  while not rest.is_empty() {
    if leading_cue.read(who, rest, game) is some(opening) {
      leading = opening.cue
      rest.remove_range(0, opening.deed_at)
    }

    end = rest.find_where(word => is_in(word, "and then")) else rest.size
    clause = copy rest[..end]
    rest.remove_range(0, min(end + 1, rest.size))

    // The first clause of "go and fetch Maam" asks for nothing.
    if without(clause, "her him to go please").all(word => helper_named(word) == who) { continue }
    if names_another(who, clause) { fail Puzzle.two_helpers }
    found.append(clause_favors(who, clause, leading.take(), game))
  }

  if found.is_empty() { fail Puzzle.no_deed(who) }

  // In "sing and wave when I shout lion", the one cue is for both.
  var later: Cue? = none
  for at in reverse 0..found.size {
    if found[at] is :on_cue(_, cue) { later = cue }
    if found[at] is :now(deed) and later is some(cue) { found[at] = :on_cue(deed, cue) }
  }

  found
}

// Tests whether someone else is named as the one who's to do the deed.
fn names_another(who: Helper, clause: [Text]) -> Bool {
  end = clause.find_where(word => is_verb(who, word) or is_in(word, cue_markers)) else clause.size
  clause[..end].any(word => helper_named(word) is some(other) and other != who)
}

// The words that finish a deed's own phrase, and so can't begin its cue.
table objects_of(deed: Deed) -> Str {
  :bring                => "maam coumba grandmother grandma granny her in through gate saliou brother ringside"
  :clear(:steward)      => "steward diop guard him coffee cup gate"
  :clear(:entourage)    => "entourage rival ngor praises"
  :clear(:crew)         => "crew television tv camera cameras interview"
  :clear(:crowd)        => "crowd rhythm drum drums sabar"
  :wave                 => "scarf"
  :whistle or :shout(_) => "loudly"
}

fn clause_favors(who: Helper, clause: [Text], leading: Cue?, game: Game) -> List<Favor> {
  end = clause.find_where(word => is_in(word, cue_markers)) else clause.size
  head = without(clause[..end], "as please")
  var stated = leading
  if cue_parser.find_marker(clause) is some(at) {
    if leading is not none { fail Puzzle.two_cues }
    stated = cue_parser.parse(clause[at + 1..], game)
  }

  if stated is none and end < clause.size { fail Puzzle.no_cue }
  if stated is some(cue) and deed_by_object(who, head) is some(deed) { return [:on_cue(deed, cue)] }
  head_favors(who, head, stated, game)
}

// With a vague verb, as in "keep the steward busy" or "walk Maam in", the object gives the deed.
fn deed_by_object(who: Helper, head: [Text]) -> Deed? {
  vague = "bring take lead walk move"
  if head.any(word => is_verb(who, word) and not is_in(word, vague)) { return none }
  for word in head {
    if figure_named(word) is :obstacle(obstacle) { return :clear(obstacle) }
    if figure_named(word) is :maam { return :bring }
  }

  none
}

// `head` is a clause up to its "when", and `stated` is the cue after that, if there was one.
fn head_favors(who: Helper, head: [Text], stated: Cue?, game: Game) -> List<Favor> {
  at = head.find_where(word => is_verb(who, word)) else {
    // "Pape stands" needs no verb.
    [word] = without(head, "to the") else fail Puzzle.no_deed(who)
    place = vocabulary.place_named(word) else fail Puzzle.no_deed(who)
    return if stated is none { [:post(place)] } else { fail Puzzle.post_on_cue }
  }

  verb = head[at]
  objects = head[at + 1..]
  if verb == "forget" {
    return if stated is none { [:forget] } else { fail Puzzle.no_deed(who) }
  }

  if not is_in(verb, "{walk_verbs} {stay_verbs}") {
    return deed_favors(who, verb, objects, stated, not head[..at].has("to"), game)
  }

  if objects.has("for") { fail Puzzle.no_cue }  // "Wait for the song" doesn't say what to do then.

  // In "run to the stands to wave" and "go fetch Maam", another deed follows.
  next = objects.find_where(word => is_verb(who, word))
  place = first_place(objects[..next else objects.size])
  posts: List<Favor> = if place is some(post) { [:post(post)] } else { [] }
  if next is some(deed_at) {
    return posts + head_favors(who, objects[deed_at..], stated, game)
  }

  if stated is not none { fail Puzzle.post_on_cue }
  if place is not none { return posts }
  if is_in(verb, stay_verbs) { [:stay] } else { fail Puzzle.no_place }
}

fn deed_favors(
  who: Helper,
  verb: Str,
  objects: [Text],
  stated: Cue?,
  is_terse: Bool,
  game: Game,
) -> List<Favor> {
  if is_in(verb, repeat_verbs) {
    cue = stated else cue_parser.parse(objects, game)
    :word(word) = cue else fail Puzzle.not_one_word
    return [:on_cue(:shout(word), cue)]
  }

  var found = List<Favor>(), rest = copy objects
  if rest.find_where(word => is_in(word, "from in")) is some(at)
      and first_place(rest[at..]) is some(place)
      and is_in(verb, "wave signal whistle {say_verbs}") {
    found.push(:post(place))
    rest.truncate(at)
  }

  deed = deed_named(who, verb, rest) else {
    // In "Pape shout go lion", the first word is his and the second is his cue.
    end = if stated is none and is_terse { min(1, rest.size) } else { rest.size }
    word = cue_parser.cue_word(rest[..end])
    rest.remove_range(0, end)
    :shout(word)
  }

  cue = stated else implied_cue(deed, rest, is_terse, game)
  found.push(if cue is some(agreed) { :on_cue(deed, agreed) } else { :now(deed) })
  found
}

// Returns the cue in "Fatou distract lion" or "to wave on the whistle", which have no "when".
fn implied_cue(deed: Deed, words: [Text], is_terse: Bool, game: Game) -> Cue? {
  if words is [word] and game.agreed_words().has(word) { return :word(word) }
  phrase = "{objects_of(deed)} the a an of to with at for"

  // In "Maam's rhythm", she's no cue.
  start = if words.find("rhythm") is some(at) { at } else { 0 }
  end = words[start..].find_where(word => not is_in(word, phrase)) else return none
  tail = words[start + end..]
  if without(tail, "now right away here").is_empty() { return none }
  if tail[0] == "on" { return cue_parser.parse(tail[1..], game) }
  if not is_terse { fail Puzzle.no_cue }
  cue_parser.parse(tail, game)
}
