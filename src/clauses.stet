// Splits a request at "and", "then" and the commas of a list, and separates each deed's words from
// its cue.
import ./cast { Cue, Helper }
import ./cue_parser
import ./deed_lists
import ./game { Game }
import ./grammar { cue_markers, find_marker, unfinished }
import ./leading_cue
import ./own_cue { OwnCue }
import ./second_helper
import ./sentence { Sentence }
import ./verbs { cue_say_verbs, is_verb, say_verbs, sense_verbs, vague_verbs }
import ./vocabulary {
  Puzzle, figure_named, first_clause, helper_named, is_in, mentions, place_named, without,
}

// `head` is a clause up to its "when", and `stated` is the cue after that, if there was one.
pub data Clause { head: List<Text>, own: OwnCue, stated: Cue? = none }

// The cue that the clause gives, with a "when" or without.
pub fn Clause.cue(self) -> Cue? { @stated else @own.cue }

// The clauses after a cue that comes first, as far as the next such cue. The first group may have
// no cue.
pub data Group { leading: Cue?, clauses: List<Clause> = [] }

// `leading` is any cue that came before the helper's name, and `has_when` says whether the request
// has a "when" anywhere. Fails with a Puzzle.
pub fn split(
  who: Helper,
  request: Sentence,
  leading: Cue?,
  has_when: Bool,
  game: Game,
) -> List<Group> {
  var heard = deed_lists.joined(who, request, 0, leading is not none, game)
  var groups = List<Group>(), group = Group { leading }, start = 0
  var last_cue: Cue? = none  // This is the cue just before `start`, if there is one.
  while start < heard.words.size {
    words = heard.words
    var found = leading_cue.read(who, heard.from(start), game)
    if found is none and start == 0 and leading is none and not mentions(words, cue_markers) {
      found = leading_cue.read_unmarked(who, heard, game)
    }

    if found is some(opening) {
      deed_at = opening.deed_at else {
        next = min(start + first_clause(words[start..]).size + 1, words.size)
        is_second = last_cue is not none or is_more_cue(who, opening.cue, words, next, game)
        fail (if is_second { Puzzle.two_cues } else { Puzzle.no_deed(who) })
      }

      groups.push(replace(edit group, Group { leading: opening.cue }))
      last_cue = opening.cue
      start += deed_at

      // With no comma after the cue, it's only now known where the first deed begins.
      heard = deed_lists.joined(who, heard, start, true, game)
    } else if last_cue is some(cue) and is_more_cue(who, cue, words, start, game) {
      fail Puzzle.two_cues
    }

    said = first_clause(heard.words[start..])
    start += said.size + 1

    // The first clause of "go and fetch Maam" asks for nothing.
    if without(said, "her him to go please").all(word => helper_named(word) == who) { continue }
    second_helper.reject_named(who, said)
    clause = read_clause(who, said, group.leading is not none, has_when, game)
    last_cue = clause.cue()
    group.clauses.push(clause)
  }

  groups + [group]
}

// Tests whether the clause at `start` could be more of the cue before it, and not a deed.
fn is_more_cue(who: Helper, cue: Cue, words: [Text], start: Int, game: Game) -> Bool {
  clause = first_clause(words[start..])
  marker = find_marker(clause)
  head = clause[..marker else clause.size]
  if head.is_empty() { return marker is not none }
  at = head.find_where(word => is_verb(who, word) or is_in(word, vague_verbs))
    else return marker is none and is_verbless_cue(who, cue, head, game)

  subject = head[..at]
  verb = head[at]
  last = subject.last() else ""
  if is_in(verb, cue_say_verbs) and marker is none { return true }
  if is_in(last, "i me is are {sense_verbs} {unfinished}") { return true }
  if second_helper.names_another(who, clause) { return false }
  if marker is not none { return subject.first() is some(first) and begins_cue(first) }

  // Some of these could be either, such as "and you shout go" and "and Pape's whistle".
  subject.any(word => begins_cue(word))
    or (last == "you" and is_in(verb, say_verbs))
    or (helper_named(last) is not none and is_in(verb, "whistle wave drum sing"))
    or (is_in(verb, "clear part") and is_in(head.get(at + 1) else "for", "for of again too"))
    or shares_words(words[..start], head)
}

fn begins_cue(word: Str) -> Bool {
  figure_named(word) is :maam | :obstacle(_)
    or place_named(word) is not none
    or is_in(word, "the it way path everything {sense_verbs}")
}

// A place by itself is a post, unless it could be part of a list, as in "at the gate and the yard".
fn is_verbless_cue(who: Helper, cue: Cue, head: [Text], game: Game) -> Bool {
  if without(head, "the") is [name] and place_named(name) is some(place) {
    if place is :street | :stands { return head.size > 1 and cue is :maam_at(_) }
    return head.size > 1 or cue is :maam_at(_) | :clear(_)
  }

  if without(head, "to the") is [name] and place_named(name) is not none { return false }
  is_cue = cue_parser.is_cue(head, game)
  if second_helper.names_another(who, head) or (head.size > 1 and is_cue) { return is_cue }
  head.any(word => begins_cue(word) or is_in(word, "song open"))
}

// In "the song and whistle" and "you see Awa wave and shout go", what looks like a deed may share
// the cue's "the" or its subject.
fn shares_words(before: [Text], head: [Text]) -> Bool {
  [.., subject, last, "and"] = before else return false
  if subject == "the" and is_in(last, "song whistle drum drums") {
    return head is ["whistle" | "drum"]
  }

  helper_named(subject) is not none
    and is_in(last, "wave sing whistle")
    and mentions(before, sense_verbs)
    and is_in(head[0], "wave {say_verbs}")
}

fn read_clause(
  who: Helper,
  clause: [Text],
  follows_cue: Bool,
  has_when: Bool,
  game: Game,
) -> Clause {
  end = clause.find_where(word => is_in(word, cue_markers)) else clause.size
  head = without(clause[..end], "as please")
  own = own_cue.read(who, head, has_when, game)
  if find_marker(clause) is some(at) {
    return Clause { head, own, stated: cue_parser.parse(clause[at + 1..], game) }
  }

  if end < clause.size and not follows_cue { fail Puzzle.no_cue }
  Clause { head, own }
}
