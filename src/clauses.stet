// Splits a request at "and" and "then", and separates each deed's words from its cue.
import ./cast { Cue, Helper }
import ./cue_parser { cue_markers }
import ./game { Game }
import ./leading_cue
import ./verbs { is_verb }
import ./vocabulary { Puzzle, helper_named, is_in, without }

// `head` is a clause up to its "when", and `stated` is the cue after that, if there was one.
pub data Clause { head: List<Text>, stated: Cue? }

// The clauses after a cue that comes first, as far as the next such cue. The first group may have
// no cue.
pub data Group { leading: Cue?, clauses: List<Clause> = [] }

// `leading` is any cue that came before the helper's name. Fails with a Puzzle.
pub fn split(who: Helper, words: [Text], leading: Cue?, game: Game) -> List<Group> {
  var groups = List<Group>(), group = Group { leading }, rest = copy words
  while not rest.is_empty() {
    if leading_cue.read(who, rest, game) is some(opening) {
      groups.push(replace(edit group, Group { leading: opening.cue }))
      rest.remove_range(0, opening.deed_at)
    }

    end = rest.find_where(word => is_in(word, "and then")) else rest.size
    clause = copy rest[..end]
    rest.remove_range(0, min(end + 1, rest.size))

    // The first clause of "go and fetch Maam" asks for nothing.
    if without(clause, "her him to go please").all(word => helper_named(word) == who) { continue }
    if names_another(who, clause) { fail Puzzle.two_helpers }
    group.clauses.push(read_clause(clause, group.leading is not none, game))
  }

  groups + [group]
}

// Tests whether someone else is named as the one who's to do the deed.
fn names_another(who: Helper, clause: [Text]) -> Bool {
  end = clause.find_where(word => is_verb(who, word) or is_in(word, cue_markers)) else clause.size
  clause[..end].any(word => helper_named(word) is some(other) and other != who)
}

fn read_clause(clause: [Text], follows_cue: Bool, game: Game) -> Clause {
  end = clause.find_where(word => is_in(word, cue_markers)) else clause.size
  head = without(clause[..end], "as please")
  if cue_parser.find_marker(clause) is some(at) {
    return Clause { head, stated: cue_parser.parse(clause[at + 1..], game) }
  }

  if end < clause.size and not follows_cue { fail Puzzle.no_cue }
  Clause { head, stated: none }
}
