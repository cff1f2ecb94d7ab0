// Shares a request's cues among its clauses, and so makes favors of the words after a helper's
// name.
import ./cast { Cue, Helper }
import ./clauses { Clause, Group }
import ./cue_parser
import ./deed_parser { read_alone, read_with_cue }
import ./delays
import ./game { Favor, Game }
import ./grammar { find_marker }
import ./own_cue
import ./sentence { Sentence }
import ./vocabulary { Puzzle }

// A cue that came before the helper's name. It has no "when" if it began with "on" or "as".
pub data Preface { cue_words: List<Text>, has_when: Bool }

// Reads one or more clauses that are joined by "and", "then" or a comma. Fails with a Puzzle.
pub fn favors(who: Helper, said: Sentence, game: Game, preface: Preface?) -> List<Favor> {
  cue_parser.reject_negatives(said.words, game.agreed_words())
  var leading: Cue? = none
  if preface?.cue_words is some(cue_words) {
    cue_parser.reject_negatives(cue_words, game.agreed_words())
    leading = cue_parser.parse(cue_words, game)
  }

  has_when = preface?.has_when == true or find_marker(said.words) is not none
  groups = clauses.split(who, said, leading, has_when, game)
  if groups.all(group => group.clauses.is_empty()) { fail Puzzle.no_deed(who) }
  if waits_with_cue(who, groups) { fail Puzzle.delay }
  var found = List<Favor>()
  for group in groups {
    found.append(group_favors(who, with_cue_placed(group), game))
  }

  found
}

// "Wait" by itself is a post, unless the request has a cue that it could be putting off.
fn waits_with_cue(who: Helper, groups: [Group]) -> Bool {
  all = groups.flat_map(group => group.clauses)
  all.any(clause => delays.is_bare_wait(who, clause.head))
    and (groups.any(group => group.leading is not none)
      or all.any(clause => clause.cue() is not none))
}

// Gives a cue to the deeds that it's meant for, where the side that it was said on would mislead.
fn with_cue_placed(group: Group) -> Group {
  stated = group.clauses.filter_map(clause => clause.stated)
  match (group.leading, group.clauses[..], stated[..]) {
    // A cue before a single deed is that deed's, just as it would be after it.
    (some(cue), [only], []) => Group { leading: none, clauses: [Clause { ..only, stated: cue }] }
    // In "wave and repeat tiger when lion", the last deed has its word, so LION is the list's.
    (none, [_, .., last], [cue]) if last.stated == cue and last.own.is_named_word => Group {
      leading: cue,
      clauses: group.clauses.map(clause => Clause { ..clause, stated: none }),
    }
    else => group
  }
}

// A deed with no cue of its own shares the one that came first. If none did, it shares the next, as
// in "sing and wave when I shout lion".
fn group_favors(who: Helper, group: Group, game: Game) -> List<Favor> {
  var found = List<Favor>()
  for at, clause in reverse group.clauses {
    shared = group.leading else found.filter_map(favor => cue_of(favor)).first()
    found = clause_favors(who, clause, shared, at == group.clauses.size - 1, game) + found
  }

  // In "when I shout lion, wave when Yacine sings", both cues are for the one deed.
  if group.leading is some(cue) and not found.any(favor => cue_of(favor) == cue) {
    fail Puzzle.two_cues
  }

  found
}

fn clause_favors(
  who: Helper,
  clause: Clause,
  shared: Cue?,
  is_last: Bool,
  game: Game,
) -> List<Favor> {
  if clause.stated is some(cue) { return cued_favors(who, clause, cue, game) }
  cue = shared else {
    if clause.own.is_stray { fail Puzzle.no_cue }
    return read_alone(who, clause.head, game)
  }

  match clause.own.timing {
    :own => read_alone(who, clause.head, game)
    :now => hurried_favors(who, clause, cue, game)
    // The last deed can have any words after it, as it could if its cue came next.
    :shared | :unclear if is_last or clause.own.is_stray => cued_favors(who, clause, cue, game)
    :unclear => read_alone(who, clause.head, game)
    // A post can't wait for a cue, but can be taken up first, as in "go to the stands and wave".
    :shared => cued_favors(who, clause, cue, game) catch _ { read_alone(who, clause.head, game) }
  }
}

fn cued_favors(who: Helper, clause: Clause, cue: Cue, game: Game) -> List<Favor> {
  clause.own.reject_other(cue)
  read_with_cue(who, clause.head, cue, game)
}

// "Now wave at Mbaye" is read as if it took the `shared` cue, so that its other words are passed
// over in the same way. Then it's done at once.
fn hurried_favors(who: Helper, clause: Clause, shared: Cue, game: Game) -> List<Favor> {
  if clause.own.timing == :own or deed_parser.is_repeat(who, clause.head) {
    return read_alone(who, clause.head, game)
  }

  promised = cued_favors(who, clause, shared, game) catch _ { read_alone(who, clause.head, game) }
  promised.map(favor => if favor is :on_cue(deed, _) { Favor.now(deed) } else { favor })
}

// Reads one deed that's to have no cue, so that the APART in "drum the crowd apart" isn't one.
pub fn at_once(who: Helper, head: [Text], game: Game) -> List<Favor> {
  // A deed's other words are only passed over if it has a cue, so it's lent this one. Nobody is
  // left waiting for it. The choice is arbitrary, and matters only if the deed names a cue too.
  stand_in = Cue.any_wave
  clause = Clause { head, own: own_cue.read(who, head, has_when: false, game) }
  hurried_favors(who, clause, stand_in, game)
}

pub fn cue_of(favor: Favor) -> Cue? {
  if favor is :on_cue(_, cue) { cue } else { none }
}
