// Turns the player's words into a command. It goes by key words, so that a whole polite sentence
// and three breathless words can mean the same.
//
// A line comes here as a `Sentence`, and passes through these modules in order. The first to fail
// with a Puzzle gives the answer, so the order matters.
// 1. This one picks out a one-word command, and any line that names the marshal.
// 2. `remarks` drops the reasons.
// 3. This one tells my own act from a request, and finds who's asked. On the way, `delays` refuses
//    counted beats, and `second_act` two acts of mine.
// 4. `second_helper` refuses an order to someone else after a comma.
// 5. `favor_parser` has negatives refused, and then has `clauses` split the request. That asks
//    `deed_lists` which commas part deeds, `leading_cue` where a cue that comes first ends, and
//    `own_cue` whether each deed names a cue of its own.
// 6. `favor_parser` has a bare "wait" refused, and shares the cues among the clauses.
// 7. `deed_parser` reads each deed, once `releases` has refused a partial "forget".
//
// Wherever a cue is met, `cue_parser` reads it, with `remarks` and `givers`. Every step can use the
// word lists and tests in `vocabulary`, `verbs`, `grammar` and `shouted_words`. Whether the helper
// can do what's asked is left to `Game.refusal`.
import ./cast { Helper }
import ./cue_parser
import ./delays
import ./drums
import ./favor_parser { Preface }
import ./game { Act, Game }
import ./grammar { cue_markers, find_marker, is_pause, without_links }
import ./remarks
import ./second_act
import ./second_helper
import ./sentence { Sentence }
import ./shouted_words { ends_with_shouted_word, is_shouted }
import ./verbs { is_verb, say_verbs, stay_verbs, walk_verbs }
import ./vocabulary {
  Aside, Figure, Puzzle, figure_named, first_helper, first_place, helper_named, is_in, mentions,
  without,
}

pub type Command = aside(Aside) | about(Figure) | act(Act)

const ask_verbs = "ask tell"
const courtesies = "please then a an the my our {vocabulary.role_words}"

// Fails with a Puzzle.
pub fn parse(said: Sentence, game: Game) -> Command {
  require said.words.size > 0

  if said.words is ["slow"] { return :aside(:slow) }

  // SLOW is refused as a word to shout only once the whole line has been read. Reserving it would
  // change where a cue is found, so that "Mbaye, slow drum" would spend a turn on drumming at once.
  command = read_command(said, game)
  if command is :act(act) and shouts_or_awaits(act, "slow") { fail Puzzle.reserved("slow") }
  command
}

fn shouts_or_awaits(act: Act, word: Text) -> Bool {
  :ask(_, asked) = act else return act == :shout(word)
  asked.any(favor => match favor {
    :now(deed) => deed == :shout(word)
    :on_cue(deed, cue) => deed == :shout(word) or cue == :word(word)
    :post(_) | :stay | :forget => false
  })
}

fn read_command(said: Sentence, game: Game) -> Command {
  words = said.words
  if words is [word] {
    if vocabulary.aside_named(word) is some(aside) { return :aside(aside) }
    if word == "wait" { return :act(:wait) }
    if game.turn == drums.last_turn or second_act.is_rehearsed(word, game) {
      return :act(:shout(word))
    }
  }

  if words is ["i", _, ..] { return read_command(said.from(1), game) }
  if words.has("marshal") { return about_marshal(words, game) }
  read_sentence(remarks.dropped_from_line(said), game)
}

fn read_sentence(said: Sentence, game: Game) -> Command {
  words = said.words
  verb = words[0]
  rest = words[1..]
  if is_in(verb, say_verbs) { return :act(:shout(cue_parser.cue_word(rest))) }
  if is_in(verb, "wave whistle take inventory i") { fail Puzzle.hands_full }
  if is_in(verb, "{walk_verbs} {stay_verbs}") or vocabulary.place_named(verb) is not none {
    request_at = find_asking(words) else find_order(said)
    if request_at is not none { delays.reject_counted_beats(words) }
    second_act.reject(said, request_at, game)
  }

  if is_in(verb, stay_verbs) and first_place(rest) is none { return :act(:wait) }
  if is_in(verb, walk_verbs) or is_in(verb, stay_verbs) { return walk(said.from(1), game) }
  if is_in(verb, "look examine x talk speak greet who") { return examine(rest) }
  if words is [word] and vocabulary.place_named(word) is some(place) { return :act(:go(place)) }
  if first_helper(words) is not none { delays.reject_counted_beats(words) }
  if is_in(verb, "{cue_markers} as")
      or (is_in(verb, "on while") and first_helper(rest) is not none) {
    return request_after_cue(said, game)
  }

  request(said, none, game)
}

// He can be talked to or looked at, and has no other part in any command.
fn about_marshal(words: [Text], game: Game) -> Command {
  if without(words, "to at the") is ["talk" | "look", "marshal"] { return :aside(:marshal) }
  fail (if game.evening.has_marshal { Puzzle.marshal_named } else { Puzzle.marshal_off_duty })
}

fn walk(said: Sentence, game: Game) -> Command {
  words = said.words

  // The walk is part of asking, so "go to Awa and tell her to wave" is just a request.
  named = first_helper(words)
    else return :act(:go(vocabulary.destination(words) else fail Puzzle.no_place))
  at = find_asking(words) else fail Puzzle.no_need_to_walk(named)
  marker = find_marker(words[..at])
  who = first_helper(words[..marker else at])
    else first_helper(words[at..])
    else fail Puzzle.no_helper
  second_helper.reject_before(who, said, at)
  preface = marker.map(start => Preface {
    cue_words: cue_before_asking(who, words[start + 1..at]),
    has_when: true,
  })

  // In "ask her", she's the helper and not Maam.
  request_at = if words.get(at + 1) == "her" { at + 2 } else { at + 1 }
  ask(who, said.from(request_at), preface, game)
}

// `words` are those between "when" and the asking, which may begin "go and ask".
fn cue_before_asking(who: Helper, words: [Text]) -> List<Text> {
  cue_words = without_links(who, words, "and get have {courtesies}")
  [.., before, "go"] = cue_words else return cue_words
  is_word = is_in(before, "hear hears me") or ends_with_shouted_word(cue_words)
  if is_word { cue_words } else { cue_words[..cue_words.size - 1] }
}

// Drops the helper's name from the front, however long it is: "the praise singer" asks for no song.
fn past_name(who: Helper, said: Sentence) -> Sentence {
  words = said.words
  end = words.find_where(word => helper_named(word) != who and not is_in(word, courtesies))
  last = words[..end else words.size].find_last_where(word => helper_named(word) == who)
  if last is some(at) { said.from(at + 1) } else { said }
}

fn examine(words: [Text]) -> Command {
  if vocabulary.figures(words).first() is some(figure) { return :about(figure) }
  if words.has("map") or first_place(words) is not none { :aside(:map) } else { :aside(:look) }
}

// Reads "when I shout lion, ask Awa to wave".
fn request_after_cue(said: Sentence, game: Game) -> Command {
  words = said.words
  if first_helper(words) is none { second_act.reject(said, none, game) }
  at = find_asking(words)
    else find_set_off(said)
    else find_addressed(words)
    else words.find_last_where(word => helper_named(word) is not none)
    else fail Puzzle.no_helper
  who = first_helper(words[at..]) else return request(said.from(at), none, game)

  // In "when I shout lion, wave, Pape", the deed comes before the name too.
  if without(words[at..], "{ask_verbs} {courtesies}").all(word => helper_named(word) == who) {
    return request(said.rotated(name_start(who, said, at)), none, game)
  }

  second_act.reject(said, at, game)
  second_helper.reject_before(who, said, at)

  // "If you can" is no cue, but "as Maam comes" is.
  found = find_marker(words[..at])
  if found is none and words[0] == "if" { return request(said.from(at), none, game) }
  marker = found else 0
  cue_words = cue_before_asking(who, words[marker + 1..at])
  request(said.from(at), Preface { cue_words, has_when: found is not none }, game)
}

// Finds the first "ask" or "tell" that isn't a word to shout.
fn find_asking(words: [Text]) -> Size? {
  for at, word in words {
    if is_in(word, ask_verbs) and not is_shouted(words, at) { return at }
  }

  none
}

// Finds the name in "wait, then Awa, wave": one that begins a phrase, and has a verb after it.
fn find_order(said: Sentence) -> Size? {
  words = said.words
  for at in 1..words.size {
    if not said.follows_comma[at] and not is_in(words[at - 1], "and then wait") { continue }
    [name, ..] = without(words[at..], "get have {courtesies}") else continue
    if helper_named(name) is some(who) and words[at..].any(word => is_verb(who, word)) { return at }
  }

  none
}

// A name that ends at `at` may begin earlier, as "Uncle Samba" and "the water boy" do.
fn name_start(who: Helper, said: Sentence, at: Size) -> Size {
  words = said.words
  var start = at
  while start > 1 and not said.follows_comma[start] and not is_shouted(words, start - 1) {
    earlier = words[start - 1]
    if helper_named(earlier) != who and not who.role.contains("{earlier} {words[start]}") { break }
    start -= 1
  }

  start
}

// Finds the end of the last name that stands by itself after a comma.
fn find_set_off(said: Sentence) -> Size? {
  for at in reverse 1..said.words.size {
    if not is_pause(said, at) { continue }
    phrase = said.phrase_at(at)
    who = helper_named(phrase[phrase.size - 1]) else continue
    if without(phrase, courtesies).all(word => helper_named(word) == who) {
      return at + phrase.size - 1
    }
  }

  none
}

// Finds the last name that isn't an object, as Mbaye's is in "when Awa waves, Pape, wave at Mbaye".
fn find_addressed(words: [Text]) -> Size? {
  for at in reverse 1..words.size {
    who = helper_named(words[at]) else continue
    if is_shouted(words, at) { continue }
    before = words[..at].find_last_where(
      word => helper_named(word) != who and not is_in(word, courtesies)
    ) else return at
    if not is_in(words[before], "at to for with") or is_shouted(words, before) { return at }
  }

  none
}

fn request(said: Sentence, preface: Preface?, game: Game) -> Command {
  words = said.words
  is_asking = mentions(words, ask_verbs)
  start = words.find_where(word => not is_in(word, "{ask_verbs} get have {courtesies}"))
    else fail (if is_asking { Puzzle.no_helper } else { Puzzle.unknown })
  figure =
    figure_named(words[start]) else fail (if is_asking { Puzzle.no_helper } else { Puzzle.unknown })
  rest = words[start + 1..]
  :helper(who) = figure else return examine(words[start..])
  if rest.first() == "about" { return examine(rest + [words[start]]) }
  if rest.all(word => helper_named(word) == who) { return :about(figure) }
  ask(who, said.from(start), preface, game)
}

// `said` may still begin with the helper's name.
fn ask(who: Helper, said: Sentence, preface: Preface?, game: Game) -> Command {
  asked = past_name(who, said)
  second_helper.reject_orders(who, asked, game, preface)
  :act(:ask(who, favor_parser.favors(who, asked, game, preface)))
}
