// Finds the end of a cue that comes before its deed. There may be no comma, and many words can be
// part of either: the first "clear" in "when the gate is clear clear the crew" isn't the deed.
import ./cast { Cue, Helper }
import ./cue_parser { without_onlooker }
import ./delays
import ./game { Game, can_be_posted }
import ./grammar {
  could_be_subject, cue_markers, fillers, find_marker, is_link, is_lone_post, is_loose_order,
  is_pause, links, starting, unfinished, without_links,
}
import ./own_cue
import ./sentence { Sentence }
import ./shouted_words { ends_with_shouted_word }
import ./verbs {
  cue_say_verbs, deed_named, is_any_verb, is_verb, say_verbs, sense_verbs, stay_verbs, walk_verbs,
}
import ./vocabulary {
  Puzzle, figure_named, first_clause, first_helper, first_place, is_in, mentions, obstacle_named,
  place_named, without,
}

pub data Opening { cue: Cue, deed_at: Size? }  // A cue may have no deed after it.

// Whose word a verb is, when it follows words that could be a whole cue.
type Owner = cue | deed | cue_if_a_deed_follows

// Returns none unless the words begin with a cue. Fails with a Puzzle.
pub fn read(who: Helper, request: Sentence, game: Game) -> Opening? {
  words = request.words
  marker = try opening_marker(who, words)
  rest = words[marker + 1..]
  from = if owned_signal(who, request, marker) is some(signal) { signal - marker } else { 1 }
  if deed_start(who, request.from(marker + 1), from, game) is some(at) {
    cue_words = without_links(who, rest[..at])
    if is_doubtful(cue_words, rest[cue_words.size..at]) { fail Puzzle.no_deed(who) }
    deed_at = with_now(who, request, marker + 1 + cue_words.size, marker + 1 + at)
    return Opening { cue: cue_parser.parse(cue_words, game), deed_at }
  }

  // Unless something marks its end, the cue may run on into a deed that wasn't understood.
  clause = first_clause(rest)
  if clause.size < rest.size { cue_parser.reject_placeless(clause, game) }
  Opening { cue: cue_parser.rough_cue(clause, game), deed_at: none }
}

// Finds the noun in "on Awa's whistle, wave" and "when Awa's whistle sounds", which is no deed.
fn owned_signal(who: Helper, request: Sentence, marker: Size) -> Size? {
  phrase = request.phrase_at(marker)
  at = try phrase.find_where(word => is_in(word, "wave whistle drum"))
  name = without(phrase[..at], "{phrase[0]} the my")
  if name.is_empty() or name.any(word => figure_named(word) is none) { return none }
  is_noun = if phrase.get(at + 1) is some(next) {
    is_in(next, "sounds blows starts begins comes")
  } else {
    is_in(phrase[0], "on upon after")
      and has_deed_after_comma(who, request, marker + at, request.words.size)
  }

  if is_noun { marker + at } else { none }
}

// "On" begins a cue only in a clause that has no "when".
fn opening_marker(who: Helper, words: [Text]) -> Size? {
  clause = first_clause(words)
  marker = try (find_marker(clause) else clause.find("on"))
  is_first = words[..marker].all(word => is_link(who, word) or is_in(word, "her him {cue_markers}"))
  if is_first { marker } else { none }
}

// Reads the cue in "Yacine maam sing" or "Pape, as Maam comes, wave", in a request with no "when".
// Fails with a Puzzle if it can't tell whether the words before the deed are a cue.
pub fn read_unmarked(who: Helper, request: Sentence, game: Game) -> Opening? {
  words = request.words
  start = try words.find_where(word => not is_link(who, word) or is_in(word, "i as"))
  rest = words[start..]
  first_verb = try rest.find_where(word => is_any_verb(who, word))
  if first_verb == 0 { return none }
  at = deed_start(who, request.from(start), 1, game) else {
    if is_in(rest[first_verb - 1], "is are") { fail Puzzle.no_deed(who) }
    return none
  }

  phrase = request.phrase_at(start + at)
  order = phrase[..phrase.find("and") else phrase.size]
  is_post =
    is_in(order[0], "{walk_verbs} {stay_verbs}") and not order[1..].any(word => is_verb(who, word))

  // The cue is read in "maam, wait, then wave", so that the delay is refused.
  is_delay = delays.is_bare_wait(who, order) and at + order.size < rest.size
  if is_post and not is_delay { return none }
  if own_cue.read(who, order, has_when: false, game).cue is not none { return none }
  cue_words = without_links(who, rest[..at])
  cue = cue_parser.rough_cue(cue_words, game)

  // A new word may be one to listen for, or just a "hurry".
  if cue_words is [word] and cue is :word(_) and not game.agreed_words().has(word) {
    if at > 1 or word.ends_with("ly") or is_in(word, "hurry quick come do try ok hey") {
      return none
    }

    fail Puzzle.no_cue
  }

  // "Pape gate wave" may be telling him where to wait.
  if can_be_posted(who) and cue_words is [word] and place_named(word) is not none {
    fail Puzzle.no_cue
  }

  // In "Awa, Maam needs you, bring her", they only say what the deed is about.
  deed = deed_named(who, rest[at], [])
  is_object = (deed is :bring and cue == :maam_coming)
    or (deed is :clear(obstacle) and cue == :clear(obstacle))
  if is_object { return none }
  _ = cue_parser.parse(cue_words, game)  // This refuses a cue that's only roughly right.
  if cue_words.size > 2 and not mentions(cue_words[..2], "as while moment time") {
    fail Puzzle.no_cue
  }

  Opening { cue, deed_at: with_now(who, request, start + cue_words.size, start + at) }
}

// The deed at `verb` begins earlier in "when lion, now wave", but not in "when Maam comes now,
// wave".
fn with_now(who: Helper, request: Sentence, cue_end: Size, verb: Size) -> Size {
  now = request.words[..verb].find_last_where(word => word != "please") else return verb
  is_deeds = now >= cue_end
    and request.words[now] == "now"
    and is_any_verb(who, request.words[verb])
    and (request.follows_comma[now] or not request.follows_comma[now + 1])
  if is_deeds { now } else { verb }
}

// The deed begins at the first verb that has a whole cue before it, and either follows a comma or
// doesn't go on with that cue. After a comma, it can begin with other words too.
fn deed_start(who: Helper, said: Sentence, from: Size, game: Game) -> Size? {
  words = said.words
  end = words.find("and") else words.size
  var has_lost_deed = false
  for at in from..end {
    // In "when it rains, wave, then whistle", the wave mustn't become the cue.
    if is_in(words[at], "then to") and has_lost_deed { return none }
    is_post = is_pause(said, at) and is_lone_post(who, said, at)
    is_order = is_pause(said, at) and is_loose_order(who, said.phrase_at(at))
    if not is_any_verb(who, words[at]) and not is_post and not is_order { continue }

    before = without_links(who, words[..at])
    cue = cue_parser.rough_cue(before, game) catch _ {
      if not could_be_subject(words[at - 1]) and words[at] != "clear" { has_lost_deed = true }
      continue
    }

    // In "when Maam is at the gate, yard and tunnel", the place may be more of the cue.
    if is_post and cue is :maam_at(_) | :clear(_) and not is_in(words[at], "stands street") {
      return none
    }

    if any each in before.size..=at { is_pause(said, each) } { return at }
    if is_in_second_cue(who, words[..at], words[at]) { continue }
    if lacks_verb(without_onlooker(before), words[at - 1])
        and has_deed_after_comma(who, said, at, end) {
      continue
    }

    // What follows the comma is no object in "gate's clear, stands" or "drum call, shout go".
    is_last = at + 1 < end
      and is_pause(said, at + 1)
      and (words[at] == "call" or is_lone_post(who, said, at + 1))
    match owner(who, cue, words[..at], words[at..if is_last { at + 1 } else { end }]) {
      :cue => {}
      :deed => return at
      :cue_if_a_deed_follows if last_joiner(words[at..end]) is not none => {}
      :cue_if_a_deed_follows => return deed_start(who, said, at + 1, game) else at
    }
  }

  none
}

// "You see the steward" and "the steward starts" are whole cues, but may go on to say what he does.
// `last` is the word before the verb that would say so.
fn lacks_verb(cue_words: [Text], last: Str) -> Bool {
  is_starting = last == "to" and mentions(cue_words, starting)
  (is_starting or mentions(cue_words, sense_verbs))
    and without(cue_words, "{fillers} {starting}").all(
      word => figure_named(word) is not none or (place_named(word) is not none and word != "drums")
    )
}

// Tests whether a comma and a deed come after the verb at `verb`, and before `end`.
fn has_deed_after_comma(who: Helper, said: Sentence, verb: Size, end: Size) -> Bool {
  any at in verb + 1..end {
    (is_pause(said, at) or (at == verb + 1 and said.follows_comma[at]))
      and said.words[at..end].any(word => is_any_verb(who, word))
  }
}

// After "Maam comes while you hear Yacine", a verb is a second cue's. But a cue is whole after "Awa
// or Pape shouts lion" and "I shout lion from the gate or the yard".
fn is_in_second_cue(who: Helper, before: [Text], verb: Str) -> Bool {
  if last_joiner(before) is none and find_marker(before) is none { return false }
  cue_words = without_links(who, before)
  ends_with_place = place_named(cue_words[cue_words.size - 1]) is not none
  not ends_with_shouted_word(cue_words) and (not ends_with_place or is_in(verb, "clear play beat"))
}

// Finds the last word that could bring in a second cue. There's none in "for a while".
fn last_joiner(words: [Text]) -> Size? {
  for at in reverse 1..words.size {
    is_joiner = is_in(words[at], "or but while after") and words[at - 1] != "a"
    if is_joiner and not ends_with_shouted_word(words[..=at]) { return at }
  }

  none
}

// `before` could be read as `cue`, and `rest` begins with the verb.
fn owner(who: Helper, cue: Cue, before: [Text], rest: [Text]) -> Owner {
  verb = rest[0]
  last = before[before.size - 1]
  second = rest.get(1) else ""
  if ends_with_shouted_word(before) {
    if last != "out" { return :deed }
    return if rest.size == 1 or is_in(verb, walk_verbs) { :cue } else { :cue_if_a_deed_follows }
  }

  if is_in(last, unfinished) or before is [.., "with", "your"] { return :cue }
  if is_in(verb, cue_say_verbs) and not is_in(last, "he she") { return :cue }
  if is_in(verb, "clear part") {
    if is_in(last, "is are") or is_in(second, "of for") { return :cue }
    if is_verb(who, second) { return :cue_if_a_deed_follows }
  }

  if before is [.., "drum", "call"] { return :cue }  // With no comma, this may be a word to call.
  if cue == :drum and verb == "drum" { return :cue_if_a_deed_follows }
  owner_after_subject(who, cue, without_onlooker(before), rest)
}

// A cue such as "you see the crowd" has no verb yet, so it takes one that suits its subject.
fn owner_after_subject(who: Helper, cue: Cue, before: [Text], rest: [Text]) -> Owner {
  subject = without(before, "{fillers} {links} {starting}")
  verb = rest[0]
  next = without(rest[1..], "the a an").first() else ""
  is_heard = mentions(before, "hear hears") and is_in(verb, "{say_verbs} sing whistle drum")

  // Nothing but a helper can "clear the crew".
  if obstacle_named(next) is not none and verb != "pass" { return :deed }

  if subject is ["drum" | "drums"] | ["mbaye", "drum" | "drums"] {
    // "The drum call wave" needn't ask anyone to call out WAVE.
    is_call = verb == "call" and (rest.size == 1 or deed_named(who, next, []) is not none)
    return if is_call or is_in(verb, "beat play") { :cue } else { :deed }
  }

  if subject is [name] and place_named(name) is not none and verb == "clear" {
    return if place_named(next) is none and next != "way" { :cue } else { :deed }
  }

  if subject is [name] and obstacle_named(name) is not none {
    gives_way = is_in(verb, "clear part move")
      or is_in(next, "way aside away")
      or (verb == "take" and next == "coffee")
    return if is_heard or gives_way { :cue } else { :deed }
  }

  if cue != :maam_coming or subject.any(word => figure_named(word) is none) { return :deed }
  is_awa = first_helper(subject) == :awa
  if is_awa and (verb == "wave" or deed_named(who, verb, []) is :bring) { return :cue }
  if is_heard or is_in(next, "past by through") { return :cue }
  could_be_hers = is_in(verb, "walk go move head pass stand wait take get make help")
    or (is_awa and is_in(verb, say_verbs))
    or (verb == "wave" and before.last() != "now" and next != "signal" and is_verb(who, next))
  if could_be_hers { :cue_if_a_deed_follows } else { :deed }
}

// "When you see Awa wave then whistle" may ask for a wave, and "when you see Maam go to the gate to
// wave" may ask for a post. `between` is the words from the cue to the deed.
fn is_doubtful(cue_words: [Text], between: [Text]) -> Bool {
  at = cue_words.find_where(word => figure_named(word) is :maam | :helper(:awa)) else return false
  [verb, ..] = cue_words[at + 1..] else return false
  if is_in(verb, "wave take help") { return between.has("then") }
  is_in(verb, "{walk_verbs} {stay_verbs}")
    and first_place(cue_words[at + 1..]) is not none
    and mentions(between, "to then")
}
