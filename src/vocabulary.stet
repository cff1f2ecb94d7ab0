// The names that the player can use, and the ways that a sentence can fail to make sense.
import ./arena { Place }
import ./cast { Deed, Helper, Obstacle }

pub type Figure = helper(Helper) | obstacle(Obstacle) | maam | saliou | rival

// Whoever is said to give a signal. Maam and the obstacles are `other`.
pub type Giver = player | helper(Helper) | other

// Commands that take no turn.
pub type Aside =
  | help
  | look
  | map
  | who
  | promises
  | marshal
  | hint
  | solution
  | slow
  | undo
  | again
  | next
  | quit

pub type Puzzle =
  | unknown
  | no_helper
  | two_helpers
  | two_acts
  | no_deed(Helper)
  | no_cue
  | two_cues
  | no_place
  | no_place_for_maam
  | not_one_word
  | reserved(Text)
  | negative(Text)
  | post_on_cue
  | delay
  | partial_release
  | hands_full  // src/givers.stet says why this isn't `cannot_give(:player, _)`.
  | cannot_give(Giver, Deed)
  | procession_cue
  | no_need_to_walk(Helper)
  | marshal_named
  | marshal_off_duty

// "Slow" isn't here, because `parser.parse` deals with it.
pub table aside_named(word: Str) -> Aside? {
  "help"               => :help
  "look" or "l"        => :look
  "map"                => :map
  "who" or "people"    => :who
  "promises" or "plan" => :promises
  "marshal"            => :marshal
  "hint"               => :hint
  "solution"           => :solution
  "undo"               => :undo
  "again" or "restart" => :again
  "next"               => :next
  "quit" or "exit"     => :quit
  else                 => none
}

// On the last turn these still mean what they always did, so none of them can be a cue.
pub fn is_reserved(word: Str) -> Bool { word == "wait" or aside_named(word) is not none }

pub table helper_named(word: Str) -> Helper? {
  "awa" or "cousin"                => :awa
  "fatou" or "seller" or "vendor"  => :fatou
  "pape" or "boy"                  => :pape
  "yacine" or "singer"             => :yacine
  "samba" or "uncle" or "champion" => :samba
  "mbaye" or "drummer"             => :mbaye
  else                             => none
}

// These begin a helper's role, as in "the praise singer".
pub const role_words = "coffee water praise old master"

pub table obstacle_named(word: Str) -> Obstacle? {
  "steward" or "diop" or "guard" => :steward
  "entourage" or "banners"       => :entourage
  "crew" or "television" or "tv" or "camera" or "cameras" => :crew
  "crowd"                        => :crowd
  else                           => none
}

pub table place_named(word: Str) -> Place? {
  "street" or "outside" => :street
  "gate" or "gates"     => :gate
  "yard"                => :yard
  "stands"              => :stands
  "tunnel"              => :tunnel
  "ringside" or "ring"  => :ringside
  "drums"               => :drums
  else                  => none
}

pub fn figure_named(word: Str) -> Figure? {
  if helper_named(word) is some(who) { return :helper(who) }
  if obstacle_named(word) is some(obstacle) { return :obstacle(obstacle) }
  match word {
    "maam" | "mame" | "coumba" | "grandmother" | "grandma" | "granny" => :maam
    "saliou" | "brother" | "procession" => :saliou
    "rival" | "ngor" | "baobab" => :rival
    else => none
  }
}

// Tests whether `word` is in `list`, which has spaces between its words. The parser spends most of
// its time here, and a plain search rules out most words without splitting the list.
pub fn is_in(word: Str, list: Str) -> Bool {
  list.contains(word) and list.words().any(each => each == word)
}

pub fn mentions(words: [Text], list: Str) -> Bool { words.any(word => is_in(word, list)) }

pub fn without(words: [Text], list: Str) -> List<Text> {
  words.filter(word => not is_in(word, list))
}

// Returns the words as far as any "and" or "then".
pub fn first_clause(words: [Text]) -> [Text] {
  words[..words.find_where(word => is_in(word, "and then")) else words.size]
}

// "The rival's entourage" names the entourage, and not the rival.
pub fn figures(words: [Text]) -> List<Figure> {
  var named = List<Figure>()
  for word in words {
    figure = figure_named(word) else continue
    if figure == :obstacle(:entourage) and named.last() == :rival { _ = named.pop() }
    named.push(figure)
  }

  named
}

pub fn first_helper(words: [Text]) -> Helper? {
  words.filter_map(word => helper_named(word)).first()
}

pub fn first_place(words: [Text]) -> Place? { words.filter_map(word => place_named(word)).first() }

// The first place that a walk doesn't just start from or pass.
pub fn destination(words: [Text]) -> Place? {
  named = without(words, "the")
  for at, word in named {
    is_on_the_way =
      named[..at] is [.., "from" | "through" | "across" | "past" | "via"] | [.., "out", "of"]
    if not is_on_the_way and place_named(word) is some(place) { return place }
  }

  none
}

pub fn first_obstacle(words: [Text]) -> Obstacle? {
  words.filter_map(word => obstacle_named(word)).first()
}
