// The verbs that a request can use, and the deeds that they name.
import ./cast { Deed, Helper, Obstacle }
import ./vocabulary { first_obstacle, is_in }

pub const say_verbs = "shout shouts say says yell yells call calls cry cries"
pub const cue_say_verbs = "shouts says yells calls cries"  // These tell what someone else does.
pub const walk_verbs = "go walk run head climb move find"
pub const stay_verbs = "stay wait remain stand"
pub const repeat_verbs = "repeat echo relay pass"
pub const sense_verbs = "see sees hear hears"
const clear_verbs = "distract clear part talk speak"

// These name no deed, but can begin one, as in "keep the steward busy".
pub const vague_verbs =
  "keep give get help make let show draw send hold occupy stall delay divert charm chat ask tell"

pub fn is_verb(who: Helper, word: Str) -> Bool {
  deed_named(who, word, []) is not none
    or is_in(word, "{say_verbs} {repeat_verbs} {walk_verbs} {stay_verbs} forget")
}

pub fn is_any_verb(who: Helper, word: Str) -> Bool {
  is_verb(who, word) or is_in(word, vague_verbs)
}

// `objects` is the words after the verb.
pub fn deed_named(who: Helper, verb: Str, objects: [Text]) -> Deed? {
  if is_in(verb, clear_verbs) {
    own = Obstacle.all.first_where(obstacle => obstacle.opener == who) else :steward
    return :clear(first_obstacle(objects.first_items(3)) else own)
  }

  match verb {
    "bring" | "fetch" | "escort" | "take" | "lead" | "guide" => :bring
    "offer" | "serve" | "pour" => :clear(:steward)
    "interview" => :clear(:crew)
    "sing" | "praise" => :clear(:entourage)
    "drum" | "play" | "beat" => :clear(:crowd)
    "whistle" => :whistle
    "wave" | "signal" => :wave
    else => none
  }
}
