// Puts deeds, cues, promises and refusals into words.
import unicode
import ./arena
import ./cast { Cue, Deed, Helper, Obstacle, Promise }
import ./game { Favor, Refusal, SlowRefusal }
import ./vocabulary { Puzzle }

// Only for this program's own text, which begins with an ASCII letter.
pub fn capitalized(text: Str) -> Text { text[..1].upper_ascii() + text[1..] }

// Joins "a", "b" and "c" as "a, b and c".
pub fn listed(items: [Text], joiner: Str = "and") -> Text {
  if items.size < 2 { return items.join("") }
  "{items[..items.size - 1].join(", ")} {joiner} {items[items.size - 1]}"
}

pub fn loud(word: Str) -> Text { unicode.upper(word) }

// This follows "will" or "to".
pub fn deed(what: Deed) -> Text {
  match what {
    :bring => "bring Maam in"
    :clear(:steward) => "distract the steward"
    :clear(:entourage) => "sing the entourage aside"
    :clear(:crew) => "draw off the television crew"
    :clear(:crowd) => "drum the crowd apart"
    :whistle => "whistle"
    :wave => "wave"
    :shout(word) => "shout {loud(word)}"
  }
}

pub table giving_way(obstacle: Obstacle) -> Str {
  :steward   => "the gate clear"
  :entourage => "the entourage make way"
  :crew      => "the crew move off"
  :crowd     => "the crowd part"
}

// This follows "see" or "hear".
pub fn cue(what: Cue) -> Text {
  match what {
    :word(word) => "the word {loud(word)}"
    :wave(who) => "{who.title} wave"
    :any_wave => "someone wave"
    :whistle => "Pape's whistle"
    :song => "Yacine's song"
    :drum => "Mbaye's drum call"
    :clear(obstacle) => giving_way(obstacle)
    :maam_at(place) => "Maam {place.at}"
    :maam_coming => "Maam on her way"
  }
}

pub fn sense(what: Cue) -> Str {
  if cast.medium(what) == :sight { "see" } else { "hear" }
}

pub fn promise(made: Promise) -> Text {
  who = made.task.who
  "{who.title} will {deed(made.task.deed)} when {who.they} {sense(made.cue)}s {cue(made.cue)}."
}

// Says back just what was agreed, so that a misreading shows at once.
pub fn agreement(who: Helper, favor: Favor) -> Text {
  match favor {
    :on_cue(what, agreed) => promise(Promise { task: cast.Task { who, deed: what }, cue: agreed })
    :now(what) => "You name no cue, so {who.title} sets off to {deed(what)} right now."
    :post(place) => "{who.title} will wait {place.at} from now on."
    :stay => "{who.title} will wait here from now on."
    :forget => "You release {who.title} from {who.their} promises."
  }
}

pub fn refusal(reason: Refusal) -> Text {
  match reason {
    :rites(place) =>
      "Ngor's entourage is at its rites {place.at}, and you don't push into another stable's "
        + "prayers. Try when they've moved on: WHO says when."
    :cannot(:mbaye, :wave | :shout(_)) =>
      "Mbaye has a stick in one hand and forty drummers to lead. He speaks only through the drum."
    :cannot(who, what) => {
      able = Helper.all.filter(other => other.can(what)).map(other => Text(other.title))
      "{who.title} can't {deed(what)}. That's a job for {listed(able, "or")}."
    }
    :has_errands(who) =>
      "{who.title} has {who.their} own errands tonight. Only Awa and Pape will wait where you say."
    :no_pass(who, place) => "{who.title} has no pass to wait {place.at}."
    :no_crew => "There's no television crew in the way tonight."
    :nothing_promised(who) => "{who.title} hasn't promised anything."
  }
}

pub table slow_refusal(reason: SlowRefusal) -> Str {
  :already_slowed => "Mbaye has already held back the sabars once tonight."
  :last_word      => "Mbaye won't hold back the sabars while Saliou kneels. You have one word."
}

pub fn puzzle(what: Puzzle) -> Text {
  match what {
    :unknown =>
      "That's lost in the noise. Try ASK someone TO do something WHEN a cue comes, or HELP."
    :no_helper => "Whom? You can ask {listed(Helper.all.map(who => Text(who.title)), "or")}."
    :two_helpers => "There's time to talk to only one person in a turn."
    :two_acts => "There's time for only one thing in a turn."
    :no_deed(who) =>
      "{who.title} doesn't follow. TALK TO {loud(who.name)} to hear what {who.they} can do."
    :no_cue | :cannot_give(:other, _) =>
      "When, exactly? A cue can be a word (WHEN I SHOUT LION), a wave, the whistle, the song, the "
        + "drum, a way that opens (WHEN THE GATE IS CLEAR), or Maam (WHEN MAAM REACHES THE YARD)."
    :two_cues => "A promise has one cue. Join two promises with AND."
    :no_place => "Where? There's {listed(arena.Place.all.map(place => Text(place.title)))}."
    :no_place_for_maam =>
      "Name the place where Maam will be seen, as in WHEN MAAM REACHES THE YARD."
    :not_one_word => "Name a single word to shout, as in SHOUT LION."
    :reserved(word) => "You'll need {loud(word)} as a command, so choose another word to shout."
    :negative(word) =>
      "Nobody can act on \"{word}\". Name a thing to do, and a cue that will happen."
    :post_on_cue =>
      "People take up a post at once, not on a cue. Try PAPE GO TO THE STANDS AND WAVE WHEN..."
    :delay => "People act on the beat after their cue. To have it later, name a later cue."
    :partial_release => "Promises are released all together. Say FORGET IT, and ask again."
    :hands_full | :cannot_give(:player, _) =>
      "Your arms are full of Saliou's bottles. Your voice is what you have."
    :cannot_give(:helper(who), signal) => refusal(:cannot(who, signal))
    :procession_cue =>
      "Only you know Saliou well enough to pick his moment. Agree on a word to shout."
    :no_need_to_walk(who) =>
      "Save the turn: just ask {who.title} for something, and you'll walk over."
    :marshal_named =>
      "The marshal is no part of your plan. Lead him away, or pick a cue he'll miss."
    :marshal_off_duty => "The marshal is off duty tonight."
  }
}

expect listed(["a"]) == "a" and listed(["a", "b", "c"], "or") == "a, b or c"

expect agreement(:awa, :on_cue(:bring, :clear(:steward)))
  == "Awa will bring Maam in when she sees the gate clear."

expect refusal(:cannot(:awa, :whistle)) == "Awa can't whistle. That's a job for Pape."
