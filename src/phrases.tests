// Phrases whose meanings are known, for the parser's tests to build requests from.
import ./cast { Cue, Deed, Helper }

pub const lion = Cue.word("lion")

// These are full of words that could also be deeds.
pub const cues: List<(Text, Cue)> = [
  ("I shout lion", :word("lion")),
  ("lion", :word("lion")),
  ("you shout go", :word("go")),
  ("I call out go", :word("go")),
  ("I say the word wave", :word("wave")),
  ("I shout clear from the gate", :word("clear")),
  ("you hear me shout please", :word("please")),
  ("someone shouts lion", :word("lion")),
  ("Awa shouts go", :word("go")),
  ("you hear Awa shout go", :word("go")),
  ("you hear the crowd shout lion", :word("lion")),
  ("the gate is clear", :clear(:steward)),
  ("the gate's clear", :clear(:steward)),
  ("the gate is open", :clear(:steward)),
  ("the gate is finally clear", :clear(:steward)),
  ("the gate is clear for Maam", :clear(:steward)),
  ("the coast's clear", :clear(:steward)),
  ("Maam's way is clear", :clear(:steward)),
  ("it's all clear", :clear(:steward)),
  ("clear", :clear(:steward)),
  ("you see the gate clear", :clear(:steward)),
  ("you see Fatou clear the gate", :clear(:steward)),
  ("you see the steward move away", :clear(:steward)),
  ("the tunnel is clear", :clear(:entourage)),
  ("you see the entourage make way", :clear(:entourage)),
  ("you see the entourage clear the tunnel", :clear(:entourage)),
  ("you see the crew move off", :clear(:crew)),
  ("the television crew is clear", :clear(:crew)),
  ("you see the crowd part", :clear(:crowd)),
  ("the crowd starts to part", :clear(:crowd)),
  ("ringside is clear", :clear(:crowd)),
  ("Pape waves", :wave(:pape)),
  ("you see Pape wave", :wave(:pape)),
  ("you see Uncle Samba wave", :wave(:samba)),
  ("Awa waves", :wave(:awa)),
  ("you see a wave", :any_wave),
  ("you see someone wave", :any_wave),
  ("you hear the whistle", :whistle),
  ("you hear Pape whistle", :whistle),
  ("you hear someone whistle", :whistle),
  ("you hear Yacine sing", :song),
  ("you hear her sing", :song),
  ("the song starts", :song),
  ("you hear the drum beat", :drum),
  ("you hear the drums play", :drum),
  ("you hear Mbaye play the drum", :drum),
  ("you see Maam", :maam_coming),
  ("you see her", :maam_coming),
  ("you see Maam walk in", :maam_coming),
  ("you see Maam pass the steward at the gate", :maam_at(:gate)),
  ("you see Maam get past the steward into the yard", :maam_at(:yard)),
  ("you see Awa bring Maam", :maam_coming),
  ("Maam is at the gate", :maam_at(:gate)),
  ("she reaches the yard", :maam_at(:yard)),
  ("you see Maam pass the gate", :maam_at(:gate)),
]

pub const deeds: List<(Helper, Text, Deed)> = [
  (:awa, "bring Maam in", :bring),
  (:awa, "take her in", :bring),
  (:awa, "go fetch Maam", :bring),
  (:awa, "walk Maam in", :bring),
  (:awa, "help Maam in", :bring),
  (:awa, "shout go", :shout("go")),
  (:awa, "call out the word tiger", :shout("tiger")),
  (:awa, "bring Maam along", :bring),
  (:fatou, "distract the steward", :clear(:steward)),
  (:fatou, "clear the gate", :clear(:steward)),
  (:fatou, "keep the steward busy", :clear(:steward)),
  (:fatou, "give the steward a coffee", :clear(:steward)),
  (:pape, "whistle", :whistle),
  (:pape, "wave", :wave),
  (:pape, "wave your scarf", :wave),
  (:pape, "wave at Mbaye", :wave),
  (:yacine, "sing", :clear(:entourage)),
  (:yacine, "sing to clear the tunnel", :clear(:entourage)),
  (:yacine, "sing the entourage aside", :clear(:entourage)),
  (:yacine, "sing her song", :clear(:entourage)),
  (:samba, "clear the way", :clear(:crew)),
  (:samba, "distract them", :clear(:crew)),
  (:samba, "clear the crew", :clear(:crew)),
  (:samba, "draw off the crew", :clear(:crew)),
  (:samba, "talk to the crew", :clear(:crew)),
  (:mbaye, "drum", :clear(:crowd)),
  (:mbaye, "play the drum", :clear(:crowd)),
  (:mbaye, "drum the crowd apart", :clear(:crowd)),
  (:mbaye, "part the crowd", :clear(:crowd)),
]

// Every way of putting a cue before or after the deeds.
pub fn wordings(who: Helper, list: Str, cue: Str) -> List<Text> {
  name = who.title
  [
    "{name}, {list} when {cue}",
    "{name}, {list}, when {cue}",
    "ask {name} to {list} when {cue}",
    "{name}, when {cue}, {list}",
    "when {cue}, ask {name} to {list}",
    "when {cue}, {name}, {list}",
    "when {cue}, {list}, {name}",
  ]
}

pub const one_cue = "A promise has one cue. Join two promises with AND."

pub const waves_now = "You name no cue, so Pape sets off to wave right now."
