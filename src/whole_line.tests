// A line is done as a whole or refused as a whole, whichever side its cue is on.
import ./arena { Place }
import ./cast { Cue, Deed, Helper, Obstacle }
import ./game { Favor }
import ./helpers { asks, expect_heard, expect_refused, listening_for, read_line, reading }
import ./phrases { lion, wordings }

const no_delay = "People act on the beat after their cue."

test "any count of beats is refused, wherever the request has it" {
  count = each(
    "a beat",
    "one beat",
    "two beats",
    "twelve beats",
    "2 beats",
    "100000000000000000000 beats",
    "a few beats",
    "a couple of beats",
    "three more beats",
    "two drum beats",
    "a beat or two",
  )
  lines: List<Text> = [
    "Pape, wave {count} after Maam comes",
    "Pape, {count} after Maam comes, wave",
    "{count} after Maam comes, Pape, wave",
    "{count} after Maam comes, ask Pape to wave",
    "go to Pape, and {count} after Maam comes, tell him to wave",
    "wait {count}, then ask Pape to wave when Maam comes",
    "when Maam comes, wait {count}, then ask Pape to wave",
    "pape wave maam {count} later",
    "Pape, wait {count}",
  ]
  for line in lines { expect_refused(line, no_delay) }
  delayed: List<Text> = [
    "wave {count} later",
    "whistle, and {count} later, wave",
    "wait {count} and wave",
    "wait for {count}, then wave",
    "whistle, wait here {count}, wave",
    "wait in the stands for {count} and wave",
  ]
  for deeds in delayed {
    for line in wordings(:pape, deeds, "Maam comes") { expect_refused(line, no_delay) }
  }
}

test "a wait by itself is refused with any cue" {
  set_time_limit(120s)
  deeds = each(
    "wait",
    "wait, then wave",
    "wait, wave",
    "please just wait and wave",
    "kindly wait, then wave",
    "wait wave",
    "whistle, wait, then wave",
    "wave and wait",
  )
  for (cue_text, _) in phrases.cues {
    for line in wordings(:pape, deeds, cue_text) { expect_refused(line, no_delay) }
  }
}

test "a wait by itself is refused with a cue that has no \"when\"" {
  cue_text = each("maam", "on lion", "on the song", "as Maam comes", "gate clear")
  deeds = each("wait and wave", "wait, then wave", "wait then wave")
  expect_refused("Pape, {deeds} {cue_text}", no_delay)
  expect_refused("Pape, {cue_text}, {deeds}", no_delay)
}

test "a wait that says where, or has no cue, is still a post" {
  (wait, post) = each(("wait here", Favor.stay), ("wait in the stands", Favor.post(:stands)))
  for (cue_text, cue) in phrases.cues {
    for line in wordings(:pape, "{wait} and wave", cue_text) {
      expect_heard(line, :pape, [post, :on_cue(:wave, cue)])
    }
  }

  expect_heard(each("tell Awa to wait", "Awa, outside, wait"), :awa, [:stay])
  expect_heard("{each("Awa,", "go to Awa and ask her to")} wait and wave", :awa, [
    :stay,
    :now(:wave),
  ])
}

test "a beat that isn't counted is no delay" {
  drum = each("beat the drum", "beat", "play the beat", "drum on the beat")
  expect_heard("Mbaye, {drum} after Pape waves", :mbaye, [:on_cue(:clear(:crowd), :wave(:pape))])
  for line in wordings(:mbaye, "play a beat", "I shout later") {
    expect_heard(line, :mbaye, [:on_cue(:clear(:crowd), :word("later"))])
  }
}

const all_together = "Promises are released all together."

test "a forget that names any deed, cue or place is refused, whatever has been promised" {
  game = listening_for([each("lion", "tiger")])
  for (who, deed_text, _) in phrases.deeds {
    expect_refused("{who.title}, forget your promise to {deed_text}", all_together, game)
  }

  var named: List<Text> = [
    "the wave",
    "the song",
    "whistling",
    "bringing her",
    "the steward",
    "Maam",
    "Awa",
    "lion",
    "lion now",
    "the word lion",
    "everything about the whistle",
    "the coffee",
  ]
  named += Place.all.map(place => Text(place.title)) + phrases.cues.map(row => "when {row.0}")
  for text in named {
    expect_refused("Pape, forget {text}", all_together, game)
    expect_refused("tell Pape to forget about {text}", all_together, game)
  }
}

test "a forget that names something is refused in any list" {
  forget = "forget {each("the whistle", "lion", "the stands", "about Maam", "that lion business")}"
  lists: List<Text> = [forget, "{forget} and wave", "{forget}, wave", "wave, then {forget}"]
  for list in lists {
    for line in wordings(:pape, list, "Yacine sings") {
      expect_refused(line, all_together, listening_for(["lion"]))
    }
  }
}

test "a forget that names nothing releases everything, and a new request can follow" {
  forget = "forget {each("", "it", "about it", "everything", "it all", "your promises", "that")}"
  expect_heard("Pape, {forget}", :pape, [:forget])
  expect_heard("tell Pape to {forget} for now, thank you", :pape, [:forget])
  for joint in [" and", ",", ", then", "."] {
    promised: List<Favor> = [:forget, :on_cue(:wave, :song)]
    for line in wordings(:pape, "{forget}{joint} wave", "Yacine sings") {
      expect_heard(line, :pape, promised)
    }

    expect_heard("Pape, {forget}{joint} when Yacine sings, wave", :pape, promised)
    expect_heard("pape {forget}{joint} wave song", :pape, promised)
  }
}

test "a deed after \"forget it\" is a new request, and not what's forgotten" {
  forget = "forget {each("it", "about it", "everything")}{each("", ",", " please")}"
  expect_heard("Pape, {forget} wave", :pape, [:forget, :now(:wave)])
  for line in wordings(:pape, "{forget} wave", "Yacine sings") {
    expect_heard(line, :pape, [:forget, :on_cue(:wave, :song)])
  }
}

test "everything can be forgotten even if someone is listening for those words" {
  line = "Pape, forget {each("", "it", "about it", "everything")}"
  expect read_line(line, listening_for(["forget", "it", "about", "everything"]))
    == :act(:ask(:pape, [:forget]))
}

const one_thing = "There's time for only one thing in a turn."

const walks: List<Text> = [
  "go to Awa, stand beside her",
  "go to the gate",
  "I run to the stands",
  "wait at the gate",
  "find Awa",
]

const waits: List<Text> = [
  "wait",
  "I wait",
  "stay here",
  "wait a moment",
  "wait until the gate is clear",
]

test "no shout is dropped after any walk or wait" {
  shout = each("shout lion", "yell go", "I call out tiger", "say gate", "cry lion when Maam comes")
  for first in walks + waits + ["gate"] {
    for joint in ["", ",", ".", " and", " then", ", and then", " to"] {
      expect_refused("{first}{joint} {shout}", one_thing)
    }

    expect_refused("{first} and {shout}, then ask Awa to wave", one_thing)
  }
}

test "my shout is refused with a cue on either side, and as an agreed word alone" {
  first = each("go to the gate", "wait")
  expect_refused("when Maam comes, {first} and shout lion", one_thing)
  expect_refused("{first} and when {each("Maam comes", "I see Maam")} shout lion", one_thing)
  expect_refused("{first}{each(".", " then")} Lion!", one_thing, listening_for(["lion"]))
}

test "any request is refused after my wait, and is just itself after my walk" {
  set_time_limit(120s)
  for (cue_text, cue) in phrases.cues {
    asked: List<Text> = [
      "ask Awa to go to the stands and shout go when {cue_text}",
      "when {cue_text}, tell Awa to go to the stands and shout go",
    ]
    for request in asked {
      for wait in waits { expect_refused("{wait}, and {request}", one_thing) }
      for walk in walks {
        expect_heard("{walk}, and {request}", :awa, [:post(:stands), :on_cue(:shout("go"), cue)])
      }
    }

    for request in ["ask Awa to wave", "Awa, wave"] {
      expect_refused("wait, then {request} when {cue_text}", one_thing)
      expect_refused("when {cue_text}, wait, then {request}", one_thing)
    }
  }
}

test "a shout that I'm only waiting for is no second act" {
  awaited = each("for Awa to shout", "for the drum call", "until they shout lion", "for lion")
  expect read_line("wait {awaited}", listening_for(["lion"])) == :act(:wait)
}

const name_the_place = "Name the place where Maam will be seen"

// Each of these follows Maam's name, and leaves out where she'll be.
fn placeless_doings() -> List<Text> {
  meetings = ["reaches", "is at", "is past", "gets clear of", "walks past", "leaves"]
  partings = ["leaves", "has left", "is past", "gets past", "comes out of"]
  Obstacle.all.flat_map(obstacle => meetings.map(verb => "{verb} {obstacle.title}"))
    + ["street", "gate", "main gate", "yard", "tunnel"].flat_map(
      place => partings.map(verb => "{verb} the {place}")
    )
}

test "nobody watches for Maam at an obstacle, or at a place that she's leaving" {
  set_time_limit(120s)
  name = each("Maam", "my grandmother", "she", "Awa")
  for doing in placeless_doings() {
    lines = wordings(:pape, "wave", "{name} {doing}")
      + wordings(:pape, "whistle, wave", "{name} {doing}")
      + ["pape once {name} {doing} wave", "pape whistle when lion and wave when {name} {doing}"]
    for line in lines { expect_refused(line, name_the_place) }
  }
}

test "nor does anyone if she's said to be seen there" {
  doing = each("pass the steward", "get past the steward", "leave the yard", "come out of the yard")
  cue_text = "you see {each("Maam", "her")} {doing}"
  for line in wordings(:pape, "wave", cue_text) { expect_refused(line, name_the_place) }
}

test "nor does anyone if that cue has no \"when\"" {
  start = each("as Maam", "the moment Maam", "on Maam")
  for doing in placeless_doings() {
    expect_refused("Pape, whistle and wave {start} {doing}", name_the_place)
    expect_refused("Pape, {start} {doing}, whistle and wave", name_the_place)
  }
}

test "such a cue isn't passed over because the request has another" {
  for line in wordings(:pape, "whistle and wave on Maam leaving the yard", "I shout lion") {
    expect_refused(line, name_the_place)
  }

  expect_refused("pape when lion whistle and wave maam leaves yard", name_the_place)
}

test "a cue that says where Maam will be, or is about a way that opens, keeps its meaning" {
  (cue_text, cue) = each(
    ("Maam is through the gate", Cue.maam_at(:gate)),
    ("Maam walks past the gate", Cue.maam_at(:gate)),
    ("Maam is past the steward at the gate", Cue.maam_at(:gate)),
    ("Maam reaches the entourage in the tunnel", Cue.maam_at(:tunnel)),
    ("Maam comes out of the yard into the tunnel", Cue.maam_at(:tunnel)),
    ("Maam leaves for the yard", Cue.maam_at(:yard)),
    ("Maam leaves", Cue.maam_coming),
    ("the steward leaves the gate", Cue.clear(:steward)),
    ("she distracts the steward", Cue.clear(:steward)),
    ("she sees the crowd part", Cue.clear(:crowd)),
    ("Maam's way past the crowd is clear", Cue.clear(:crowd)),
  )
  for line in wordings(:pape, "wave", cue_text) { expect_heard(line, :pape, [:on_cue(:wave, cue)]) }
}

test "unknown words after a cue's comma can still begin a deed" {
  expect_heard("Fatou, when Maam comes, {each("right past", "flirt with")} the steward", :fatou, [
    :on_cue(:clear(:steward), :maam_coming),
  ])
}

const strays: List<Text> = ["as well", "too", "tiger", "back", "quickly", "again", "thanks", "go"]

test "a new word after any deed is passed over, whichever side the cue is on" {
  set_time_limit(120s)
  stray = each(strays)
  (who, deed_text, deed) = each(
    (Helper.pape, "whistle", Deed.whistle),
    (Helper.awa, "bring Maam", Deed.bring),
    (Helper.fatou, "distract the steward", Deed.clear(:steward)),
    (Helper.yacine, "sing", Deed.clear(:entourage)),
    (Helper.samba, "distract the crew", Deed.clear(:crew)),
    (Helper.mbaye, "drum", Deed.clear(:crowd)),
  )
  for (cue_text, cue) in [("I shout lion", lion), ("Maam comes", Cue.maam_coming)] {
    (wave, other) = (Favor.on_cue(:wave, cue), Favor.on_cue(deed, cue))
    for marker in ["when", "once", "as soon as"] {
      for line in wordings(who, "wave and {deed_text} {stray}", cue_text) {
        expect_heard(line.replace("when", marker), who, [wave, other])
      }

      for line in wordings(who, "{deed_text} {stray}, wave", cue_text) {
        expect_heard(line.replace("when", marker), who, [other, wave])
      }
    }
  }
}

test "a deed that's left with no cue is refused, and isn't done at once" {
  deed = "{each("wave", "shout hey")} {each(strays)}"
  expect_refused("Pape, whistle when lion and {deed}", "When, exactly?")
  expect_refused("Pape, {deed}, and when lion, whistle", "When, exactly?")
}

test "a word is still a deed's own cue after its own \"when\" or \"on\", or once it's agreed" {
  (own, agreed) = each(("when tiger", "lion"), ("on tiger", "lion"), ("tiger", "tiger"))
  meant = asks(:pape, [:on_cue(:wave, :word("tiger")), :on_cue(:whistle, :song)])
  for line in wordings(:pape, "wave {own} and whistle", "Yacine sings") {
    expect (line, read_line(line, listening_for([agreed]))) == (line, meant)
  }
}

test "a new word is still a cue in a request with no \"when\"" {
  line = each(
    "pape whistle song and",
    "Pape, on the song, whistle and",
    "on the song, ask Pape to whistle and",
  )
  expect_heard("{line} wave tiger", :pape, [
    :on_cue(:whistle, :song),
    :on_cue(:wave, :word("tiger")),
  ])
}

test "\"too\" is passed over after a word to shout, but any other word could be the one" {
  for line in wordings(:pape, "wave and shout go {each("too", "as well")}", "Yacine sings") {
    expect_heard(line, :pape, [:on_cue(:wave, :song), :on_cue(:shout("go"), :song)])
  }

  for line in wordings(
    :pape,
    each("wave, shout big lion", "shout big lion, wave"),
    "Yacine sings",
  ) {
    expect_refused(line, "Name a single word to shout")
  }
}

test "a deed's own \"on\" doesn't make a cue of the word after it" {
  (deed_text, deed) = each(
    ("bring Maam on in", Deed.bring),
    ("bring her on through", Deed.bring),
    ("pass it on too", Deed.shout("lion")),
    ("pass it on as well", Deed.shout("lion")),
  )
  for line in wordings(:awa, "wave and {deed_text}", "I shout lion") {
    expect_heard(line, :awa, [:on_cue(:wave, lion), :on_cue(deed, lion)])
  }
}

test "after my walk, the \"her\" that I ask is the helper, and no cue" {
  asking = "{each("go to Awa and", "find my cousin, then")} {each("ask", "tell")} her to"
  expect_heard("{asking} wave", :awa, [:now(:wave)])
  expect_heard("{asking} forget it", :awa, [:forget])
  expect_heard("{asking} wave when she sees her", :awa, [:on_cue(:wave, :maam_coming)])
  expect read_line("{asking} wave", listening_for(["her"])) == :act(:ask(:awa, [:now(:wave)]))
}

test "any deed that I ask of \"her\" is heard as if I'd said her name" {
  for (who, deed_text, _) in phrases.deeds.filter(row => row.0.they == "she") {
    expect reading("go to {who.title} and ask her to {deed_text}")
      == reading("ask {who.title} to {deed_text}")
  }
}

test "the word after \"repeat\" is its cue, though nobody is listening for it yet" {
  word = each("lion", "tiger", "back", "go")
  repeating = "{each("repeat", "echo", "relay", "pass")} {word}"
  repeat = Favor.on_cue(:shout(word), :word(word))
  bring = Favor.on_cue(:bring, :clear(:steward))
  for line in wordings(:awa, "{repeating} and bring Maam", "the gate is clear") {
    expect_heard(line, :awa, [repeat, bring])
  }

  for line in wordings(:awa, "bring Maam and {repeating}", "the gate is clear") {
    expect_heard(line, :awa, [bring, repeat])
  }

  for line in wordings(:awa, "wave and {repeating}", "I shout lion") {
    expect_heard(line, :awa, [:on_cue(:wave, lion), repeat])
  }

  bringing = "Awa, bring Maam when the gate is clear"
  expect_heard("{bringing} and {repeating}", :awa, [bring, repeat])
  expect_heard("{bringing} and go to the yard to {repeating}", :awa, [bring, :post(:yard), repeat])
}
