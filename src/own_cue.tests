// When a deed's own words are its cue, and when they're passed over.
import ./game { Act, Favor }
import ./helpers {
  asks, expect_free_refusal, expect_heard, expect_meaning, expect_refused, listening_for, read_line,
}
import ./phrases { lion, one_cue, wordings }
import ./session { Session }
import ./wording

test "a deed's own cue is for that deed alone, after a cue that came first" {
  start = each("Pape, when I shout lion,", "when I shout lion, ask Pape to")
  own = each("wave when Yacine sings", "wave on the song", "wave song")
  whistle = Favor.on_cue(:whistle, lion)
  shout = Favor.on_cue(:shout("go"), lion)
  wave = Favor.on_cue(:wave, :song)
  expect_heard("{start} whistle and shout go and {own}", :pape, [whistle, shout, wave])
  expect_heard("{start} whistle and {own} and shout go", :pape, [whistle, wave, shout])
  expect_heard("{start} whistle and when Yacine sings wave and shout go", :pape, [
    whistle,
    wave,
    :on_cue(:shout("go"), :song),
  ])
}

expect read_line("Pape, wave on the song when I shout lion") fails :two_cues
expect read_line("pape whistle wave when lion") fails :two_cues

test "a deed that names its own cue can't be given another" {
  set_time_limit(120s)
  (own_text, own) = each(
    ("on the song", Cue.song),
    ("on Pape's wave", Cue.wave(:pape)),
    ("whistle", Cue.whistle),
    ("drum", Cue.drum),
    ("clear", Cue.clear(:steward)),
  )
  for (cue_text, cue) in phrases.cues {
    meant: Act? = if cue == own { Act.ask(:awa, [:on_cue(:bring, cue)]) } else { none }
    for line in wordings(:awa, "bring {own_text}", cue_text) { expect_meaning(line, meant) }
  }
}

test "words that only say more about a deed are no second cue" {
  (who, deed_text, deed) = each(
    (Helper.mbaye, "beat on the drum", Deed.clear(:crowd)),
    (Helper.yacine, "sing song", Deed.clear(:entourage)),
    (Helper.pape, "signal Maam", Deed.wave),
    (Helper.pape, "wave back", Deed.wave),
    (Helper.pape, "wave at gate", Deed.wave),
    (Helper.pape, "signal drums", Deed.wave),
    (Helper.yacine, "clear tunnel", Deed.clear(:entourage)),
    (Helper.awa, "bring Maam on in", Deed.bring),
  )
  for line in wordings(who, deed_text, "I shout lion") {
    expect_heard(line, who, [:on_cue(deed, lion)])
  }
}

test "a deed's object isn't its cue just because someone is listening for that word" {
  meant = asks(:awa, [:on_cue(:wave, :song), :on_cue(:bring, :song)])
  for line in wordings(:awa, "wave and fetch Maam", "Yacine sings") {
    expect read_line(line, listening_for(["maam"])) == meant
  }
}

test "a deed that names a word as its cue can be given no other cue" {
  set_time_limit(120s)
  game = listening_for([each("lion", "tiger")])
  deed = each(
    "repeat tiger",
    "echo the word tiger",
    "pass tiger on",
    "pass on tiger",
    "relay tiger loudly",
    "wave on tiger",
    "wave on word tiger",
    "wave to Mbaye on tiger",
    "shout tiger on tiger",
    "bring Maam on the word tiger",
    "help Maam in on tiger too",
  )
  for (cue_text, _) in phrases.cues {
    for line in wordings(:awa, deed, cue_text) { expect_refused(line, one_cue, game) }
  }
}

test "Maam is a second cue too, after \"on\"" {
  for line in wordings(:pape, "whistle on Maam", "I shout lion") { expect_refused(line, one_cue) }
}

test "a deed that names the same word as its \"when\", or no word, has one cue" {
  game = listening_for([each("lion", "tiger")])
  shout = Deed.shout("lion")
  (deed_text, deed) = each(
    ("repeat lion", shout),
    ("repeat it", shout),
    ("repeat this", shout),
    ("repeat the word", shout),
    ("repeat what you hear", shout),
    ("repeat loudly", shout),
    ("pass it on quickly", shout),
    ("pass the word on", shout),
    ("wave on lion", Deed.wave),
    ("wave Maam on through", Deed.wave),
  )
  meant = asks(:awa, [:on_cue(deed, lion)])
  for line in wordings(:awa, deed_text, "I shout lion") {
    expect (line, read_line(line, game)) == (line, meant)
  }
}

test "in a list, a deed keeps its own word and the others get the \"when\", on either side" {
  game = listening_for([each("lion", "tiger")])
  (deed_text, deed) = each(("repeat tiger", Deed.shout("tiger")), ("wave on tiger", Deed.wave))
  meant = asks(:pape, [:on_cue(:whistle, :song), :on_cue(deed, :word("tiger"))])
  for line in wordings(:pape, "whistle and {deed_text}", "Yacine sings") {
    expect (line, read_line(line, game)) == (line, meant)
  }

  for line in wordings(:pape, "go to the stands and {deed_text}", "Yacine sings") {
    expect_refused(line, one_cue, game)
  }
}

test "the word after \"repeat\" is its cue, though nobody is listening for it yet" {
  word = each("lion", "tiger", "back", "go")
  repeating = "{each("repeat", "echo", "relay", "pass")} {word}"
  repeat = Favor.on_cue(:shout(word), :word(word))
  bring = Favor.on_cue(:bring, :clear(:steward))
  for line in wordings(:awa, "{repeating} and bring Maam", "the gate is clear") {
    expect_heard(line, :awa, [repeat, bring])
  }

  for line in wordings(:awa, "bring Maam and {repeating}", "the gate is clear") {
    expect_heard(line, :awa, [bring, repeat])
  }

  for line in wordings(:awa, "wave and {repeating}", "I shout lion") {
    expect_heard(line, :awa, [:on_cue(:wave, lion), repeat])
  }

  bringing = "Awa, bring Maam when the gate is clear"
  expect_heard("{bringing} and {repeating}", :awa, [bring, repeat])
  expect_heard("{bringing} and go to the yard to {repeating}", :awa, [bring, :post(:yard), repeat])
}

const strays: List<Text> = ["as well", "too", "tiger", "back", "quickly", "again", "thanks", "go"]

test "a new word after any deed is passed over, whichever side the cue is on" {
  set_time_limit(120s)
  stray = each(strays)
  (who, deed_text, deed) = each(
    (Helper.pape, "whistle", Deed.whistle),
    (Helper.awa, "bring Maam", Deed.bring),
    (Helper.fatou, "distract the steward", Deed.clear(:steward)),
    (Helper.yacine, "sing", Deed.clear(:entourage)),
    (Helper.samba, "distract the crew", Deed.clear(:crew)),
    (Helper.mbaye, "drum", Deed.clear(:crowd)),
  )
  for (cue_text, cue) in [("I shout lion", lion), ("Maam comes", Cue.maam_coming)] {
    (wave, other) = (Favor.on_cue(:wave, cue), Favor.on_cue(deed, cue))
    for marker in ["when", "once", "as soon as"] {
      for line in wordings(who, "wave and {deed_text} {stray}", cue_text) {
        expect_heard(line.replace("when", marker), who, [wave, other])
      }

      for line in wordings(who, "{deed_text} {stray}, wave", cue_text) {
        expect_heard(line.replace("when", marker), who, [other, wave])
      }
    }
  }
}

test "a deed that's left with no cue is refused, and isn't done at once" {
  deed = "{each("wave", "shout hey")} {each(strays)}"
  expect_refused("Pape, whistle when lion and {deed}", "When, exactly?")
  expect_refused("Pape, {deed}, and when lion, whistle", "When, exactly?")
}

test "a word is still a deed's own cue after its own \"when\" or \"on\", or once it's agreed" {
  (own, agreed) = each(("when tiger", "lion"), ("on tiger", "lion"), ("tiger", "tiger"))
  meant = asks(:pape, [:on_cue(:wave, :word("tiger")), :on_cue(:whistle, :song)])
  for line in wordings(:pape, "wave {own} and whistle", "Yacine sings") {
    expect (line, read_line(line, listening_for([agreed]))) == (line, meant)
  }
}

test "a new word is still a cue in a request with no \"when\"" {
  line = each(
    "pape whistle song and",
    "Pape, on the song, whistle and",
    "on the song, ask Pape to whistle and",
  )
  expect_heard("{line} wave tiger", :pape, [
    :on_cue(:whistle, :song),
    :on_cue(:wave, :word("tiger")),
  ])
}

test "\"too\" is passed over after a word to shout, but any other word could be the one" {
  for line in wordings(:pape, "wave and shout go {each("too", "as well")}", "Yacine sings") {
    expect_heard(line, :pape, [:on_cue(:wave, :song), :on_cue(:shout("go"), :song)])
  }

  for line in wordings(
    :pape,
    each("wave, shout big lion", "shout big lion, wave"),
    "Yacine sings",
  ) {
    expect_refused(line, "Name a single word to shout")
  }
}

test "a deed's own \"on\" doesn't make a cue of the word after it" {
  (deed_text, deed) = each(
    ("bring Maam on in", Deed.bring),
    ("bring her on through", Deed.bring),
    ("pass it on too", Deed.shout("lion")),
    ("pass it on as well", Deed.shout("lion")),
  )
  for line in wordings(:awa, "wave and {deed_text}", "I shout lion") {
    expect_heard(line, :awa, [:on_cue(:wave, lion), :on_cue(deed, lion)])
  }
}

test "a stray word after a deed isn't its cue" {
  line = each(
    "Pape, when I shout lion, whistle and wave as well",
    "pape when lion whistle and wave tiger",
  )
  expect Session.new(8)
    .respond(line)[0]
    .ends_with(
      "Pape will whistle when he hears the word LION. Pape will wave when he hears the word LION."
    )
}

test "a deed with only a stray word costs nothing, unless the request has no \"when\"" {
  var sitting = Session.new(8)
  expect_free_refusal(sitting, "Pape, whistle when lion and wave too", wording.puzzle(:no_cue))
  expect sitting.respond("pape stands and wave tiger")[0].ends_with(
    "Pape will wait in the stands from now on. Pape will wave when he hears the word TIGER."
  )
}

test "a second cue for one deed costs nothing, whether or not anyone is listening for it" {
  var sitting = Session.new()
  for line in [
    "Pape, repeat tiger when I shout lion",
    "Pape, when I shout lion, repeat tiger",
    "Pape, wave on tiger when I shout lion",
  ] {
    expect_free_refusal(sitting, line, one_cue)
  }

  for line in ["Pape, repeat lion when I shout lion", "awa wave tiger"] {
    _ = sitting.respond(line)
  }

  expect_free_refusal(sitting, "Fatou, repeat tiger when I shout lion", one_cue)
  expect sitting.respond("promises")[0].lines() == [
    "Pape will shout LION when he hears the word LION.",
    "Awa will wave when she hears the word TIGER.",
  ]
}

test "a \"when\" just after a deed that says its own time is that deed's, unless it names a word" {
  var sitting = Session.new()
  expect sitting.respond("Pape, whistle and now wave when I shout lion")[0].ends_with(
    "Pape will whistle when he hears the word LION. Pape will wave when he hears the word LION."
  )
  _ = sitting.respond("undo")
  expect_free_refusal(sitting, "Pape, whistle and wave on the song when I shout lion", one_cue)
  for line in [
    "Pape, when I shout lion, whistle and wave on the song",
    "Awa, wave and shout go on tiger when I shout lion",
    "Samba, wave when the referee whistles",
  ] {
    _ = sitting.respond(line)
  }

  expect sitting.respond("promises")[0].lines() == [
    "Pape will whistle when he hears the word LION.",
    "Pape will wave when he hears Yacine's song.",
    "Awa will wave when she hears the word LION.",
    "Awa will shout GO when she hears the word TIGER.",
    "Uncle Samba will wave when he hears Pape's whistle.",
  ]
}
