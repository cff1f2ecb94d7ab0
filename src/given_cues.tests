// A helper does only what I told them, and waits only for the cue that I gave them.
import ./cast { Deed }
import ./game { Favor }
import ./helpers { asks, expect_heard, expect_refused, listening_for, read_line, reading }
import ./phrases { lion, one_cue, wordings }

test "a deed that names a word as its cue can be given no other cue" {
  set_time_limit(120s)
  game = listening_for([each("lion", "tiger")])
  deed = each(
    "repeat tiger",
    "echo the word tiger",
    "pass tiger on",
    "pass on tiger",
    "relay tiger loudly",
    "wave on tiger",
    "wave on word tiger",
    "wave to Mbaye on tiger",
    "shout tiger on tiger",
    "bring Maam on the word tiger",
    "help Maam in on tiger too",
  )
  for (cue_text, _) in phrases.cues {
    for line in wordings(:awa, deed, cue_text) { expect_refused(line, one_cue, game) }
  }
}

test "Maam is a second cue too, after \"on\"" {
  for line in wordings(:pape, "whistle on Maam", "I shout lion") { expect_refused(line, one_cue) }
}

test "a deed that names the same word as its \"when\", or no word, has one cue" {
  game = listening_for([each("lion", "tiger")])
  shout = Deed.shout("lion")
  (deed_text, deed) = each(
    ("repeat lion", shout),
    ("repeat it", shout),
    ("repeat this", shout),
    ("repeat the word", shout),
    ("repeat what you hear", shout),
    ("repeat loudly", shout),
    ("pass it on quickly", shout),
    ("pass the word on", shout),
    ("wave on lion", Deed.wave),
    ("wave Maam on through", Deed.wave),
  )
  meant = asks(:awa, [:on_cue(deed, lion)])
  for line in wordings(:awa, deed_text, "I shout lion") {
    expect (line, read_line(line, game)) == (line, meant)
  }
}

test "in a list, a deed keeps its own word and the others get the \"when\", on either side" {
  game = listening_for([each("lion", "tiger")])
  (deed_text, deed) = each(("repeat tiger", Deed.shout("tiger")), ("wave on tiger", Deed.wave))
  meant = asks(:pape, [:on_cue(:whistle, :song), :on_cue(deed, :word("tiger"))])
  for line in wordings(:pape, "whistle and {deed_text}", "Yacine sings") {
    expect (line, read_line(line, game)) == (line, meant)
  }

  for line in wordings(:pape, "go to the stands and {deed_text}", "Yacine sings") {
    expect_refused(line, one_cue, game)
  }
}

test "\"now\" means the same before a verb as after it, wherever its deed is" {
  set_time_limit(120s)
  joint = each(" and", ",", ", then")
  lists: List<Text> = [
    "wave now",
    "wave now{joint} whistle",
    "whistle{joint} wave now",
    "whistle{joint} wave now{joint} shout go",
  ]
  for list in lists {
    terse: List<Text> = ["Pape, {list}", "pape maam {list}", "Pape, on the song, {list}"]
    for line in terse + wordings(:pape, list, "I shout lion") + ["pape when lion {list}"] {
      moved = line.replace("wave now", "now wave")
      expect (moved, reading(moved)) == (moved, reading(line))
    }
  }
}

test "any deed after \"now\" is done at once, and shares no cue from either side" {
  set_time_limit(120s)
  wave = Favor.on_cue(:wave, :song)
  for (who, deed_text, deed) in phrases.deeds {
    for line in wordings(who, "now {deed_text} and wave", "Yacine sings") {
      expect_heard(line, who, [:now(deed), wave])
    }

    expect_heard("{who.title}, when Yacine sings, wave and now {deed_text}", who, [
      wave,
      :now(deed),
    ])
  }
}

test "a \"now\" before a post hurries only the post" {
  for line in wordings(:pape, "now go to the stands to wave, then whistle", "Yacine sings") {
    expect_heard(line, :pape, [:post(:stands), :on_cue(:wave, :song), :on_cue(:whistle, :song)])
  }
}

test "a \"now\" that isn't just before a verb hurries nothing" {
  line = each(
    "Pape, now I want you to whistle and wave when Maam comes",
    "Pape, now when Maam comes, whistle and wave",
    "Pape, when Maam comes now, whistle and wave",
  )
  expect_heard(line, :pape, [:on_cue(:whistle, :maam_coming), :on_cue(:wave, :maam_coming)])
}
