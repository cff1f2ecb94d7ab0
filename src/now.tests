// A deed that says "now" is done at once, and shares no cue.
import ./game { Favor }
import ./helpers { expect_heard, reading }
import ./phrases { waves_now, wordings }
import ./session { Session }

test "\"now\" means the same before a verb as after it, wherever its deed is" {
  set_time_limit(120s)
  joint = each(" and", ",", ", then")
  lists: List<Text> = [
    "wave now",
    "wave now{joint} whistle",
    "whistle{joint} wave now",
    "whistle{joint} wave now{joint} shout go",
  ]
  for list in lists {
    terse: List<Text> = ["Pape, {list}", "pape maam {list}", "Pape, on the song, {list}"]
    for line in terse + wordings(:pape, list, "I shout lion") + ["pape when lion {list}"] {
      moved = line.replace("wave now", "now wave")
      expect (moved, reading(moved)) == (moved, reading(line))
    }
  }
}

test "any deed after \"now\" is done at once, and shares no cue from either side" {
  set_time_limit(120s)
  wave = Favor.on_cue(:wave, :song)
  for (who, deed_text, deed) in phrases.deeds {
    for line in wordings(who, "now {deed_text} and wave", "Yacine sings") {
      expect_heard(line, who, [:now(deed), wave])
    }

    expect_heard("{who.title}, when Yacine sings, wave and now {deed_text}", who, [
      wave,
      :now(deed),
    ])
  }
}

test "a \"now\" before a post hurries only the post" {
  for line in wordings(:pape, "now go to the stands to wave, then whistle", "Yacine sings") {
    expect_heard(line, :pape, [:post(:stands), :on_cue(:wave, :song), :on_cue(:whistle, :song)])
  }
}

test "a \"now\" that isn't just before a verb hurries nothing" {
  line = each(
    "Pape, now I want you to whistle and wave when Maam comes",
    "Pape, now when Maam comes, whistle and wave",
    "Pape, when Maam comes now, whistle and wave",
  )
  expect_heard(line, :pape, [:on_cue(:whistle, :maam_coming), :on_cue(:wave, :maam_coming)])
}

test "a deed with \"now\" before its verb is done at once, unless it has a cue of its own" {
  whistles = "Pape will whistle when he hears the word LION."
  var sitting = Session.new()
  expect sitting.respond("Pape, when I shout lion, whistle and now wave")[0]
    .ends_with("{whistles} {waves_now}")
  _ = sitting.respond("undo")
  expect sitting.respond("Pape, now wave, then whistle when I shout lion")[0]
    .ends_with("{waves_now} {whistles}")
  _ = sitting.respond("Awa, now wave when I shout lion")
  expect sitting.respond("promises")[0] == "{whistles}\nAwa will wave when she hears the word LION."
}
