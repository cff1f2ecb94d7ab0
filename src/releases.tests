// A helper's promises are released all together, or not at all.
import ./arena { Place }
import ./game { Favor }
import ./helpers {
  asks, expect_free_refusal, expect_heard, expect_refused, listening_for, read_line,
}
import ./phrases { wordings }
import ./session { Session }

expect read_line("tell Awa to forget it") == asks(:awa, [:forget])

const all_together = "Promises are released all together."

test "a forget that names any deed, cue or place is refused, whatever has been promised" {
  game = listening_for([each("lion", "tiger")])
  for (who, deed_text, _) in phrases.deeds {
    expect_refused("{who.title}, forget your promise to {deed_text}", all_together, game)
  }

  var named: List<Text> = [
    "the wave",
    "the song",
    "whistling",
    "bringing her",
    "the steward",
    "Maam",
    "Awa",
    "lion",
    "lion now",
    "the word lion",
    "everything about the whistle",
    "the coffee",
  ]
  named += Place.all.map(place => Text(place.title)) + phrases.cues.map(row => "when {row.0}")
  for text in named {
    expect_refused("Pape, forget {text}", all_together, game)
    expect_refused("tell Pape to forget about {text}", all_together, game)
  }
}

test "a forget that names something is refused in any list" {
  forget = "forget {each("the whistle", "lion", "the stands", "about Maam", "that lion business")}"
  lists: List<Text> = [forget, "{forget} and wave", "{forget}, wave", "wave, then {forget}"]
  for list in lists {
    for line in wordings(:pape, list, "Yacine sings") {
      expect_refused(line, all_together, listening_for(["lion"]))
    }
  }
}

test "a forget that names nothing releases everything, and a new request can follow" {
  forget = "forget {each("", "it", "about it", "everything", "it all", "your promises", "that")}"
  expect_heard("Pape, {forget}", :pape, [:forget])
  expect_heard("tell Pape to {forget} for now, thank you", :pape, [:forget])
  for joint in [" and", ",", ", then", "."] {
    promised: List<Favor> = [:forget, :on_cue(:wave, :song)]
    for line in wordings(:pape, "{forget}{joint} wave", "Yacine sings") {
      expect_heard(line, :pape, promised)
    }

    expect_heard("Pape, {forget}{joint} when Yacine sings, wave", :pape, promised)
    expect_heard("pape {forget}{joint} wave song", :pape, promised)
  }
}

test "a deed after \"forget it\" is a new request, and not what's forgotten" {
  forget = "forget {each("it", "about it", "everything")}{each("", ",", " please")}"
  expect_heard("Pape, {forget} wave", :pape, [:forget, :now(:wave)])
  for line in wordings(:pape, "{forget} wave", "Yacine sings") {
    expect_heard(line, :pape, [:forget, :on_cue(:wave, :song)])
  }
}

test "everything can be forgotten even if someone is listening for those words" {
  line = "Pape, forget {each("", "it", "about it", "everything")}"
  expect read_line(line, listening_for(["forget", "it", "about", "everything"]))
    == :act(:ask(:pape, [:forget]))
}

test "forgetting one promise costs nothing, and releases none" {
  var sitting = Session.new(8)
  _ = sitting.respond("Pape, whistle when I shout lion and wave when you see Maam")
  for line in ["Pape, forget the whistle", "pape forget lion"] {
    expect_free_refusal(
      sitting,
      line,
      "Promises are released all together. Say FORGET IT, and ask again.",
    )
  }

  _ = sitting.respond("Pape, forget it and wave when you see Maam")
  expect sitting.respond("promises")[0] == "Pape will wave when he sees Maam on her way."
}
