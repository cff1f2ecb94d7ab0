// A line is done as a whole or refused as a whole, whichever side its cue is on.
import ./cast { Cue, Deed, Helper }
import ./game { Favor }
import ./helpers { asks, expect_heard, expect_refused, listening_for, read_line, reading }
import ./phrases { lion, wordings }

test "unknown words after a cue's comma can still begin a deed" {
  expect_heard("Fatou, when Maam comes, {each("right past", "flirt with")} the steward", :fatou, [
    :on_cue(:clear(:steward), :maam_coming),
  ])
}

const strays: List<Text> = ["as well", "too", "tiger", "back", "quickly", "again", "thanks", "go"]

test "a new word after any deed is passed over, whichever side the cue is on" {
  set_time_limit(120s)
  stray = each(strays)
  (who, deed_text, deed) = each(
    (Helper.pape, "whistle", Deed.whistle),
    (Helper.awa, "bring Maam", Deed.bring),
    (Helper.fatou, "distract the steward", Deed.clear(:steward)),
    (Helper.yacine, "sing", Deed.clear(:entourage)),
    (Helper.samba, "distract the crew", Deed.clear(:crew)),
    (Helper.mbaye, "drum", Deed.clear(:crowd)),
  )
  for (cue_text, cue) in [("I shout lion", lion), ("Maam comes", Cue.maam_coming)] {
    (wave, other) = (Favor.on_cue(:wave, cue), Favor.on_cue(deed, cue))
    for marker in ["when", "once", "as soon as"] {
      for line in wordings(who, "wave and {deed_text} {stray}", cue_text) {
        expect_heard(line.replace("when", marker), who, [wave, other])
      }

      for line in wordings(who, "{deed_text} {stray}, wave", cue_text) {
        expect_heard(line.replace("when", marker), who, [other, wave])
      }
    }
  }
}

test "a deed that's left with no cue is refused, and isn't done at once" {
  deed = "{each("wave", "shout hey")} {each(strays)}"
  expect_refused("Pape, whistle when lion and {deed}", "When, exactly?")
  expect_refused("Pape, {deed}, and when lion, whistle", "When, exactly?")
}

test "a word is still a deed's own cue after its own \"when\" or \"on\", or once it's agreed" {
  (own, agreed) = each(("when tiger", "lion"), ("on tiger", "lion"), ("tiger", "tiger"))
  meant = asks(:pape, [:on_cue(:wave, :word("tiger")), :on_cue(:whistle, :song)])
  for line in wordings(:pape, "wave {own} and whistle", "Yacine sings") {
    expect (line, read_line(line, listening_for([agreed]))) == (line, meant)
  }
}

test "a new word is still a cue in a request with no \"when\"" {
  line = each(
    "pape whistle song and",
    "Pape, on the song, whistle and",
    "on the song, ask Pape to whistle and",
  )
  expect_heard("{line} wave tiger", :pape, [
    :on_cue(:whistle, :song),
    :on_cue(:wave, :word("tiger")),
  ])
}

test "\"too\" is passed over after a word to shout, but any other word could be the one" {
  for line in wordings(:pape, "wave and shout go {each("too", "as well")}", "Yacine sings") {
    expect_heard(line, :pape, [:on_cue(:wave, :song), :on_cue(:shout("go"), :song)])
  }

  for line in wordings(
    :pape,
    each("wave, shout big lion", "shout big lion, wave"),
    "Yacine sings",
  ) {
    expect_refused(line, "Name a single word to shout")
  }
}

test "a deed's own \"on\" doesn't make a cue of the word after it" {
  (deed_text, deed) = each(
    ("bring Maam on in", Deed.bring),
    ("bring her on through", Deed.bring),
    ("pass it on too", Deed.shout("lion")),
    ("pass it on as well", Deed.shout("lion")),
  )
  for line in wordings(:awa, "wave and {deed_text}", "I shout lion") {
    expect_heard(line, :awa, [:on_cue(:wave, lion), :on_cue(deed, lion)])
  }
}

test "after my walk, the \"her\" that I ask is the helper, and no cue" {
  asking = "{each("go to Awa and", "find my cousin, then")} {each("ask", "tell")} her to"
  expect_heard("{asking} wave", :awa, [:now(:wave)])
  expect_heard("{asking} forget it", :awa, [:forget])
  expect_heard("{asking} wave when she sees her", :awa, [:on_cue(:wave, :maam_coming)])
  expect read_line("{asking} wave", listening_for(["her"])) == :act(:ask(:awa, [:now(:wave)]))
}

test "any deed that I ask of \"her\" is heard as if I'd said her name" {
  for (who, deed_text, _) in phrases.deeds.filter(row => row.0.they == "she") {
    expect reading("go to {who.title} and ask her to {deed_text}")
      == reading("ask {who.title} to {deed_text}")
  }
}

test "the word after \"repeat\" is its cue, though nobody is listening for it yet" {
  word = each("lion", "tiger", "back", "go")
  repeating = "{each("repeat", "echo", "relay", "pass")} {word}"
  repeat = Favor.on_cue(:shout(word), :word(word))
  bring = Favor.on_cue(:bring, :clear(:steward))
  for line in wordings(:awa, "{repeating} and bring Maam", "the gate is clear") {
    expect_heard(line, :awa, [repeat, bring])
  }

  for line in wordings(:awa, "bring Maam and {repeating}", "the gate is clear") {
    expect_heard(line, :awa, [bring, repeat])
  }

  for line in wordings(:awa, "wave and {repeating}", "I shout lion") {
    expect_heard(line, :awa, [:on_cue(:wave, lion), repeat])
  }

  bringing = "Awa, bring Maam when the gate is clear"
  expect_heard("{bringing} and {repeating}", :awa, [bring, repeat])
  expect_heard("{bringing} and go to the yard to {repeating}", :awa, [bring, :post(:yard), repeat])
}
