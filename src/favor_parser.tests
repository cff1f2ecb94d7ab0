// A cue is shared among the same deeds whether it comes before them or after.
import ./game { Act }
import ./helpers { asks, expect_heard, expect_meaning, read_line }
import ./phrases { lion }

test "any deed is promised on any cue, whichever comes first" {
  set_time_limit(120s)
  for (cue_text, cue) in phrases.cues {
    for (who, deed_text, deed) in phrases.deeds {
      promised: List<Favor> = [:on_cue(deed, cue)]
      expect_heard("{who.title}, {deed_text} when {cue_text}", who, promised)
      expect_heard("{who.title}, when {cue_text}, {deed_text}", who, promised)
    }
  }
}

expect read_line("yacine sing and wave when lion")
  == asks(:yacine, [:on_cue(:clear(:entourage), lion), :on_cue(:wave, lion)])

test "a cue that comes first is for each deed after it that has none of its own" {
  expect read_line("Pape, when I shout lion, whistle and wave")
    == asks(:pape, [:on_cue(:whistle, lion), :on_cue(:wave, lion)])
  expect read_line("Pape, when I shout lion, whistle and wave when Yacine sings")
    == asks(:pape, [:on_cue(:whistle, lion), :on_cue(:wave, :song)])
}

test "two deeds share a cue, whichever comes first" {
  set_time_limit(120s)
  (cue_text, cue) = each(phrases.cues[0], ("the gate is clear", Cue.clear(:steward)))
  for (who, first_text, first) in phrases.deeds {
    for (other, second_text, second) in phrases.deeds {
      if other != who and second != :wave { continue }
      both = "{first_text} and {second_text}"
      promised: List<Favor> = [:on_cue(first, cue), :on_cue(second, cue)]
      expect_heard("{who.title}, {both} when {cue_text}", who, promised)
      expect_heard("{who.title}, when {cue_text}, {both}", who, promised)
      expect_heard("when {cue_text}, ask {who.title} to {both}", who, promised)
    }
  }
}

test "any cue that comes first is for three deeds, and for none before it" {
  for (cue_text, cue) in phrases.cues {
    expect_heard("Pape, when {cue_text}, whistle, then wave and shout go", :pape, [
      :on_cue(:whistle, cue),
      :on_cue(:wave, cue),
      :on_cue(:shout("go"), cue),
    ])
    expect_heard("Pape, whistle, and when {cue_text}, wave", :pape, [
      :now(:whistle),
      :on_cue(:wave, cue),
    ])
  }
}

test "posts and other favors are heard alike, whichever side the cue is on" {
  wave = Favor.on_cue(:wave, lion)
  cases: List<(Text, Act?)> = [
    ("go to the stands and wave", Act.ask(:pape, [:post(:stands), wave])),
    ("stay here and wave", Act.ask(:pape, [:stay, wave])),
    ("forget it and wave", Act.ask(:pape, [:forget, wave])),
    ("whistle now and wave", Act.ask(:pape, [:now(:whistle), wave])),
    ("repeat it and wave twice", Act.ask(:pape, [:on_cue(:shout("lion"), lion), wave])),
    ("wave wildly and pass it on", Act.ask(:pape, [wave, :on_cue(:shout("lion"), lion)])),
    ("wave and go to the stands", none),
    ("wave and forget it", none),
    ("wave and dance", none),
  ]
  for (favors, meant) in cases {
    expect_meaning("Pape, {favors} when I shout lion", meant)
    expect_meaning("Pape, when I shout lion, {favors}", meant)
    expect_meaning("when I shout lion, tell Pape to {favors}", meant)
  }
}
