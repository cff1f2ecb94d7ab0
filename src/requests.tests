// Builds requests from phrases whose meanings are known, and checks that each is heard as it was
// meant. The cues are full of words that could also be deeds.
import ./cast { Cue, Helper }
import ./game { Act, Favor }
import ./helpers { asks, expect_heard, expect_meaning, expect_refused, read_line, reading }
import ./phrases { lion }

test "any deed is promised on any cue, whichever comes first" {
  set_time_limit(120s)
  for (cue_text, cue) in phrases.cues {
    for (who, deed_text, deed) in phrases.deeds {
      promised: List<Favor> = [:on_cue(deed, cue)]
      expect_heard("{who.title}, {deed_text} when {cue_text}", who, promised)
      expect_heard("{who.title}, when {cue_text}, {deed_text}", who, promised)
    }
  }
}

test "two deeds share a cue, whichever comes first" {
  set_time_limit(120s)
  (cue_text, cue) = each(phrases.cues[0], ("the gate is clear", Cue.clear(:steward)))
  for (who, first_text, first) in phrases.deeds {
    for (other, second_text, second) in phrases.deeds {
      if other != who and second != :wave { continue }
      both = "{first_text} and {second_text}"
      promised: List<Favor> = [:on_cue(first, cue), :on_cue(second, cue)]
      expect_heard("{who.title}, {both} when {cue_text}", who, promised)
      expect_heard("{who.title}, when {cue_text}, {both}", who, promised)
      expect_heard("when {cue_text}, ask {who.title} to {both}", who, promised)
    }
  }
}

test "any cue that comes first is for three deeds, and for none before it" {
  for (cue_text, cue) in phrases.cues {
    expect_heard("Pape, when {cue_text}, whistle, then wave and shout go", :pape, [
      :on_cue(:whistle, cue),
      :on_cue(:wave, cue),
      :on_cue(:shout("go"), cue),
    ])
    expect_heard("Pape, whistle, and when {cue_text}, wave", :pape, [
      :now(:whistle),
      :on_cue(:wave, cue),
    ])
  }
}

test "posts and other favors are heard alike, whichever side the cue is on" {
  wave = Favor.on_cue(:wave, lion)
  cases: List<(Text, Act?)> = [
    ("go to the stands and wave", Act.ask(:pape, [:post(:stands), wave])),
    ("stay here and wave", Act.ask(:pape, [:stay, wave])),
    ("forget it and wave", Act.ask(:pape, [:forget, wave])),
    ("whistle now and wave", Act.ask(:pape, [:now(:whistle), wave])),
    ("repeat it and wave twice", Act.ask(:pape, [:on_cue(:shout("lion"), lion), wave])),
    ("wave wildly and pass it on", Act.ask(:pape, [wave, :on_cue(:shout("lion"), lion)])),
    ("wave and go to the stands", none),
    ("wave and forget it", none),
    ("wave and dance", none),
  ]
  for (favors, meant) in cases {
    expect_meaning("Pape, {favors} when I shout lion", meant)
    expect_meaning("Pape, when I shout lion, {favors}", meant)
    expect_meaning("when I shout lion, tell Pape to {favors}", meant)
  }
}

expect read_line("pape wave clear and stands")
  == asks(:pape, [:on_cue(:wave, :clear(:steward)), :post(:stands)])

test "a list of deeds with commas shares a cue, whichever comes first" {
  set_time_limit(120s)
  list = each(
    "whistle, wave and shout go",
    "whistle, wave, and shout go",
    "whistle, wave, shout go",
    "whistle; please wave, then shout go",
  )
  for (cue_text, cue) in phrases.cues {
    promised: List<Favor> = [
      :on_cue(:whistle, cue),
      :on_cue(:wave, cue),
      :on_cue(:shout("go"), cue),
    ]
    expect_heard("ask Pape to {list} when {cue_text}", :pape, promised)
    expect_heard("Pape, {list}, when {cue_text}", :pape, promised)
    expect_heard("Pape, when {cue_text}, {list}", :pape, promised)
    expect_heard("when {cue_text}, ask Pape to {list}", :pape, promised)
  }
}

test "any two deeds can have a comma between them" {
  set_time_limit(120s)
  for (who, first_text, first) in phrases.deeds {
    for (other, second_text, second) in phrases.deeds {
      if other != who and second != :wave { continue }
      both = "{first_text}, {second_text}"
      promised: List<Favor> = [:on_cue(first, lion), :on_cue(second, lion)]
      expect_heard("{who.title}, {both} when I shout lion", who, promised)
      expect_heard("{who.title}, when I shout lion, {both}", who, promised)
      expect_heard("{who.title} when I shout lion {both}", who, promised)
      expect_heard("when I shout lion, {both}, {who.title}", who, promised)
    }
  }
}

test "a list can have a terse cue, or a cue for each deed" {
  line = each("Pape, maam, whistle, wave", "pape maam whistle, wave", "Pape, whistle, wave, maam")
  expect_heard(line, :pape, [:on_cue(:whistle, :maam_coming), :on_cue(:wave, :maam_coming)])
  expect_heard("Pape, whistle when Maam comes, wave when lion", :pape, [
    :on_cue(:whistle, :maam_coming),
    :on_cue(:wave, lion),
  ])
}

test "a comma that isn't between two deeds changes nothing" {
  expect_heard("Mbaye, drum, wave", :mbaye, [:on_cue(:clear(:crowd), :any_wave)])
  expect_heard("Pape, wave when I shout, 'Go!'", :pape, [:on_cue(:wave, :word("go"))])
  expect_heard("Pape, as you hear Yacine sing, wave", :pape, [:on_cue(:wave, :song)])
  expect_heard("Fatou, distract the steward, keep him talking, when I shout lion", :fatou, [
    :on_cue(:clear(:steward), lion),
  ])
  expect_refused("Yacine, I shout lion, sing")
}

expect reading("Pape, whistle, when Maam comes, wave") is :refused(_)

test "no part of a name that comes last is heard as part of a deed" {
  (name, who) = each(
    ("Uncle Samba", Helper.samba),
    ("water boy", Helper.pape),
    ("cousin Awa", Helper.awa),
    ("praise singer", Helper.yacine),
  )
  shout = Favor.on_cue(:shout("go"), lion)
  wave = Favor.on_cue(:wave, lion)
  expect_heard("when I shout lion, shout go and wave, {name}", who, [shout, wave])
  expect_heard("when I shout lion, wave and shout go, {name}", who, [wave, shout])
}

test "a place by itself is a post in a list, whichever side the cue is on" {
  set_time_limit(120s)
  comma = each(",", " and")
  for (cue_text, cue) in phrases.cues {
    (whistle, wave) = (Favor.on_cue(:whistle, cue), Favor.on_cue(:wave, cue))
    cases: List<(Text, Act?)> = [
      ("stands{comma} wave", Act.ask(:pape, [:post(:stands), wave])),
      ("whistle{comma} yard{comma} wave", Act.ask(:pape, [whistle, :post(:yard), wave])),
      ("whistle{comma} wave{comma} stands", none),
    ]
    for (favors, meant) in cases {
      expect_meaning("Pape, {favors} when {cue_text}", meant)
      expect_meaning("Pape, when {cue_text}, {favors}", meant)
      expect_meaning("when {cue_text}, Pape, {favors}", meant)
    }
  }
}

test "a place that may be the cue, or more of it, is no post" {
  expect_refused(each("Pape, gate, wave", "Pape, when Maam is at the gate, yard, wave"))
  expect_heard("Pape, wave when Maam, yard", :pape, [:on_cue(:wave, :maam_at(:yard))])
}
