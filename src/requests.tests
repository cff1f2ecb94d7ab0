// Builds requests from phrases whose meanings are known, and checks that each is heard as it was
// meant. The cues are full of words that could also be deeds.
import ./cast { Cue, Deed, Helper }
import ./game { Act, Favor }
import ./helpers { asks, expect_heard, expect_meaning, expect_refused, read_line, reading }
import ./phrases { lion }

test "any deed is promised on any cue, whichever comes first" {
  set_time_limit(120s)
  for (cue_text, cue) in phrases.cues {
    for (who, deed_text, deed) in phrases.deeds {
      promised: List<Favor> = [:on_cue(deed, cue)]
      expect_heard("{who.title}, {deed_text} when {cue_text}", who, promised)
      expect_heard("{who.title}, when {cue_text}, {deed_text}", who, promised)
    }
  }
}

test "a cue can come first in any kind of sentence" {
  set_time_limit(120s)
  who = each(Helper.pape, :samba)
  name = who.title
  for (cue_text, cue) in phrases.cues {
    lines: List<Text> = [
      "{name}, once {cue_text}, please wave",
      "{name}, whenever {cue_text}, wave at once",
      "{name}, if {cue_text}, then wave",
      "{name}, when {cue_text}, I want you to wave",
      "{name}, when {cue_text}, wave if you can",
      "tell {name} that when {cue_text} he should wave",
      "ask {name}, when {cue_text}, to wave",
      "go to {name} and tell him that when {cue_text} he must wave",
      "when {cue_text}, please ask {name} to wave",
      "when {cue_text}, {name}, wave at Mbaye",
      "when {cue_text}, wave, {name}",
      "after {cue_text}, have {name} wave",
    ]
    for line in lines { expect_heard(line, who, [:on_cue(:wave, cue)]) }
  }
}

test "a cue by itself asks for nothing" {
  who = each(Helper.all)
  for (cue_text, _) in phrases.cues { expect_refused("{who.title}, when {cue_text}") }
}

test "a deed isn't mistaken for a cue when the real cue makes no sense" {
  cue_text = each("it rains", "Saliou kneels", "Yacine is ready", "I shout big lion")
  expect_refused("Pape, when {cue_text}, {each("wave", "wave, then whistle", "shout go")}")
}

test "words that could be the cue's or the deed's are refused" {
  expect_refused(
    each(
      "Pape, when you see Awa wave",
      "Pape, when you see Awa wave then whistle",
      "Pape, when you see Maam go to the gate to wave",
      "Awa, when you see Maam take her in then wave",
      "Pape, when you hear the drum call wave",
      "samba when gate clear",
    )
  )
}

test "two deeds share a cue, whichever comes first" {
  set_time_limit(120s)
  (cue_text, cue) = each(phrases.cues[0], ("the gate is clear", Cue.clear(:steward)))
  for (who, first_text, first) in phrases.deeds {
    for (other, second_text, second) in phrases.deeds {
      if other != who and second != :wave { continue }
      both = "{first_text} and {second_text}"
      promised: List<Favor> = [:on_cue(first, cue), :on_cue(second, cue)]
      expect_heard("{who.title}, {both} when {cue_text}", who, promised)
      expect_heard("{who.title}, when {cue_text}, {both}", who, promised)
      expect_heard("when {cue_text}, ask {who.title} to {both}", who, promised)
    }
  }
}

test "any cue that comes first is for three deeds, and for none before it" {
  for (cue_text, cue) in phrases.cues {
    expect_heard("Pape, when {cue_text}, whistle, then wave and shout go", :pape, [
      :on_cue(:whistle, cue),
      :on_cue(:wave, cue),
      :on_cue(:shout("go"), cue),
    ])
    expect_heard("Pape, whistle, and when {cue_text}, wave", :pape, [
      :now(:whistle),
      :on_cue(:wave, cue),
    ])
  }
}

test "posts and other favors are heard alike, whichever side the cue is on" {
  wave = Favor.on_cue(:wave, lion)
  cases: List<(Text, Act?)> = [
    ("go to the stands and wave", Act.ask(:pape, [:post(:stands), wave])),
    ("stay here and wave", Act.ask(:pape, [:stay, wave])),
    ("forget it and wave", Act.ask(:pape, [:forget, wave])),
    ("whistle now and wave", Act.ask(:pape, [:now(:whistle), wave])),
    ("repeat it and wave twice", Act.ask(:pape, [:on_cue(:shout("lion"), lion), wave])),
    ("wave wildly and pass it on", Act.ask(:pape, [wave, :on_cue(:shout("lion"), lion)])),
    ("wave and go to the stands", none),
    ("wave and forget it", none),
    ("wave and dance", none),
  ]
  for (favors, meant) in cases {
    expect_meaning("Pape, {favors} when I shout lion", meant)
    expect_meaning("Pape, when I shout lion, {favors}", meant)
    expect_meaning("when I shout lion, tell Pape to {favors}", meant)
  }
}

test "two cues for one deed are refused, however they're joined" {
  set_time_limit(120s)
  known = each("the gate is open", "I shout tiger")
  joiner = each("and", "and then", "or", "and when", "and also")
  for (other, _) in phrases.cues {
    for both in ["{known} {joiner} {other}", "{other} {joiner} {known}"] {
      expect_refused("ask Pape to wave when {both}")
      expect_refused("Fatou, distract the steward when {both} and wave when Maam comes")
      expect_refused("Yacine, when {both}, sing")
      expect_refused("when {both}, ask Mbaye to drum")
    }
  }
}

test "the verb of a second cue is no deed" {
  set_time_limit(120s)
  first = each("I shout tiger from the gate", "Maam is in the tunnel")
  joiner = each("or", "but", "while", "after", "or if")
  for (second, _) in phrases.cues {
    // This one has no verb, and after a whole cue, a lone word is passed over.
    if second == "lion" { continue }
    expect_refused("Yacine, when {first} {joiner} {second}")
    expect_refused("Yacine, when {first} {joiner} {second}, wave")
    expect_refused("Yacine, wave when {first} {joiner} {second}")
  }
}

expect reading("Pape, when you see Maam walk in while I shout lion, wave") is :refused(_)

test "half of a second cue is no deed either" {
  expect_refused(
    each(
      "Pape, wave when Maam is at the gate and the yard",
      "Pape, wave when Maam is in the yard and the stands",
      "Pape, wave when you hear the song and the whistle",
      "Pape, wave when you hear the song and whistle",
      "Pape, wave when you hear the song and Pape's whistle",
      "Pape, whistle when Awa waves and shouts go",
      "Pape, whistle when you see Awa wave and shout go",
      "Pape, wave when the gate is clear after Maam comes",
      "Yacine, sing when the gate is open and clear",
      "Yacine, sing when Maam comes and the crowd starts to part",
      "Fatou, wave when Maam comes and the steward has his coffee and shout go when lion",
      "Pape, wave when the gate is clear while Maam is in the yard",
      "yacine sing gate and yard clear",
    )
  )
}

test "any deed can follow a cue and an \"and\"" {
  set_time_limit(120s)
  cue_text = each("I shout lion", "lion")
  link = each("and", "then", "and please", "and you should", "and I want you to")
  for (who, deed_text, deed) in phrases.deeds {
    expect_heard("{who.title}, wave when {cue_text} {link} {deed_text} when Maam comes", who, [
      :on_cue(:wave, lion),
      :on_cue(deed, :maam_coming),
    ])
  }
}

test "a deed or a post with no cue can follow a promise" {
  wave = Favor.on_cue(:wave, :song)
  cases: List<(Text, Favor)> = [
    ("and shout go", :now(:shout("go"))),
    ("then whistle", :now(:whistle)),
    ("and stands", :post(:stands)),
    ("and go to the yard", :post(:yard)),
    ("and stay", :stay),
  ]
  for (text, favor) in cases {
    expect_heard("Pape, wave when you hear the song {text}", :pape, [wave, favor])
  }
}

test "\"or\" needn't mean a second cue" {
  cue_text = each("Awa or Pape shouts lion", "I shout lion from the gate or the yard")
  expect_heard("Yacine, wave when {cue_text}", :yacine, [:on_cue(:wave, lion)])
  expect_heard("Yacine when {cue_text}{each(",", "", " please")} wave", :yacine, [
    :on_cue(:wave, lion),
  ])
}

expect read_line("pape wave clear and stands")
  == asks(:pape, [:on_cue(:wave, :clear(:steward)), :post(:stands)])

test "a cue needs no \"when\" to come first, if it needs none to come last" {
  (cue_text, cue) = each(
    ("on lion", lion),
    ("on the whistle", Cue.whistle),
    ("on Pape's wave", Cue.wave(:pape)),
    ("as Maam comes", Cue.maam_coming),
    ("while the gate is clear", Cue.clear(:steward)),
    ("the moment the gate is clear", Cue.clear(:steward)),
    ("gate clear", Cue.clear(:steward)),
    ("maam", Cue.maam_coming),
  )
  promised: List<Favor> = [:on_cue(:clear(:entourage), cue), :on_cue(:wave, cue)]
  expect_heard("Yacine, sing and wave {cue_text}", :yacine, promised)
  expect_heard("Yacine, {cue_text}, sing and wave", :yacine, promised)
}

test "words before a deed that may or may not be its cue are refused" {
  expect_refused(
    each(
      "Yacine, the gate is clear, sing",
      "Yacine, the gate is clear",
      "yacine lion sing",
      "pape gate wave",
      "Awa, on my signal, bring Maam",
    )
  )
}

test "words before a deed that are no cue are passed over" {
  expect_heard("Awa, {each("hurry,", "kindly", "try to", "Maam needs you,")} bring her in", :awa, [
    :now(:bring),
  ])
  expect_heard("Awa, outside, stay", :awa, [:stay])
  expect_heard("If you can, ask Awa to wave when I shout lion", :awa, [:on_cue(:wave, lion)])
}

expect read_line("On the song, ask Awa to wave") == asks(:awa, [:on_cue(:wave, :song)])

test "a cue of one word ends where a deed with its own object begins" {
  distract = Deed.clear(:steward)
  expect_heard("fatou when yard clear the gate", :fatou, [:on_cue(distract, :maam_at(:yard))])
  expect_heard("fatou when crowd serve coffee", :fatou, [:on_cue(distract, :clear(:crowd))])
}

test "a list of deeds with commas shares a cue, whichever comes first" {
  set_time_limit(120s)
  list = each(
    "whistle, wave and shout go",
    "whistle, wave, and shout go",
    "whistle, wave, shout go",
    "whistle; please wave, then shout go",
  )
  for (cue_text, cue) in phrases.cues {
    promised: List<Favor> = [
      :on_cue(:whistle, cue),
      :on_cue(:wave, cue),
      :on_cue(:shout("go"), cue),
    ]
    expect_heard("ask Pape to {list} when {cue_text}", :pape, promised)
    expect_heard("Pape, {list}, when {cue_text}", :pape, promised)
    expect_heard("Pape, when {cue_text}, {list}", :pape, promised)
    expect_heard("when {cue_text}, ask Pape to {list}", :pape, promised)
  }
}

test "any two deeds can have a comma between them" {
  set_time_limit(120s)
  for (who, first_text, first) in phrases.deeds {
    for (other, second_text, second) in phrases.deeds {
      if other != who and second != :wave { continue }
      both = "{first_text}, {second_text}"
      promised: List<Favor> = [:on_cue(first, lion), :on_cue(second, lion)]
      expect_heard("{who.title}, {both} when I shout lion", who, promised)
      expect_heard("{who.title}, when I shout lion, {both}", who, promised)
      expect_heard("{who.title} when I shout lion {both}", who, promised)
      expect_heard("when I shout lion, {both}, {who.title}", who, promised)
    }
  }
}

test "a list can have a terse cue, or a cue for each deed" {
  line = each("Pape, maam, whistle, wave", "pape maam whistle, wave", "Pape, whistle, wave, maam")
  expect_heard(line, :pape, [:on_cue(:whistle, :maam_coming), :on_cue(:wave, :maam_coming)])
  expect_heard("Pape, whistle when Maam comes, wave when lion", :pape, [
    :on_cue(:whistle, :maam_coming),
    :on_cue(:wave, lion),
  ])
}

test "a comma that isn't between two deeds changes nothing" {
  expect_heard("Mbaye, drum, wave", :mbaye, [:on_cue(:clear(:crowd), :any_wave)])
  expect_heard("Pape, wave when I shout, 'Go!'", :pape, [:on_cue(:wave, :word("go"))])
  expect_heard("Pape, as you hear Yacine sing, wave", :pape, [:on_cue(:wave, :song)])
  expect_heard("Fatou, distract the steward, keep him talking, when I shout lion", :fatou, [
    :on_cue(:clear(:steward), lion),
  ])
  expect_refused("Yacine, I shout lion, sing")
}

expect reading("Pape, whistle, when Maam comes, wave") is :refused(_)

test "no part of a name that comes last is heard as part of a deed" {
  (name, who) = each(
    ("Uncle Samba", Helper.samba),
    ("water boy", Helper.pape),
    ("cousin Awa", Helper.awa),
    ("praise singer", Helper.yacine),
  )
  shout = Favor.on_cue(:shout("go"), lion)
  wave = Favor.on_cue(:wave, lion)
  expect_heard("when I shout lion, shout go and wave, {name}", who, [shout, wave])
  expect_heard("when I shout lion, wave and shout go, {name}", who, [wave, shout])
}

test "a comma after a cue that comes first leaves no doubt whose the next verb is" {
  set_time_limit(120s)
  for (cue_text, cue) in phrases.cues {
    for (who, deed_text, deed) in phrases.deeds {
      promised: List<Favor> = [:on_cue(deed, cue), :on_cue(:shout("go"), cue)]
      expect_heard("{who.title}, when {cue_text}, {deed_text}, then shout go", who, promised)
    }
  }

  wave = Favor.on_cue(:wave, :maam_coming)
  expect_heard("Pape, when you see Awa, wave", :pape, [wave])
  expect_heard("Pape, when you see Maam, go to the gate to wave", :pape, [:post(:gate), wave])
}

test "a place by itself is a post in a list, whichever side the cue is on" {
  set_time_limit(120s)
  comma = each(",", " and")
  for (cue_text, cue) in phrases.cues {
    (whistle, wave) = (Favor.on_cue(:whistle, cue), Favor.on_cue(:wave, cue))
    cases: List<(Text, Act?)> = [
      ("stands{comma} wave", Act.ask(:pape, [:post(:stands), wave])),
      ("whistle{comma} yard{comma} wave", Act.ask(:pape, [whistle, :post(:yard), wave])),
      ("whistle{comma} wave{comma} stands", none),
    ]
    for (favors, meant) in cases {
      expect_meaning("Pape, {favors} when {cue_text}", meant)
      expect_meaning("Pape, when {cue_text}, {favors}", meant)
      expect_meaning("when {cue_text}, Pape, {favors}", meant)
    }
  }
}

test "a place that may be the cue, or more of it, is no post" {
  expect_refused(each("Pape, gate, wave", "Pape, when Maam is at the gate, yard, wave"))
  expect_heard("Pape, wave when Maam, yard", :pape, [:on_cue(:wave, :maam_at(:yard))])
}
