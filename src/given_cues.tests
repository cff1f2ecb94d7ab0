// A helper does only what I told them, and waits only for the cue that I gave them.
import ./cast { Cue, Deed, Helper, Obstacle }
import ./game { Favor }
import ./helpers {
  asks, expect_heard, expect_refused, free_refusal, listening_for, read_line, reading,
}
import ./phrases { lion, one_cue, wordings }
import ./session { Session }

const one_person = "There's time to talk to only one person in a turn."

// These are all that `who` could be told, with no cue.
fn orders_for(who: Helper) -> List<Text> {
  anyones: List<Text> = [
    "wave",
    "shout go",
    "repeat lion",
    "forget it",
    "stay",
    "stands",
    "in the yard",
    "go to the gate",
    "hurry to the tunnel",
  ]
  anyones + phrases.deeds.filter(row => row.0 == who).map(row => row.1)
}

test "no order to a second helper is heard after one that needs no cue" {
  set_time_limit(120s)
  first = each(
    "Samba, wave when lion",
    "samba wave song",
    "Samba, when Maam comes, wave",
    "when Maam comes, Samba, wave",
    "when Maam comes, Samba wave",
    "when Maam comes, ask Samba to wave",
    "go to Samba and ask him to wave when Maam comes",
    "Samba, wave now",
    "Samba, stay where you are",
    "samba forget it",
  )
  for other in Helper.all.filter(other => other != :samba) {
    (name, role) = (other.title, other.role.replace("your", "my"))
    for order in orders_for(other) {
      for second in ["{name} {order}", "{name}, {order}", "please tell {role} to {order}"] {
        expect_refused("{first}, {second}", one_person)
      }
    }
  }
}

test "a second helper's order with a cue is refused, after any deed and any mark" {
  set_time_limit(120s)
  mark = each(",", ";", ".", "!", "?", " &")
  for (who, deed_text, _) in phrases.deeds {
    name = (if who == :awa { Helper.pape } else { Helper.awa }).title
    for order in ["wave tiger", "wave when I shout lion", "when Maam comes, wave", "lion wave"] {
      expect_refused("{who.title}, {deed_text}{mark} {name} {order}", one_person)
    }
  }
}

test "a second helper's order is refused anywhere in a list, whichever side the cue is on" {
  set_time_limit(120s)
  for order in orders_for(:awa) + ["waves", "sings"] {
    for list in ["whistle, Awa {order}", "whistle, Awa {order}, wave", "Awa {order}, whistle"] {
      for line in wordings(:pape, list, "I shout lion") { expect_refused(line, one_person) }
    }
  }
}

test "what another helper does is the cue of a deed that has no other" {
  (cue_text, cue) = each(
    ("Pape waves", Cue.wave(:pape)),
    ("pape wave", Cue.wave(:pape)),
    ("the water boy whistles", Cue.whistle),
    ("Pape shouts go", Cue.word("go")),
  )
  for (who, deed_text, deed) in [
    (Helper.mbaye, "drum", Deed.clear(:crowd)),
    (Helper.mbaye, "drum the crowd apart", Deed.clear(:crowd)),
    (Helper.awa, "bring Maam in", Deed.bring),
    (Helper.fatou, "distract the steward", Deed.clear(:steward)),
  ] {
    expect_heard("{who.title}, {deed_text}, {cue_text}", who, [:on_cue(deed, cue)])
  }
}

test "so it is whatever words describe that deed, and on either side of it" {
  for (who, deed_text, deed) in phrases.deeds.filter(row => row.0 != :pape) {
    // A deed such as "walk Maam in" needs a "when", with the comma or without.
    promised: List<Favor> = [:on_cue(deed, :wave(:pape))]
    is_heard = reading("{who.title}, {deed_text} Pape waves") == :understood(asks(who, promised))
    line = "{who.title}, {deed_text}, Pape waves"
    if is_heard { expect_heard(line, who, promised) } else { expect_refused(line) }
  }

  expect_heard("Pape, wave to Awa, Mbaye drums", :pape, [:on_cue(:wave, :drum)])
  expect_heard("Awa, Mbaye drums, help Maam in", :awa, [:on_cue(:bring, :drum)])
}

test "but it's no cue if it could only be an order" {
  order = each(
    "Awa go to the gate",
    "Awa, wave",
    "Awa should wave",
    "tell Awa to wave",
    "Awa wave now",
    "Awa wave and shout go",
    "Awa waves from the stands",
  )
  expect_refused("Pape, whistle, {order}", one_person)
}

test "a name after a comma can still be part of a cue, or of another name" {
  (deeds, cue_text, cue) = each(
    ("whistle", "Fatou, the coffee seller, waves", Cue.wave(:fatou)),
    ("whistle", "Awa, Fatou or Samba shouts lion", lion),
    ("whistle", "I shout, Awa", Cue.word("awa")),
    ("whistle", "you see Maam, Awa beside her", Cue.maam_coming),
    ("whistle to my cousin, Awa,", "I shout lion", lion),
  )
  for line in ["Pape, {deeds} when {cue_text}", "Pape, when {cue_text}, {deeds}"] {
    expect_heard(line, :pape, [:on_cue(:whistle, cue)])
  }
}

table Signal | verb: Str | noun: Str | sense: Str | deed: Deed         | cue: Cue {
  wave       | "wave"    | "wave"    | "see"      | :wave              | :any_wave
  whistle    | "whistle" | "whistle" | "hear"     | :whistle           | :whistle
  song       | "sing"    | "song"    | "hear"     | :clear(:entourage) | :song
  drum       | "drum"    | "drum"    | "hear"     | :clear(:crowd)     | :drum
}

// Each way of asking Samba to shout on a signal, whose giver is called by these three forms.
fn lines_awaiting(signal: Signal, subject: Str, object: Str, owner: Str) -> List<Text> {
  cues: List<Text> = [
    "{subject} {signal.verb}s",
    "{subject} starts to {signal.verb}",
    "{owner} {signal.noun} starts",
    "you {signal.sense} {object} {signal.verb}",
    "you {signal.sense} {owner} {signal.noun}",
    "you {signal.sense} a {signal.noun} from {object}",
    "Pape {signal.sense}s {object} {signal.verb}",
  ]
  terse: List<Text> = [
    "samba shout go {object} {signal.verb}",
    "Samba, shout go on {owner} {signal.noun}",
    "Samba, on {owner} {signal.noun}, shout go",
    "Samba, after {owner} {signal.noun}, shout go",
    "on {owner} {signal.noun}, ask Samba to shout go",
    "Samba, as {subject} {signal.verb}s, shout go",
  ]
  terse + cues.flat_map(cue_text => wordings(:samba, "shout go", cue_text))
}

test "a helper's signal is refused just as asking them for it is, and otherwise agreed" {
  set_time_limit(120s)
  (signal, start) = (each(Signal.all), Session.new())
  for giver in Helper.all {
    name = giver.title
    answer = free_refusal(start, "{name}, {signal.verb}")
    expect (answer is none) == giver.can(signal.deed)
    cue = if signal == :wave { Cue.wave(giver) } else { signal.cue }
    for line in lines_awaiting(signal, name, name, "{name}'s") {
      // At the end of a cue that comes first, his own name only calls him.
      if giver == :samba and line.contains("from Uncle Samba,") { continue }
      expect (line, free_refusal(start, line)) == (line, answer)
      if answer is none { expect_heard(line, :samba, [:on_cue(:shout("go"), cue)]) }
    }
  }
}

test "my own signal gets the answer that \"when I wave\" gets" {
  for line in lines_awaiting(each(Signal.all), "I", "me", each("my", "my first")) {
    expect (line, reading(line)) == (line, reading("Pape, whistle when I wave"))
  }

  expect_refused("Pape, whistle when you see me wave", "Your arms", listening_for(["wave"]))
}

test "\"I wave\" after a deed is no second cue, though \"me wave\" is" {
  expect_heard("yacine when lion sing I wave", :yacine, [:on_cue(:clear(:entourage), lion)])
  expect_refused("yacine when lion sing me wave", one_cue)
}

test "a deed that can't be done is told of before a wave that can't come, but not before a song" {
  start = Session.new()
  expect free_refusal(start, "Awa, whistle when Mbaye waves")
    == "Awa can't whistle. That's a job for Pape."
  expect free_refusal(start, "Awa, whistle when Fatou sings")
    == "Fatou can't sing the entourage aside. That's a job for Yacine."
}

test "a signal of Maam's or an obstacle's is no cue" {
  set_time_limit(120s)
  signal = each(Signal.all)
  for name in Obstacle.all.map(obstacle => Text(obstacle.title)) + ["Maam", "my grandmother"] {
    for line in lines_awaiting(signal, name, name, "{name}'s") {
      expect_refused(line, "When, exactly?")
    }
  }
}

test "a signal is agreed if the game doesn't know its giver" {
  (signal, name) = (each(Signal.all), each("someone", "the referee", "my friend"))
  for line in wordings(:samba, "shout go", "{name} {signal.verb}s") {
    expect_heard(line, :samba, [:on_cue(:shout("go"), signal.cue)])
  }
}

test "whoever else is named beside a signal isn't its giver" {
  (cue_text, cue) = each(
    ("Pape waves to me", Cue.wave(:pape)),
    ("Pape gives me a wave", Cue.wave(:pape)),
    ("my cousin waves", Cue.wave(:awa)),
    ("I see Awa wave", Cue.wave(:awa)),
    ("I ask Pape to whistle", Cue.whistle),
    ("Maam hears the whistle", Cue.whistle),
    ("someone in the crowd whistles", Cue.whistle),
    ("Yacine sings to the entourage", Cue.song),
    ("you hear Maam's rhythm", Cue.drum),
  )
  expect_heard("Samba, shout go when {cue_text}", :samba, [:on_cue(:shout("go"), cue)])
  expect_heard("Samba, when {cue_text}, shout go", :samba, [:on_cue(:shout("go"), cue)])
  expect_heard("Samba, wave to Awa {each("on the song", "as the song starts")}", :samba, [
    :on_cue(:wave, :song),
  ])
}

test "a signal that can't come isn't passed over because the request has another cue" {
  own = each("on my whistle", "on Fatou's song", "on the crowd's drum", "fatou whistle")
  for line in wordings(:pape, each("wave {own}", "whistle and wave {own}"), "I shout lion") {
    expect_refused(line)
  }

  for line in wordings(:yacine, "sing {each("my", "Maam's")} song", "I shout lion") {
    expect_heard(line, :yacine, [:on_cue(:clear(:entourage), lion)])
  }
}

test "a deed that names a word as its cue can be given no other cue" {
  set_time_limit(120s)
  game = listening_for([each("lion", "tiger")])
  deed = each(
    "repeat tiger",
    "echo the word tiger",
    "pass tiger on",
    "pass on tiger",
    "relay tiger loudly",
    "wave on tiger",
    "wave on word tiger",
    "wave to Mbaye on tiger",
    "shout tiger on tiger",
    "bring Maam on the word tiger",
    "help Maam in on tiger too",
  )
  for (cue_text, _) in phrases.cues {
    for line in wordings(:awa, deed, cue_text) { expect_refused(line, one_cue, game) }
  }
}

test "Maam is a second cue too, after \"on\"" {
  for line in wordings(:pape, "whistle on Maam", "I shout lion") { expect_refused(line, one_cue) }
}

test "a deed that names the same word as its \"when\", or no word, has one cue" {
  game = listening_for([each("lion", "tiger")])
  shout = Deed.shout("lion")
  (deed_text, deed) = each(
    ("repeat lion", shout),
    ("repeat it", shout),
    ("repeat this", shout),
    ("repeat the word", shout),
    ("repeat what you hear", shout),
    ("repeat loudly", shout),
    ("pass it on quickly", shout),
    ("pass the word on", shout),
    ("wave on lion", Deed.wave),
    ("wave Maam on through", Deed.wave),
  )
  meant = asks(:awa, [:on_cue(deed, lion)])
  for line in wordings(:awa, deed_text, "I shout lion") {
    expect (line, read_line(line, game)) == (line, meant)
  }
}

test "in a list, a deed keeps its own word and the others get the \"when\", on either side" {
  game = listening_for([each("lion", "tiger")])
  (deed_text, deed) = each(("repeat tiger", Deed.shout("tiger")), ("wave on tiger", Deed.wave))
  meant = asks(:pape, [:on_cue(:whistle, :song), :on_cue(deed, :word("tiger"))])
  for line in wordings(:pape, "whistle and {deed_text}", "Yacine sings") {
    expect (line, read_line(line, game)) == (line, meant)
  }

  for line in wordings(:pape, "go to the stands and {deed_text}", "Yacine sings") {
    expect_refused(line, one_cue, game)
  }
}

test "\"now\" means the same before a verb as after it, wherever its deed is" {
  set_time_limit(120s)
  joint = each(" and", ",", ", then")
  lists: List<Text> = [
    "wave now",
    "wave now{joint} whistle",
    "whistle{joint} wave now",
    "whistle{joint} wave now{joint} shout go",
  ]
  for list in lists {
    terse: List<Text> = ["Pape, {list}", "pape maam {list}", "Pape, on the song, {list}"]
    for line in terse + wordings(:pape, list, "I shout lion") + ["pape when lion {list}"] {
      moved = line.replace("wave now", "now wave")
      expect (moved, reading(moved)) == (moved, reading(line))
    }
  }
}

test "any deed after \"now\" is done at once, and shares no cue from either side" {
  set_time_limit(120s)
  wave = Favor.on_cue(:wave, :song)
  for (who, deed_text, deed) in phrases.deeds {
    for line in wordings(who, "now {deed_text} and wave", "Yacine sings") {
      expect_heard(line, who, [:now(deed), wave])
    }

    expect_heard("{who.title}, when Yacine sings, wave and now {deed_text}", who, [
      wave,
      :now(deed),
    ])
  }
}

test "a \"now\" before a post hurries only the post" {
  for line in wordings(:pape, "now go to the stands to wave, then whistle", "Yacine sings") {
    expect_heard(line, :pape, [:post(:stands), :on_cue(:wave, :song), :on_cue(:whistle, :song)])
  }
}

test "a \"now\" that isn't just before a verb hurries nothing" {
  line = each(
    "Pape, now I want you to whistle and wave when Maam comes",
    "Pape, now when Maam comes, whistle and wave",
    "Pape, when Maam comes now, whistle and wave",
  )
  expect_heard(line, :pape, [:on_cue(:whistle, :maam_coming), :on_cue(:wave, :maam_coming)])
}
