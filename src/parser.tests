// What kind of command a line is, and who's asked. The other rules have test files of their own.
import ./arena { Place }
import ./evening
import ./game { Favor }
import ./helpers { asks, expect_heard, expect_meaning, listening_for, read_line, reading }
import ./phrases { lion, wordings }

test "the spec's first example, and shorter ways to say it" {
  text = each(
    "ask the coffee seller to distract the steward when you shout lion",
    "When I shout 'Lion!', ask Fatou to offer the steward a coffee.",
    "go to Fatou and ask her to distract Diop if I say lion",
    "tell Fatou to distract the steward on lion",
    "fatou distract steward lion",
    "fatou distract lion",
  )
  expect read_line(text) == asks(:fatou, [:on_cue(:clear(:steward), lion)])
}

test "the spec's second example, and shorter ways to say it" {
  text = each(
    "tell a cousin to bring her through once the gate is clear",
    "tell cousin Awa to go and fetch Grandmother as soon as the gate's clear",
    "As soon as the gate is clear, Awa, go fetch Maam",
    "Awa, as soon as the gate is clear, go and fetch Maam",
    "awa bring gate clear",
    "awa bring clear",
  )
  expect read_line(text) == asks(:awa, [:on_cue(:bring, :clear(:steward))])
}

expect read_line(each("go to the gate", "gate", "wait at the gate")) == :act(:go(:gate))
expect read_line("shout lion") == :act(:shout("lion"))
expect read_line("wait") == :act(:wait)
expect read_line("look around") == :aside(:look)

expect read_line(each("talk to Uncle Samba", "uncle samba", "ask Awa about Samba"))
  == :about(:helper(:samba))

expect read_line("ask the steward to open the gate") == :about(:obstacle(:steward))

expect read_line("xyzzy") fails :unknown
expect read_line("ask someone to help") fails :no_helper
expect read_line("ask Awa to dance") fails :no_deed(:awa)
expect read_line("ask Fatou to distract the steward quickly") fails :no_cue
expect read_line("find Fatou") fails :no_need_to_walk(:fatou)
expect read_line("go north") fails :no_place

test "on the last turn a lone word is shouted, even if it names a place" {
  var game = Game.new(evening.first())
  while game.turn < drums.last_turn { _ = game.play(:wait) }
  expect read_line("gate", game) == :act(:shout("gate"))
  expect read_line("map", game) == :aside(:map)
}

test "no part of a request is silently dropped" {
  expect read_line("ask Pape to wave in the stands when lion")
    == asks(:pape, [:post(:stands), :on_cue(:wave, lion)])
  expect read_line("awa wave when lion then bring Maam when clear")
    == asks(:awa, [:on_cue(:wave, lion), :on_cue(:bring, :clear(:steward))])
  expect read_line("ask Pape to wave when he hears lion or the song") fails :two_cues
  expect read_line("tell Pape to wait for the song then wave") fails :no_cue
}

test "an agreed word can be rehearsed by itself" {
  expect read_line("lion") fails :unknown
  expect read_line("lion", listening_for(["lion"])) == :act(:shout("lion"))
  expect read_line("I shout lion") == :act(:shout("lion"))
}

expect read_line("talk to the rival's entourage") == :about(:obstacle(:entourage))

expect read_line("go to Pape and when I shout lion tell him to wave")
  == asks(:pape, [:on_cue(:wave, lion)])

expect read_line("go ask the praise singer to wave when I shout lion")
  == asks(:yacine, [:on_cue(:wave, lion)])

expect read_line("go from the street to the gate") == :act(:go(:gate))

expect read_line("when you hear go, {each("", "please", "go and")} ask Pape to wave")
  == asks(:pape, [:on_cue(:wave, :word("go"))])

test "a request is the same however its helper is reached and named" {
  set_time_limit(120s)
  who = each(Helper.all)
  for name in [Text(who.title), Text(who.role), "{who.title} {who.role}"] {
    called = name.replace("your", "my")
    for (cue_text, cue) in phrases.cues {
      lines: List<Text> = [
        "ask {called} to wave when {cue_text}",
        "go ask {called} to wave when {cue_text}",
        "go to {called} and tell them to wave when {cue_text}",
        "go to {called}, and when {cue_text}, tell them to wave",
        "go to the gate, and when {cue_text}, tell {called} to wave",
        "when {cue_text}, go and ask {called} to wave",
      ]
      for line in lines { expect_heard(line, who, [:on_cue(:wave, cue)]) }
    }
  }
}

test "the one who's addressed is the one who's asked, whoever else is named" {
  who = each(Helper.awa, :pape, :samba)
  wave = Favor.on_cue(:wave, lion)
  for other in Helper.all.filter(other => other != who) {
    for line in wordings(who, "wave so {other.title} can see", "I shout lion") {
      expect_heard(line, who, [wave])
    }

    for name in [who.title, who.role.replace("your", "my")] {
      expect_heard("when I shout lion, {name}, wave and shout go when {other.title} waves", who, [
        wave,
        :on_cue(:shout("go"), :wave(other)),
      ])
    }
  }
}

test "no part of a name that comes last is heard as part of a deed" {
  (name, who) = each(
    ("Uncle Samba", Helper.samba),
    ("water boy", Helper.pape),
    ("cousin Awa", Helper.awa),
    ("praise singer", Helper.yacine),
  )
  shout = Favor.on_cue(:shout("go"), lion)
  wave = Favor.on_cue(:wave, lion)
  expect_heard("when I shout lion, shout go and wave, {name}", who, [shout, wave])
  expect_heard("when I shout lion, wave and shout go, {name}", who, [wave, shout])
}

test "after my walk, the \"her\" that I ask is the helper, and no cue" {
  asking = "{each("go to Awa and", "find my cousin, then")} {each("ask", "tell")} her to"
  expect_heard("{asking} wave", :awa, [:now(:wave)])
  expect_heard("{asking} forget it", :awa, [:forget])
  expect_heard("{asking} wave when she sees her", :awa, [:on_cue(:wave, :maam_coming)])
  expect read_line("{asking} wave", listening_for(["her"])) == :act(:ask(:awa, [:now(:wave)]))
}

test "any deed that I ask of \"her\" is heard as if I'd said her name" {
  for (who, deed_text, _) in phrases.deeds.filter(row => row.0.they == "she") {
    expect reading("go to {who.title} and ask her to {deed_text}")
      == reading("ask {who.title} to {deed_text}")
  }
}

test "a walk ends where it's going, whatever place it starts from or passes" {
  way = each("from", "out of", "through", "across", "past", "via")
  for other in Place.all {
    for end in Place.all {
      routes = ["{way} {other.title} to {end.title}", "to {end.title} {way} {other.title}"]
      for route in routes {
        expect_meaning("go {route}", Act.go(end))
        expect_heard("tell Pape to run {route}", :pape, [:post(end)])
        if end is :gate | :yard | :tunnel and other != :drums {
          expect_heard("Pape, wave when Maam gets {route}", :pape, [:on_cue(:wave, :maam_at(end))])
        }
      }
    }
  }
}
