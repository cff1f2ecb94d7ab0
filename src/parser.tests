import ./evening
import ./helpers { asks, listening_for, read_line }
import ./phrases { lion }

test "the spec's first example, and shorter ways to say it" {
  text = each(
    "ask the coffee seller to distract the steward when you shout lion",
    "When I shout 'Lion!', ask Fatou to offer the steward a coffee.",
    "go to Fatou and ask her to distract Diop if I say lion",
    "tell Fatou to distract the steward on lion",
    "fatou distract steward lion",
    "fatou distract lion",
  )
  expect read_line(text) == asks(:fatou, [:on_cue(:clear(:steward), lion)])
}

test "the spec's second example, and shorter ways to say it" {
  text = each(
    "tell a cousin to bring her through once the gate is clear",
    "tell cousin Awa to go and fetch Grandmother as soon as the gate's clear",
    "As soon as the gate is clear, Awa, go fetch Maam",
    "Awa, as soon as the gate is clear, go and fetch Maam",
    "awa bring gate clear",
    "awa bring clear",
  )
  expect read_line(text) == asks(:awa, [:on_cue(:bring, :clear(:steward))])
}

test "a post and a promise in one breath" {
  text = each(
    "tell Pape to go to the stands and wave when he sees Maam",
    "tell Pape to run to the stands to wave when he sees Maam",
    "ask the water boy to wave from the stands when he sees Maam",
    "pape stands and wave maam",
  )
  expect read_line(text) == asks(:pape, [:post(:stands), :on_cue(:wave, :maam_coming)])
}

expect read_line("mbaye drum maam") == asks(:mbaye, [:on_cue(:clear(:crowd), :maam_coming)])
expect read_line("ask Mbaye to play Maam's rhythm") == asks(:mbaye, [:now(:clear(:crowd))])
expect read_line("awa bring maam") == asks(:awa, [:now(:bring)])
expect read_line("uncle distract song") == asks(:samba, [:on_cue(:clear(:crew), :song)])
expect read_line("ask Fatou to distract the crowd") == asks(:fatou, [:now(:clear(:crowd))])

expect read_line("ask Awa to shout go when I shout lion")
  == asks(:awa, [:on_cue(:shout("go"), lion)])

expect read_line("awa shout go lion") == asks(:awa, [:on_cue(:shout("go"), lion)])
expect read_line("awa repeat lion") == asks(:awa, [:on_cue(:shout("lion"), lion)])
expect read_line("tell Awa to wait here") == asks(:awa, [:stay])

expect read_line(each("go to the gate", "gate", "wait at the gate")) == :act(:go(:gate))
expect read_line("shout lion") == :act(:shout("lion"))
expect read_line("wait") == :act(:wait)
expect read_line("look around") == :aside(:look)

expect read_line(each("talk to Uncle Samba", "uncle samba", "ask Awa about Samba"))
  == :about(:helper(:samba))

expect read_line("ask the steward to open the gate") == :about(:obstacle(:steward))

expect read_line("xyzzy") fails :unknown
expect read_line("ask someone to help") fails :no_helper
expect read_line("ask Awa to dance") fails :no_deed(:awa)
expect read_line("tell Pape to go to the gate when I shout lion") fails :post_on_cue
expect read_line("ask Fatou to distract the steward quickly") fails :no_cue
expect read_line("find Fatou") fails :no_need_to_walk(:fatou)
expect read_line("go north") fails :no_place

test "on the last turn a lone word is shouted, even if it names a place" {
  var game = Game.new(evening.first())
  while game.turn < drums.last_turn { _ = game.play(:wait) }
  expect read_line("gate", game) == :act(:shout("gate"))
  expect read_line("map", game) == :aside(:map)
}

test "a deed's own words end where its cue begins" {
  expect read_line("fatou serve maam gate")
    == asks(:fatou, [:on_cue(:clear(:steward), :maam_at(:gate))])
  expect read_line("ask Fatou to clear the gate") == asks(:fatou, [:now(:clear(:steward))])
  expect read_line("samba interview entourage")
    == asks(:samba, [:on_cue(:clear(:crew), :clear(:entourage))])
}

test "a vague verb takes its meaning from its object" {
  text = each("keep the steward busy", "give the steward a coffee", "bring coffee to the steward")
  expect read_line("ask Fatou to {text} when I shout lion from the gate")
    == asks(:fatou, [:on_cue(:clear(:steward), lion)])
  expect read_line("tell Awa to {each("walk", "help", "get")} Maam in when lion")
    == asks(:awa, [:on_cue(:bring, lion)])
}

test "no part of a request is silently dropped" {
  expect read_line("ask Pape to wave in the stands when lion")
    == asks(:pape, [:post(:stands), :on_cue(:wave, lion)])
  expect read_line("awa wave when lion then bring Maam when clear")
    == asks(:awa, [:on_cue(:wave, lion), :on_cue(:bring, :clear(:steward))])
  expect read_line("ask Pape to wave when he hears lion or the song") fails :two_cues
  expect read_line("tell Pape to wait for the song then wave") fails :no_cue
}

test "an agreed word can be rehearsed by itself" {
  expect read_line("lion") fails :unknown
  expect read_line("lion", listening_for(["lion"])) == :act(:shout("lion"))
  expect read_line("I shout lion") == :act(:shout("lion"))
}

expect read_line("talk to the rival's entourage") == :about(:obstacle(:entourage))

expect read_line("pape wave as Maam is in the yard")
  == asks(:pape, [:on_cue(:wave, :maam_at(:yard))])

expect read_line("yacine wave maam in tunnel") == asks(:yacine, [:on_cue(:wave, :maam_at(:tunnel))])

expect read_line("go to Pape and when I shout lion tell him to wave")
  == asks(:pape, [:on_cue(:wave, lion)])

expect read_line("go ask the praise singer to wave when I shout lion")
  == asks(:yacine, [:on_cue(:wave, lion)])

expect read_line("go from the street to the gate") == :act(:go(:gate))
expect read_line("tell Pape to go from the tunnel to the stands") == asks(:pape, [:post(:stands)])

expect read_line("when you hear go, {each("", "please", "go and")} ask Pape to wave")
  == asks(:pape, [:on_cue(:wave, :word("go"))])
