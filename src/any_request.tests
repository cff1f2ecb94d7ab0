// Holds rules 7 and 8 against requests that nobody picked: any word to shout, and any list.
import ./arena { Place }
import ./cast { Cue, Deed, Helper }
import ./game { Act, Favor }
import ./helpers { expect_heard, expect_meaning }
import ./phrases { lion, wordings }

test "the place in a cue is no post, even with no \"when\"" {
  (deed_text, deed) =
    each(("wave", Deed.wave), ("whistle", Deed.whistle), ("shout go", :shout("go")))
  for place in [Place.gate, :yard, :tunnel] {
    cues: List<(Text, Cue)> = [
      ("maam in {place.name}", :maam_at(place)),
      ("on Maam {place.at}", :maam_at(place)),
      ("as Maam is {place.at}", :maam_at(place)),
      ("as she is {place.at}", :maam_at(place)),
      ("the moment you see Grandmother {place.at}", :maam_at(place)),
      ("as I shout lion from {place.title}", lion),
    ]
    for (cue_text, cue) in cues {
      expect_heard("Pape, {deed_text} {cue_text}", :pape, [:on_cue(deed, cue)])
      expect_heard("Pape, {deed_text} from the stands {cue_text}", :pape, [
        :post(:stands),
        :on_cue(deed, cue),
      ])
    }
  }
}

test "a post can follow a terse cue" {
  expect_heard("pape wave maam {each("from", "in")} stands", :pape, [
    :post(:stands),
    :on_cue(:wave, :maam_coming),
  ])
}

test "a request is the same however its helper is reached and named" {
  set_time_limit(120s)
  who = each(Helper.all)
  for name in [Text(who.title), Text(who.role), "{who.title} {who.role}"] {
    called = name.replace("your", "my")
    for (cue_text, cue) in phrases.cues {
      lines: List<Text> = [
        "ask {called} to wave when {cue_text}",
        "go ask {called} to wave when {cue_text}",
        "go to {called} and tell them to wave when {cue_text}",
        "go to {called}, and when {cue_text}, tell them to wave",
        "go to the gate, and when {cue_text}, tell {called} to wave",
        "when {cue_text}, go and ask {called} to wave",
      ]
      for line in lines { expect_heard(line, who, [:on_cue(:wave, cue)]) }
    }
  }
}

test "a walk ends where it's going, whatever place it starts from or passes" {
  way = each("from", "out of", "through", "across", "past", "via")
  for other in Place.all {
    for end in Place.all {
      routes = ["{way} {other.title} to {end.title}", "to {end.title} {way} {other.title}"]
      for route in routes {
        expect_meaning("go {route}", Act.go(end))
        expect_heard("tell Pape to run {route}", :pape, [:post(end)])
        if end is :gate | :yard | :tunnel and other != :drums {
          expect_heard("Pape, wave when Maam gets {route}", :pape, [:on_cue(:wave, :maam_at(end))])
        }
      }
    }
  }
}

test "a deed that begins with words the game doesn't know is the same on either side" {
  set_time_limit(120s)
  (who, deed_text, deed) = each(
    (Helper.fatou, "flirt with the steward", Deed.clear(:steward)),
    (Helper.awa, "accompany Maam", Deed.bring),
    (Helper.samba, "entertain the television crew", Deed.clear(:crew)),
    (Helper.mbaye, "hit the drum", Deed.clear(:crowd)),
    (Helper.yacine, "please start to sing", Deed.clear(:entourage)),
    (Helper.pape, "blow a whistle", Deed.whistle),
    (Helper.pape, "immediately wave", Deed.wave),
    (Helper.pape, "I'd like you to wave", Deed.wave),
    (Helper.pape, "remember to shout go", Deed.shout("go")),
  )
  for (cue_text, cue) in phrases.cues {
    promised = Favor.on_cue(deed, cue)
    for line in wordings(who, deed_text, cue_text) { expect_heard(line, who, [promised]) }
    for line in wordings(who, "{deed_text} and wave", cue_text) {
      expect_heard(line, who, [promised, :on_cue(:wave, cue)])
    }
  }
}

test "the one who's addressed is the one who's asked, whoever else is named" {
  who = each(Helper.awa, :pape, :samba)
  wave = Favor.on_cue(:wave, lion)
  for other in Helper.all.filter(other => other != who) {
    for line in wordings(who, "wave so {other.title} can see", "I shout lion") {
      expect_heard(line, who, [wave])
    }

    for name in [who.title, who.role.replace("your", "my")] {
      expect_heard("when I shout lion, {name}, wave and shout go when {other.title} waves", who, [
        wave,
        :on_cue(:shout("go"), :wave(other)),
      ])
    }
  }
}
