// What I tell a second helper is never done or promised by the first.
import ./cast { Cue }
import ./helpers { asks, expect_free_refusal, expect_heard, expect_refused, read_line, reading }
import ./phrases { lion, wordings }
import ./session { Session }

expect read_line("ask Awa to wave and Pape to whistle") fails :two_helpers

const one_person = "There's time to talk to only one person in a turn."

// These are all that `who` could be told, with no cue.
fn orders_for(who: Helper) -> List<Text> {
  anyones: List<Text> = [
    "wave",
    "shout go",
    "repeat lion",
    "forget it",
    "stay",
    "stands",
    "in the yard",
    "go to the gate",
    "hurry to the tunnel",
  ]
  anyones + phrases.deeds.filter(row => row.0 == who).map(row => row.1)
}

test "no order to a second helper is heard after one that needs no cue" {
  set_time_limit(120s)
  first = each(
    "Samba, wave when lion",
    "samba wave song",
    "Samba, when Maam comes, wave",
    "when Maam comes, Samba, wave",
    "when Maam comes, Samba wave",
    "when Maam comes, ask Samba to wave",
    "go to Samba and ask him to wave when Maam comes",
    "Samba, wave now",
    "Samba, stay where you are",
    "samba forget it",
  )
  for other in Helper.all.filter(other => other != :samba) {
    (name, role) = (other.title, other.role.replace("your", "my"))
    for order in orders_for(other) {
      for second in ["{name} {order}", "{name}, {order}", "please tell {role} to {order}"] {
        expect_refused("{first}, {second}", one_person)
      }
    }
  }
}

test "a second helper's order with a cue is refused, after any deed and any mark" {
  set_time_limit(120s)
  mark = each(",", ";", ".", "!", "?", " &")
  for (who, deed_text, _) in phrases.deeds {
    name = (if who == :awa { Helper.pape } else { Helper.awa }).title
    for order in ["wave tiger", "wave when I shout lion", "when Maam comes, wave", "lion wave"] {
      expect_refused("{who.title}, {deed_text}{mark} {name} {order}", one_person)
    }
  }
}

test "a second helper's order is refused anywhere in a list, whichever side the cue is on" {
  set_time_limit(120s)
  for order in orders_for(:awa) + ["waves", "sings"] {
    for list in ["whistle, Awa {order}", "whistle, Awa {order}, wave", "Awa {order}, whistle"] {
      for line in wordings(:pape, list, "I shout lion") { expect_refused(line, one_person) }
    }
  }
}

test "what another helper does is the cue of a deed that has no other" {
  (cue_text, cue) = each(
    ("Pape waves", Cue.wave(:pape)),
    ("pape wave", Cue.wave(:pape)),
    ("the water boy whistles", Cue.whistle),
    ("Pape shouts go", Cue.word("go")),
  )
  for (who, deed_text, deed) in [
    (Helper.mbaye, "drum", Deed.clear(:crowd)),
    (Helper.mbaye, "drum the crowd apart", Deed.clear(:crowd)),
    (Helper.awa, "bring Maam in", Deed.bring),
    (Helper.fatou, "distract the steward", Deed.clear(:steward)),
  ] {
    expect_heard("{who.title}, {deed_text}, {cue_text}", who, [:on_cue(deed, cue)])
  }
}

test "so it is whatever words describe that deed, and on either side of it" {
  for (who, deed_text, deed) in phrases.deeds.filter(row => row.0 != :pape) {
    // A deed such as "walk Maam in" needs a "when", with the comma or without.
    promised: List<Favor> = [:on_cue(deed, :wave(:pape))]
    is_heard = reading("{who.title}, {deed_text} Pape waves") == :understood(asks(who, promised))
    line = "{who.title}, {deed_text}, Pape waves"
    if is_heard { expect_heard(line, who, promised) } else { expect_refused(line) }
  }

  expect_heard("Pape, wave to Awa, Mbaye drums", :pape, [:on_cue(:wave, :drum)])
  expect_heard("Awa, Mbaye drums, help Maam in", :awa, [:on_cue(:bring, :drum)])
}

test "but it's no cue if it could only be an order" {
  order = each(
    "Awa go to the gate",
    "Awa, wave",
    "Awa should wave",
    "tell Awa to wave",
    "Awa wave now",
    "Awa wave and shout go",
    "Awa waves from the stands",
  )
  expect_refused("Pape, whistle, {order}", one_person)
}

test "a name after a comma can still be part of a cue, or of another name" {
  (deeds, cue_text, cue) = each(
    ("whistle", "Fatou, the coffee seller, waves", Cue.wave(:fatou)),
    ("whistle", "Awa, Fatou or Samba shouts lion", lion),
    ("whistle", "I shout, Awa", Cue.word("awa")),
    ("whistle", "you see Maam, Awa beside her", Cue.maam_coming),
    ("whistle to my cousin, Awa,", "I shout lion", lion),
  )
  for line in ["Pape, {deeds} when {cue_text}", "Pape, when {cue_text}, {deeds}"] {
    expect_heard(line, :pape, [:on_cue(:whistle, cue)])
  }
}

test "a second helper's order after a comma costs nothing, unless it's the deed's only cue" {
  var sitting = Session.new()
  lines = [
    "fatou distract lion, awa bring lion",
    "awa stay, pape stands",
    "Pape, go to the stands; Awa go to the gate",
    "Fatou, distract the steward, Awa bring Maam, when I shout lion",
  ]
  for line in lines {
    expect_free_refusal(sitting, line, "There's time to talk to only one person in a turn.")
  }

  _ = sitting.respond("mbaye drum, pape waves")
  expect sitting.respond("promises")[0] == "Mbaye will drum the crowd apart when he sees Pape wave."
}
