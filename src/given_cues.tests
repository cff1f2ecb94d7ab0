// A helper does only what I told them, and waits only for the cue that I gave them.
import ./any_request { wordings }
import ./cast { Cue, Deed, Helper }
import ./requests { expect_heard }
import ./whole_line { expect_answer }

const one_person = "There's time to talk to only one person in a turn."

// These are all that `who` could be told, with no cue.
fn orders_for(who: Helper) -> List<Text> {
  anyones: List<Text> = [
    "wave",
    "shout go",
    "repeat lion",
    "forget it",
    "stay",
    "stands",
    "in the yard",
    "go to the gate",
    "hurry to the tunnel",
  ]
  anyones + requests.deeds.filter(row => row.0 == who).map(row => row.1)
}

test "no order to a second helper is heard after one that needs no cue" {
  set_time_limit(120s)
  first = each(
    "Samba, wave when lion",
    "samba wave song",
    "Samba, when Maam comes, wave",
    "when Maam comes, Samba, wave",
    "when Maam comes, Samba wave",
    "when Maam comes, ask Samba to wave",
    "go to Samba and ask him to wave when Maam comes",
    "Samba, wave now",
    "Samba, stay where you are",
    "samba forget it",
  )
  for other in Helper.all.filter(other => other != :samba) {
    (name, role) = (other.title, other.role.replace("your", "my"))
    for order in orders_for(other) {
      for second in ["{name} {order}", "{name}, {order}", "please tell {role} to {order}"] {
        expect_answer("{first}, {second}", one_person)
      }
    }
  }
}

test "a second helper's order with a cue is refused, after any deed and any mark" {
  set_time_limit(120s)
  mark = each(",", ";", ".", "!", "?", " &")
  for (who, deed_text, _) in requests.deeds {
    name = (if who == :awa { Helper.pape } else { Helper.awa }).title
    for order in ["wave tiger", "wave when I shout lion", "when Maam comes, wave", "lion wave"] {
      expect_answer("{who.title}, {deed_text}{mark} {name} {order}", one_person)
    }
  }
}

test "a second helper's order is refused anywhere in a list, whichever side the cue is on" {
  set_time_limit(120s)
  for order in orders_for(:awa) + ["waves", "sings"] {
    for list in ["whistle, Awa {order}", "whistle, Awa {order}, wave", "Awa {order}, whistle"] {
      for line in wordings(:pape, list, "I shout lion") { expect_answer(line, one_person) }
    }
  }
}

test "what another helper does is the cue of a deed that has no other" {
  (cue_text, cue) = each(
    ("Pape waves", Cue.wave(:pape)),
    ("pape wave", Cue.wave(:pape)),
    ("the water boy whistles", Cue.whistle),
    ("Pape shouts go", Cue.word("go")),
  )
  for (who, deed_text, deed) in [
    (Helper.mbaye, "drum", Deed.clear(:crowd)),
    (Helper.mbaye, "drum the crowd apart", Deed.clear(:crowd)),
    (Helper.awa, "bring Maam in", Deed.bring),
    (Helper.fatou, "distract the steward", Deed.clear(:steward)),
  ] {
    expect_heard("{who.title}, {deed_text}, {cue_text}", who, [:on_cue(deed, cue)])
  }
}

test "but it's no cue if it could only be an order" {
  order = each(
    "Awa go to the gate",
    "Awa, wave",
    "Awa should wave",
    "tell Awa to wave",
    "Awa wave now",
    "Awa wave and shout go",
    "Awa waves from the stands",
  )
  expect_answer("Pape, whistle, {order}", one_person)
}

test "a name after a comma can still be part of a cue, or of another name" {
  (deeds, cue_text, cue) = each(
    ("whistle", "Fatou, the coffee seller, waves", Cue.wave(:fatou)),
    ("whistle", "Awa, Fatou or Samba shouts lion", Cue.word("lion")),
    ("whistle", "I shout, Awa", Cue.word("awa")),
    ("whistle", "you see Maam, Awa beside her", Cue.maam_coming),
    ("whistle to my cousin, Awa,", "I shout lion", Cue.word("lion")),
  )
  for line in ["Pape, {deeds} when {cue_text}", "Pape, when {cue_text}, {deeds}"] {
    expect_heard(line, :pape, [:on_cue(:whistle, cue)])
  }
}
