import ./helpers { after, expect_free_refusal, first_evening }

// This is the example in README.md.
const winning_lines: List<Text> = [
  "ask the coffee seller to distract the steward when you shout lion",
  "tell a cousin to bring her through once the gate is clear",
  "ask Pape to wave when he sees Maam",
  "ask Yacine to sing when she sees Maam",
  "Mbaye, drum when Pape waves",
  "go to the gate",
  "wait",
  "wait",
  "wait",
  "Lion!",
]

fn Session.say(edit self, line: Str) -> Text { @respond(line).join("\n") }

expect after(1, winning_lines).game.is_won()

test "on every turn, a command at the limit is heard and one word more isn't" {
  turn = each(1..=10)
  limit = [16, 14, 12, 9, 7, 5, 4, 3, 2, 1][turn - 1]
  var sitting = after(1, winning_lines[..turn - 1])
  before = copy sitting.game
  expect sitting.say("wait ".repeat(limit + 1))
    .contains("that's {limit + 1} words, with room for {limit}")
  expect sitting.game == before
  _ = sitting.say("wait ".repeat(limit))
  expect sitting.game.turn == turn + 1 or sitting.game.is_over()
}

test "a blank line, a misunderstanding and a refusal are all free" {
  line = each("", "?!", "xyzzy", "ask Awa to whistle", "go to the yard")
  expect after(1, [line]).game == Session.new().game
}

test "undo takes back the last word, or a restart" {
  expect after(1, winning_lines[..9] + ["loin", "undo", "lion"]).game.is_won()
  expect after(1, winning_lines + ["again"]).game == Session.new().game
  expect after(1, winning_lines + ["again", "undo"]).game.is_won()
}

test "no turn can be taken once the evening is over" {
  var sitting = after(1, winning_lines)
  expect sitting.say("go to the gate").contains("over") and sitting.game.is_won()
}

test "the last word's chain is told beat by beat" {
  told = after(1, winning_lines[..9]).say("lion")
  expect told.contains("Beat 1. \"LION!\" you shout.")
  expect told.contains("Beat 2. Fatou, in the yard, hears the word LION. She presses")
  expect told.contains("Beat 3. Awa, in the street, sees the gate clear. She hurries")
  expect told.contains("Beat 6. Maam steps out") and told.contains("You have won evening 1.")
}

test "errands and the entourage's moves are reported as they happen" {
  expect after(1, ["wait"]).say("wait").contains("Fatou takes her kettle to the stands.")
  expect after(1, ["wait", "wait"])
    .say("wait")
    .contains("entourage carries its banners to ringside.")
}

test "a rehearsal is told, and then undone" {
  told = after(1, winning_lines[..8]).say("shout lion")
  expect told.contains("Now do that when he kneels") and not told.contains("You have won")
}

test "asking for information is free, even on the last turn" {
  var sitting = after(1, winning_lines[..9])
  expect sitting.respond(each("help", "look", "map", "who", "promises")).size > 1
  expect sitting.game == after(1, winning_lines[..9]).game
}

test "the ending explains a loss, and any link that a win didn't need" {
  lost = after(1, winning_lines[..9]).say("tiger")
  expect lost.contains("lost, with Maam still in the street")
    and lost.contains("nobody shouted that word")
  expect after(1, winning_lines[..9]).say("lion").contains("Every link held.")

  won = after(1, winning_lines[..6] + ["samba wave lion", "gate", "wait"]).say("lion")
  expect won.contains("You have won") and won.contains("- Uncle Samba was to wave")
}

test "the next evening follows, and after the last comes the first" {
  expect after(1, winning_lines).say("next").contains("Evening 2 of 99.")
  expect Session.new(99).say("next").contains("Evening 1 of 99.")
}

test "a hint follows from the promises so far" {
  expect Session.new().say("hint").contains("Nobody is listening")
  expect after(1, winning_lines[..4]).say("hint").contains("Mbaye had made no promise")
  expect after(1, winning_lines[..5])
    .say("hint")
    .contains("LION at the gate when Saliou kneels. Yes")

  // On the last turn it's too late to stand anywhere else.
  stranded = after(1, winning_lines[..8] + ["street"]).say("hint")
  expect stranded.contains("LION in the street") and stranded.contains("doesn't carry that far")
}

test "every evening is won by typing its solution" {
  set_time_limit(300s)
  for number in 1..=99 {
    var sitting = Session.new(number)
    var favors = 0
    for line in sitting.respond("solution")[1].lines() {
      reply = sitting.respond(line.cut('.').1 else panic("the lines are numbered"))
      if reply[0].starts_with("You find") { favors += reply[0].count(" will ") }
    }

    expect (number, sitting.game.is_won()) == (number, true)
    expect 4 <= favors <= 7
  }
}

test "a very long line does no harm once the drums have stopped" {
  expect after(1, winning_lines)
    .say("pape {"go ".repeat(100_000)}")
    .contains("This evening is over.")
}

const lexicon =
  "ask tell awa fatou pape yacine samba mbaye maam steward entourage crew crowd to the "
    + "when as and then on from in for about i she her go stay forget bring distract sing drum wave "
    + "whistle shout repeat hears sees word lion clear song rhythm gate yard stands tunnel drums now "
    + "not look hint undo wait élan"

// Most lines begin with a name, since few others get far into the parser.
fn jumble(picks: [u8], limit: Size) -> Text {
  known = lexicon.words().list()
  var words = picks.first_items(limit).map(pick => Text(known[Int(pick) % known.size]))
  if picks.first() is some(first) and first % 4 != 0 { words[0] = known[2 + Int(first) % 6] }
  words.join(" ")
}

test "any jumble of words gets an answer, and takes a turn at most" (lines: List<List<u8>>) {
  var sitting = Session.new()
  for picks in lines {
    turn = sitting.game.turn
    line = jumble(picks, drums.word_limit(turn))
    reply = sitting.respond(line)
    expect line.is_empty() or reply.size > 1
    expect not reply[0].contains("drums swallow")
    expect turn - 1 <= sitting.game.turn <= turn + 1
  }
}

test "every three words get an answer" {
  set_time_limit(180s)
  for first in ["awa", "when", "go", "ask", "shout", "i"] {
    for second in lexicon.words() {
      for third in lexicon.words() {
        var sitting = Session { game: first_evening }
        expect sitting.respond("{first} {second} {third}").size > 1
      }
    }
  }
}

test "any text at all gets a prompt" (turn: drums.Turn, line: Text) {
  expect after(1, winning_lines[..turn - 1]).respond(line).size > 0
}

test "one cue for two deeds is told once" {
  told = after(1, ["ask Awa to wave and shout go when I shout lion"]).say("shout lion")
  expect told.contains("hears the word LION. She waves a scarf high overhead. She also shouts")
}

test "an evening that's lost with every promise kept still gives its reason" {
  lines = winning_lines[..2] + ["pape wave clear"] + winning_lines[3..9]
  ending = after(1, lines).respond("lion")
  expect ending.last_items(3) == [
    "*** The evening is lost, with Maam still in the tunnel. Here is why. ***",
    "- The crowd gave way on beats 4 and 5, but Maam was still in the tunnel, and the way closed again.",
    "[The drums rest]  NEXT evening, AGAIN, UNDO, SOLUTION or QUIT",
  ]
  expect not ending.any(paragraph => paragraph.contains("You have won"))
}

test "a word that was only to be repeated is blamed on nobody's shouting it" {
  lines = ["awa repeat lion", "fatou distract lion"] + List.filled(7, Text("wait"))
  ending = after(1, lines).respond("loin")
  expect ending.has(
    "- Awa was to shout LION when she heard the word LION. But nobody shouted that word."
  )
  expect ending.has(
    "- Fatou was to distract the steward when she heard the word LION. But nobody shouted that word."
  )
}

test "each request that can't be granted gets its own answer, and costs nothing" {
  cases: List<(Text, Text)> = [
    (
      "Fatou, go to the stands",
      "Fatou has her own errands tonight. Only Awa and Pape will wait where you say.",
    ),
    ("Pape, go to ringside", "Pape has no pass to wait at ringside."),
    (
      "Samba, distract the crew when I shout lion",
      "There's no television crew in the way tonight.",
    ),
    (
      "Mbaye, wave",
      "Mbaye has a stick in one hand and forty drummers to lead. He speaks only through the drum.",
    ),
    ("Awa, forget it", "Awa hasn't promised anything."),
    (
      "Pape, wave when Saliou kneels",
      "Only you know Saliou well enough to pick his moment. Agree on a word to shout.",
    ),
    (
      "Pape, don't wave",
      "Nobody can act on \"dont\". Name a thing to do, and a cue that will happen.",
    ),
    (
      "Pape, go to the gate when I shout lion",
      "People take up a post at once, not on a cue. Try PAPE GO TO THE STANDS AND WAVE WHEN...",
    ),
    ("find Fatou", "Save the turn: just ask Fatou for something, and you'll walk over."),
    (
      "go north",
      "Where? There's the street, the gate, the yard, the stands, the tunnel, ringside and the drums.",
    ),
    ("ask someone to help", "Whom? You can ask Awa, Fatou, Pape, Yacine, Uncle Samba or Mbaye."),
    ("shout help", "You'll need HELP as a command, so choose another word to shout."),
  ]
  var sitting = Session.new()
  for (line, answer) in cases { expect_free_refusal(sitting, line, answer) }
}

test "the pages of a dusty evening tell what the dust hides, and where everyone will be" {
  var sitting = Session.new(4)
  expect sitting.say("help").starts_with("Get Maam from the street to ringside on the last turn")
  expect sitting.say("map").contains("stands    yard, ringside           yard, ringside\n")
  expect sitting.say("who")
    .contains("Pape         water boy       whistle                yard      stands\n")
  expect sitting.say("look").starts_with("You're in the street, with Maam. Painted buses")
  expect sitting.respond("talk to Mbaye")[1] == "Mbaye is at the drums for the rest of the evening."
  expect sitting.respond("undo")[0] == "There's nothing to take back."
  expect sitting.respond("quit") == ["Ba beneen yoon. Until next time."]
}

const terse_plan: List<Text> = [
  "fatou distract lion",
  "awa bring lion",
  "yacine sing clear",
  "pape wave clear",
  "mbaye drum wave",
]

test "a hint names the one promise that's missing, and the solution starts afresh" {
  supposing = "You think it through. Suppose that you shout LION at the gate when Saliou kneels."
  expect after(1, terse_plan[..4]).respond("hint")[..2] == [
    "{supposing} Maam would be left in the tunnel. Afterward you'd hear why:",
    "- Mbaye had made no promise to drum the crowd apart.",
  ]
  expect after(1, terse_plan).respond("hint")[0] == "{supposing} Yes: she reaches him."
  expect after(1, terse_plan).respond("solution")[1].lines() == [
    "   1. ask Fatou to distract the steward when I shout lion",
    "   2. ask Awa to bring Maam when I shout lion",
    "   3. ask Yacine to sing when the gate is clear",
    "   4. ask Pape to wave when the gate is clear",
    "   5. ask Mbaye to drum when someone waves",
    "   6. wait",
    "   7. wait",
    "   8. wait",
    "   9. go gate",
    "  10. lion",
  ]
}

test "a rehearsed plan is lost by the wrong last word, and won once that's taken back" {
  var sitting = after(1, terse_plan + ["wait", "wait", "go gate"])
  expect sitting.say("lion").contains("One word. People are listening for LION.")
  expect sitting.say("slow").starts_with("Mbaye won't hold back the sabars while Saliou kneels.")
  lost = sitting.respond("tiger")
  expect lost.has("Nobody stirs.")
  expect lost.has(
    "- Mbaye was to drum the crowd apart when he saw someone wave. It never came, because Pape never got his own cue."
  )
  expect sitting.respond("go gate")[0] == "This evening is over."
  expect sitting.respond("undo")[0] == "You take that back. You're at the gate, with the steward."
  expect sitting.respond("lion").last_items(3)[..2]
    == ["*** The blessing is given. You have won evening 1. ***", "Every link held."]
}

test "the ending blames the dust for a cue that it hid" {
  lines: List<Text> = ["fatou distract lion", "pape stands", "Pape, wave when the gate is clear"]
  var sitting = after(4, lines + List.filled(5, Text("wait")) + ["go gate"])
  expect sitting.respond("lion").last_items(7)[..6] == [
    "*** The evening is lost, with Maam still in the street. Here is why. ***",
    "- Pape was to wave when he saw the gate clear. It came from the gate, but he was in the stands, and the dust hid it.",
    "- Awa had made no promise to bring Maam in.",
    "- Yacine had made no promise to sing the entourage aside.",
    "- Mbaye had made no promise to drum the crowd apart.",
    "- The steward gave way on beats 2 and 3, but Maam was still in the street, and the way closed again.",
  ]
}

test "undo goes back over next, to the marshal's evening" {
  var sitting = Session.new(99)
  expect sitting.respond("marshal")[0]
    == "The marshal is in the yard. He can hear what's said in the yard."
  expect sitting.say("next").starts_with("Evening 1 of 99.")
  expect sitting.respond("undo")[0]
    == "You take that back. You're in the street, with Maam and Awa. The marshal is in the yard."
}
