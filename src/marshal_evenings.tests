// Plays the marshal's evenings by typing, and reads what's printed.
import ./arena { Place }
import ./cast { Obstacle }
import ./helpers { after }
import ./session { Session }

const on_duty =
  "The promoter's marshal is on duty, and he'll follow you. If he overhears a promise to clear "
    + "Maam's way, he'll watch for its cue and radio ahead. MARSHAL tells you what he can hear."

test "he comes on duty on evening 10, and follows me" {
  var sitting = Session.new(9)
  expect not sitting.opening().join("\n").contains("marshal")
  opening = sitting.respond("next")
  expect opening[2] == on_duty
  expect opening[4] == "You're in the street, with Maam. The marshal is in the yard."
  expect sitting.respond("go drums")[1].ends_with("and Mbaye. The marshal is in the tunnel.")
  expect sitting.respond("go stands")[1].ends_with("with Fatou. The marshal is in the yard.")
  for _ in 0..2 {
    expect sitting.respond("wait")[1].ends_with("The marshal is in the stands.")
  }

  expect sitting.respond("look")[0].ends_with("lookout in the arena. The marshal is in the stands.")
}

test "only a turn moves him, and undo takes back his step" {
  var sitting = after(10, ["go drums", "map", "hint", "xyzzy", "fatou whistle", "go ".repeat(15)])
  expect sitting.respond("look")[0].ends_with("The marshal is in the tunnel.")
  expect sitting.respond("undo")[0]
    == "You take that back. You're in the street, with Maam. The marshal is in the yard."
}

test "asking after him is free, and says what he can hear" {
  line = each("marshal", "talk to the marshal", "Look at the marshal.", "talk marshal")
  var sitting = Session.new(10)
  before = copy sitting
  expect sitting.respond(line)[..2] == [
    "The marshal is in the yard. He can hear what's said at the gate, in the yard, in the stands and in the tunnel.",
    "He has overheard nothing.",
  ]
  expect sitting == before
  expect Session.new().respond(line)[0] == "The marshal is off duty tonight."
}

test "any other line that names him is refused for free" {
  (number, answer) = each(
    (9, "The marshal is off duty tonight."),
    (10, "The marshal is no part of your plan. Lead him away, or pick a cue he'll miss."),
  )
  lines = [
    "Samba, distract the marshal when I shout lion",
    "pape whistle marshal",
    "when the marshal's gone, ask Awa to wave",
    "shout marshal",
    "go to the marshal",
    "wait for the marshal",
    "ask Awa about the marshal",
    "look at the marshal and shout lion",
  ]
  var sitting = Session.new(number)
  before = copy sitting
  for line in lines {
    expect (line, sitting.respond(line)[0][..]) == (line, answer)
  }

  expect sitting == before
}

const overhears = "The marshal overhears, and writes it down."

fn notebook(edit sitting: Session) -> Text { sitting.respond("marshal")[1] }

test "under the loudspeakers he overhears only what's said beside him, and doesn't forget it" {
  var sitting = Session.new(11)
  expect not sitting.respond("Fatou, distract the steward when I shout lion").has(overhears)
  expect sitting.respond("marshal")[0]
    == "The marshal is at the gate. He can hear what's said at the gate."
  expect sitting.respond("Samba, distract the crew when Pape whistles")[1] == overhears
  expect not sitting.respond("Samba, forget it").has(overhears)
  expect notebook(edit sitting)
    == "He has overheard:\nUncle Samba will draw off the television crew when he hears Pape's whistle."
  for _ in 0..2 { _ = sitting.respond("undo") }
  expect notebook(edit sitting) == "He has overheard nothing."
}

test "he notes each promise to clear a way once, and I'm told every time" {
  var sitting = Session.new(19)
  expect sitting.respond("Yacine, wave and sing when lion")[1] == overhears
  twice = sitting.respond("Yacine, sing when tiger and sing when lion")
  expect twice.count(paragraph => paragraph == overhears) == 1
  expect sitting.respond("yacine sing lion")[1] == overhears
  for line in ["yacine sing", "awa bring lion", "awa stay"] {
    expect not sitting.respond(line).has(overhears)
  }

  expect sitting.game.turn == 7
  expect notebook(edit sitting).lines() == [
    "He has overheard:",
    "Yacine will sing the entourage aside when she hears the word LION.",
    "Yacine will sing the entourage aside when she hears the word TIGER.",
  ]
}

test "again and next start him afresh" {
  var sitting = after(19, ["yacine sing lion", each("again", "next")])
  expect sitting.respond("marshal")[0].starts_with("The marshal is in the yard.")
  expect notebook(edit sitting) == "He has overheard nothing."
}

test "he spoils a rehearsal, whose song is still a cue, but not a deed with no cue" {
  var sitting = after(19, ["Yacine, sing when I shout lion", "Awa, wave when Yacine sings"])
  expect sitting.respond("shout lion")[1..3] == [
    "Beat 2. Yacine, in the stands, hears the word LION. She tries to sing the entourage aside, but the marshal has radioed ahead.",
    "Beat 3. Awa, in the stands, hears Yacine's song. She waves a scarf high overhead.",
  ]
  expect sitting.respond("yacine sing")[1].starts_with("Beat 1. Yacine walks up to the entourage")
}

test "he can spoil a promise in the very turn that he overhears it" {
  reply = Session.new(19).respond("Yacine, wave now and sing when someone waves")
  expect reply[1] == overhears and reply[3].ends_with("but the marshal has radioed ahead.")
}

// On evening 10, he overhears only the first of these.
const favors: List<Text> = [
  "Fatou, distract the steward when I shout lion",
  "Awa, bring Maam when I shout lion",
  "Yacine, sing when I shout lion",
  "samba wave maam",
  "mbaye drum wave",
]

test "an evening is lost if he hears the last word, and the ending says so first" {
  var sitting = after(10, favors + ["pape whistle clear", "go drums", "wait", "go tunnel"])
  expect sitting.respond("marshal")[..2] == [
    "The marshal is at ringside. He can hear what's said in the stands, in the tunnel and at ringside.",
    "He has overheard:\nFatou will distract the steward when she hears the word LION.",
  ]
  expect sitting.respond("lion").last_items(7)[..6] == [
    "*** The evening is lost, with Maam still in the street. Here is why. ***",
    "- Fatou tried to distract the steward on beat 2, but the marshal had overheard the promise. He was at ringside, and heard the word LION.",
    "- Uncle Samba was to wave when he saw Maam on her way. But Maam never set out.",
    "- Mbaye was to drum the crowd apart when he saw someone wave. It never came, because Uncle Samba never got his own cue.",
    "- Pape was to whistle when he saw the gate clear. It never came, because the marshal had radioed ahead.",
    "- The rival's entourage gave way on beats 2 and 3, but Maam was still in the street, and the way closed again.",
  ]
  expect sitting.respond("marshal")[0].starts_with("The marshal is in the tunnel.")
}

test "an evening is won if the word reaches him a beat too late" {
  ending =
    after(10, favors + ["awa repeat lion", "go drums", "go ringside", "go gate"]).respond("lion")
  expect ending.last_items(3)[..2]
    == ["*** The blessing is given. You have won evening 10. ***", "Every link held."]
}

test "an evening is won by the same deed on another cue, and the spoiled promise is still listed" {
  var lines = favors + ["fatou serve whistle", "pape whistle lion", "wait", "go tunnel"]
  lines[2] = "Yacine, sing when Pape whistles"
  ending = after(10, lines).respond("lion")

  // She went to the gate, though her first promise was spoiled.
  expect ending[2].starts_with("Beat 3. Fatou, at the gate, hears Pape's whistle. She presses")
  expect ending.last_items(4)[..3] == [
    "*** The blessing is given. You have won evening 10. ***",
    "Not every link held, though it didn't matter:",
    "- Fatou tried to distract the steward on beat 2, but the marshal had overheard the promise. He was in the tunnel, and heard the word LION.",
  ]
}

test "help explains him only on his evenings" {
  expect not Session.new(9).respond("help").join("\n").lower_ascii().contains("marshal")
  expect Session.new(19).respond("help").join("\n").contains("MARSHAL is free")
}

test "a hint supposes that I wait until turn 9, so it changes as I lead him away" {
  supposing = "You think it through. Suppose that you wait until turn 9 and then walk, and that you"
  var sitting = after(10, favors + ["awa repeat lion"])
  caught = sitting.respond("hint")[0]
  expect caught.starts_with(supposing) and caught.contains("Maam would be left")
  _ = sitting.respond("go drums")
  expect sitting.respond("hint")[0]
    == "{supposing} shout LION at the gate when Saliou kneels. Yes: she reaches him."

  // His step after the last word changes nothing.
  for line in ["go ringside", "go gate"] { _ = sitting.respond(line) }
  last = "You think it through. Suppose that you shout LION at the gate when Saliou kneels. Yes: she reaches him."
  expect sitting.respond("hint")[0] == last
  _ = sitting.respond("lion")
  expect sitting.game.is_won()
  expect sitting.respond("hint")[0] == last
}

test "wherever I have led him, a hint says yes just if waiting and then walking can win" {
  set_time_limit(120s)
  arranged = after(10, favors)
  for first in Place.all {
    for second in Place.all {
      var sitting = copy arranged
      for line in ["go {first.name}", "go {second.name}"] { _ = sitting.respond(line) }
      hint = sitting.respond("hint")[0]
      while sitting.game.turn < 9 { _ = sitting.respond("wait") }
      winning = Place.all.filter(stand => {
        var trial = copy sitting
        _ = trial.respond("go {stand.name}")
        _ = trial.respond("lion")
        trial.game.is_won()
      })

      expect hint.ends_with("Yes: she reaches him.") == not winning.is_empty()
      expect winning.is_empty() or winning.any(stand => hint.contains("LION {stand.at}"))
    }
  }
}

type Word = lion | tiger

type Step = promise(Obstacle, Word) | forget(Obstacle) | go(Place) | shout(Word)

fn typed(step: Step) -> Text {
  match step {
    :promise(obstacle, word) => "{obstacle.opener.name} clear {word.name}"
    :forget(obstacle) => "{obstacle.opener.name} forget"
    :go(place) => "go {place.name}"
    :shout(word) => "shout {word.name}"
  }
}

// This goes by what's printed. Nobody passes a word on, so he hears it with its maker or not at
// all.
test "a promise is spoiled just if I was told that he overheard it, and he can hear my word" (
  steps: [Step; 12],
) {
  set_time_limit(120s)
  var sitting = Session.new(each(11, 14)), told = List<(Obstacle, Word)>()
  for step in steps {
    earshot = Text(sitting.respond("marshal")[0].cut('.').1 else panic("there are two sentences"))
    turn = sitting.game.turn
    reply = sitting.respond(typed(step))
    is_heard = sitting.game.turn > turn and earshot.contains(sitting.game.you.at)
    expect reply.has(overhears) == (step is :promise(..) and is_heard)
    if reply.has(overhears) and step is :promise(obstacle, word) { told.push((obstacle, word)) }
    :shout(word) = step else continue
    for obstacle in Obstacle.all {
      for line in reply.join("\n").lines() {
        if line.contains("{obstacle.opener.title}, ") and line.contains(", hears the word") {
          expect line.contains("radioed ahead") == (is_heard and told.has((obstacle, word)))
        }
      }
    }
  }
}
