// The evening as it's told: the procession, the comings and goings, and each chain.
import ./arena { Air, Place }
import ./beat { Beat, Stage }
import ./cast { Cue, Deed, Helper, Task }
import ./chain { Chain }
import ./drums { Turn }
import ./game { Game }
import ./marshal { Marshal }
import ./wording { capitalized, listed, loud }
import ./evening

pub const prologue: List<Text> = [
  "ONE WORD OVER THE DRUMS",
  "Dakar, an hour before sunset. Your brother Saliou Faye, the Lion of Yarakh, is about to meet "
    + "Ngor Sarr, the Baobab of Mbao, in the biggest bout of his life. He has never wrestled "
    + "without your grandmother's blessing, and tonight is no exception.",
  "But the arena filled early, the gates are shut, and Maam Coumba is outside them, on a bench, "
    + "in her best white boubou. \"The blessing comes last,\" she says, \"when he kneels. Not "
    + "before. So you have until then to think of something.\"",
  "While the sabars are slow, there's room between the beats for whole sentences:\n"
    + "    ask the coffee seller to distract the steward when I shout lion\n"
    + "    tell Awa to bring Maam through once the gate is clear",
  "The drums will quicken, and when Saliou kneels you'll have one word. HELP, LOOK, MAP and WHO "
    + "take no time.",
]

pub const marshal_on_duty =
  "The promoter's marshal is on duty, and he'll follow you. If he overhears a promise to clear "
    + "Maam's way, he'll watch for its cue and radio ahead. MARSHAL tells you what he can hear."

pub const marshal_overhears = "The marshal overhears, and writes it down."

pub table air(tonight: Air) -> Str {
  :clear        => "The air is clear, and from the stands you can see right out to the street."
  :dust         => "The harmattan has filled the air with dust. From the stands, nobody can make out the street, the gate or the drums."
  :loudspeakers => "The promoter has hired new loudspeakers. No voice carries from one place to the next, though a whistle still cuts through."
}

table procession(turn: Turn) -> Str {
  1    => "Saliou steps onto the sand, right foot first. The sabars are as slow as breathing."
  2    => "Saliou walks the first circuit with his stable in file behind him, and his marabout's gris-gris bound on both arms."
  3    => "Saliou stops and pours the safara over his head, bottle by bottle, in the order he was taught. The deep thiol drum joins in."
  4    => "Ngor kneels and traces his own prayers in the sand. Both camps lower their voices until he's done."
  5    => "Twenty men of Yarakh fall in beside Saliou and dance the tuus, every heel landing together."
  6    => "Saliou chants his bàkk: his teachers, his victories, and last the woman who raised him."
  7    => "The high nder cracks out over the other drums. The stands are on their feet."
  8    => "Saliou ties on the cloth that Maam wove. He glances along the rail."
  9    => "The referee steps into the ring. Faster."
  else => "Saliou kneels at the edge of the sand, holds out his open hands, and waits."
}

// Tells who has moved since the turn before.
fn news(game: Game) -> List<Text> {
  if game.turn == 1 { return [] }
  before = game.stage_on(game.turn - 1)
  now = game.stage()
  var moves = List<Text>()
  if now.entourage != before.entourage {
    moves.push("Ngor's entourage carries its banners to {now.entourage.title}.")
  }

  for who in Helper.all {
    to = now.spots.of(who)
    if to != before.spots.of(who) { moves.push("{errand(who)} {to.title}.") }
  }

  moves
}

table errand(who: Helper) -> Str {
  :awa    => "Awa goes looking for her friends, off to"
  :fatou  => "Fatou takes her kettle to"
  :pape   => "Pape runs his water sachets to"
  :yacine => "Yacine follows a patron to"
  :samba  => "Uncle Samba shakes hands all the way to"
  :mbaye  => "Mbaye leads his drummers to"
}

// Says where the player is, then any `description` of the place, and last where the marshal is.
pub fn whereabouts(game: Game, description: Str? = none) -> Text {
  var sentences: List<Text> = [your_place(game)]
  if description is some(text) { sentences.push(text) }
  if game.marshal is some(him) { sentences.push(marshal_place(him)) }
  sentences.join(" ")
}

pub fn marshal_place(him: Marshal) -> Text { "The marshal is {him.place.at}." }

fn your_place(game: Game) -> Text {
  stage = game.stage()
  var company =
    Helper.all.filter(who => stage.spots.of(who) == game.you).map(who => Text(who.title))
  if game.you == :street { company.insert(0, "Maam") }
  for obstacle in beat.blocking(stage, [], game.you) { company.push(obstacle.title) }
  if company.is_empty() {
    "You're {game.you.at}."
  } else {
    "You're {game.you.at}, with {listed(company)}."
  }
}

// Sets the scene for the turn that's about to be played.
pub fn scene(game: Game) -> List<Text> {
  var paragraphs: List<Text> = [procession(game.turn), (news(game) + [whereabouts(game)]).join(" ")]
  if game.turn == drums.last_turn - 1 {
    paragraphs.push("This is your last chance to choose where you'll shout from, as in GO GATE.")
  }

  if game.turn == drums.last_turn {
    agreed = game.agreed_words().map(word => loud(word))
    reminder = if agreed.is_empty() {
      "Nobody is listening for one."
    } else {
      "People are listening for {listed(agreed, "or")}."
    }

    paragraphs.push("One word. {reminder}")
  }

  paragraphs
}

// This follows the doer's name.
fn doing(task: Task) -> Text {
  match task.deed {
    :bring => "hurries to the bench and gives Maam her arm"
    :clear(:steward) => "presses a scalding café Touba on the steward, and asks after his whole family by name. The gate is clear"
    :clear(:entourage) => "walks up to the entourage and sings Ngor's line, seven generations without a slip. They lower their banners and draw aside to hear it"
    :clear(:crew) => "strolls up to the television crew, ready at last to talk about the final of 1986. They haul their cables aside to set up the shot"
    :clear(:crowd) => "lifts his stick, and forty sabars turn to the rhythm that's played for an honored elder. The ringside crowd parts of its own accord"
    :whistle => "whistles through two fingers"
    :wave => "waves a scarf high overhead"
    :shout(word) => "shouts \"{loud(word)}!\""
  }
}

table arrival(place: Place) -> Str {
  :gate                        => "Maam walks through the gate."
  :yard                        => "Maam crosses the yard, without hurrying."
  :tunnel                      => "Maam's cane rings in the tunnel."
  :ringside                    => "Maam steps out into the light at ringside."
  :street or :stands or :drums => "Maam waits."
}

fn telling(before: Beat, now: Beat) -> List<Text> {
  var lines = List<Text>()
  for who in Helper.all {
    var sentences = List<Text>(), last_cue: Cue? = none
    for promise in now.kept.filter(promise => promise.task.who == who) {
      if promise.cue != last_cue {
        noticing = "{wording.sense(promise.cue)}s {wording.cue(promise.cue)}"
        sentences.push("{who.title}, {before.spots.of(who).at}, {noticing}.")
      }

      also = if promise.cue == last_cue { " also" } else { "" }
      outcome = if now.spoiled.has(promise) {
        "tries to {wording.deed(promise.task.deed)}, but the marshal has radioed ahead"
      } else {
        doing(promise.task)
      }

      sentences.push("{capitalized(who.they)}{also} {outcome}.")
      last_cue = promise.cue
    }

    if not sentences.is_empty() { lines.push(sentences.join(" ")) }
  }

  for task in now.done[now.kept.size..] { lines.push("{task.who.title} {doing(task)}.") }
  if now.maam != before.maam { lines.push(arrival(now.maam)) }
  lines
}

// Tells a chain beat by beat. Whatever was shouted comes on the first.
pub fn chain_told(set_off: Chain, shouted: Str?) -> List<Text> {
  var paragraphs = List<Text>(), before = Beat { spots: set_off.stage.spots }
  for at, now in set_off.beats {
    var lines = telling(before, now)
    if at == 0 and shouted is some(word) { lines.insert(0, "\"{loud(word)}!\" you shout.") }
    if not lines.is_empty() { paragraphs.push("Beat {at + 1}. {lines.join("\n")}") }
    before = now
  }

  if shouted is not none and set_off.beats.size == 1 { paragraphs.push("Nobody stirs.") }
  paragraphs
}

// Undoes a chain that ran before the last turn.
pub fn too_soon(set_off: Chain) -> List<Text> {
  if set_off.beats.all(each => each.done.is_empty()) { return [] }
  maam = match set_off.maam() {
    :street => ""
    :ringside => "But Saliou is deep in his rites, and Maam won't break into them. \"Good,\" she says. \"Now do that when he kneels.\" She goes back to her bench. "
    else => "Maam gets no further, and goes back to her bench before the steward can be blamed. "
  }

  ["{maam}Everyone drifts back to their errands. Their promises still stand."]
}

pub fn victory(number: evening.Number) -> Text {
  "*** The blessing is given. You have won evening {number}. ***"
}

pub fn ending(game: Game) -> List<Text> {
  claim result.has(victory(game.evening.number))
    == (game.finale is some(last) and last.maam() == :ringside)

  if not game.is_won() {
    return [
      "Saliou waits until the referee has called him three times. Then he rises, crosses the sand, "
        + "and tells Ngor why. \"I wouldn't either,\" says Ngor, and asks the judges himself for "
        + "another Sunday. Your brother walks out to the bench, and the drums go with him, slowly.",
    ]
  }

  [
    "Mbaye closes his hand, and there's no sound in the whole arena. Maam takes Saliou's hands in "
      + "hers, says what she has said before every bout since he was nine, and breathes on his "
      + "palms. He passes them over his face. Across the ring, Ngor bows his head to her.",
    bouts[(game.evening.number - 1) % bouts.size],
    victory(game.evening.number),
  ]
}

const bouts: List<Text> = [
  "They'll argue for years about the throw, four minutes later, that brought the Baobab down, and "
    + "remember how Saliou helped him up. Maam doesn't see it. She never watches. She has sent "
    + "Awa for a coffee.",
  "The bout lasts eleven minutes, and old men weep at how well it's fought. When it's Saliou who is "
    + "left standing, he looks for you before he looks for the cameras.",
  "Neither man can throw the other, and the judges call it the finest draw in thirty years. "
    + "Afterward Ngor's mother and Maam share the bench, and agree that both boys are too thin.",
]
