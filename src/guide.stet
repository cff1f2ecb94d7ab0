// What the player can find out for free. It's all that's needed to work out a winning plan.
import unicode
import ./arena { Medium, Place }
import ./beat
import ./cast { Helper, Obstacle, Promise }
import ./drums { Turn }
import ./evening { Round }
import ./game { Game }
import ./story
import ./vocabulary { Figure }
import ./wording { listed }

pub fn help(game: Game) -> List<Text> {
  if game.evening.has_marshal { rules + marshal_rules } else { rules }
}

const rules: List<Text> = [
  "Get Maam from the street to ringside on the last turn, when you have just one word. Spend the "
    + "turns before it collecting promises. You walk over to whomever you ask.",
  """
    These take a turn:
      ask Yacine to sing when she sees Maam      or just: yacine sing maam
      ask Pape to whistle when the gate is clear          pape whistle clear
      ask Awa to repeat it when I shout lion              awa repeat lion
      tell Pape to go to the stands and wave when ...     pape stands
      tell Awa to stay, tell Awa to forget it             awa stay
      go to the gate, wait                                gate
      shout lion (to rehearse, with people where they are now)
    """,
  "A cue can be a word that anyone shouts, a wave, the whistle, the song, the drum, a way that "
    + "opens (the gate, the entourage, the crew, the crowd), or the sight of Maam (anywhere, or "
    + "at the gate, the yard or the tunnel).",
  "Whoever sees or hears their cue acts on the next beat, once in a turn. Maam walks one place "
    + "each beat, and waits if she has to. But a way stays open for only two beats, so it mustn't "
    + "open too early: cue it from her progress.",
  "These are free, though they too must fit between the beats: LOOK, MAP, WHO, PROMISES, TALK TO "
    + "someone, HINT, SOLUTION, SLOW, UNDO, AGAIN, NEXT (evening), QUIT.",
  "Once in an evening, SLOW has Mbaye draw out the beat, so that the turn you're on has room for two "
    + "more words. But no turn has more room than the one before, so on turns 7 to 9 you gain just "
    + "one word, and the last turn can't be slowed.",
]

const marshal_rules: List<Text> = [
  "The marshal follows you, one place at the end of each turn, by the shortest way on the MAP. In a "
    + "tie he takes the tunnel rather than the stands, and the yard rather than ringside. He sees and "
    + "hears as anyone does. If a voice reaches him from where you find a helper, he overhears any "
    + "promise to clear Maam's way, and remembers the deed and its cue all evening.",
  "If he notices that cue as soon as the helper does, or sooner, he radios ahead. The helper still "
    + "goes and tries, and the song or the drum is still a cue, but no way opens. So ask out of his "
    + "hearing, lead him away, or pick a cue he'll miss. MARSHAL is free, and tells you where he is, "
    + "what he can hear and what he has overheard.",
]

table description(place: Place) -> Str {
  :street   => "Painted buses, peanut smoke, and a thousand people with no ticket. Maam's bench is under the neem tree."
  :gate     => "Blue iron bars, with a chain through them. Beyond is the yard, and above it the top rows of the stands."
  :yard     => "Trodden sand between the gate and the stands. Stairs go up, and the tunnel bends away out of sight."
  :stands   => "Twenty thousand people on warm concrete. It's the best lookout in the arena."
  :tunnel   => "Cool and dim, with the ring shining at the far end."
  :ringside => "Sandbags, judges, marabouts, and people six deep. Your family pass gets you a place to stand."
  :drums    => "Forty sabars in a half circle. You feel them in your teeth, and no sound from outside gets in."
}

// Names everyone who'll be on Maam's route at the last word, in the order that she meets them.
pub fn obstacles(game: Game) -> Text {
  stage = game.stage_on(drums.last_turn)
  met = Place.all.flat_map(place => {
    beat.blocking(stage, [], place).map(obstacle => "{obstacle.title} {place.at}")
  })

  "When Saliou kneels, Maam will have to get past {listed(met)}."
}

pub fn look(game: Game) -> List<Text> {
  [story.whereabouts(game, description(game.you)), obstacles(game)]
}

pub fn map(game: Game) -> List<Text> {
  var rows: List<List<Text>> = [["From", "A voice or song reaches", "You can see"]]
  for place in Place.all {
    rows.push([place.name, reached(game, :voice, place), reached(game, :sight, place)])
  }

  [
    """
      street ==> gate ==> yard ==> tunnel ==> ringside --- drums
                           |                     |
                           +------ stands -------+      (==> is Maam's way)
      """,
    unicode.format_table(rows, [:left, :left, :left]),
    "{story.air(game.evening.air)} A whistle reaches everywhere but the drums, and the drum "
      + "reaches everywhere. Nobody can see into or out of the place where the entourage has its "
      + "banners, until it makes way. At the last word that will be "
      + "{game.evening.entourage.at(drums.last_turn).title}.",
    "To clear Maam's way, Fatou goes to the gate, Yacine to the entourage and Uncle Samba to the "
      + "crew. So that's where the song is heard from, and where they'll be for any later cue.",
  ]
}

fn reached(game: Game, medium: Medium, from: Place) -> Text {
  places = arena.reach(medium, from, game.evening.air)
  if places.is_empty() {
    "no other place"
  } else {
    places.map(place => Text(place.name)).join(", ")
  }
}

table talent(who: Helper) -> Str {
  :awa    => "bring Maam"
  :fatou  => "distract the steward"
  :pape   => "whistle"
  :yacine => "sing to the entourage"
  :samba  => "distract a TV crew"
  :mbaye  => "drum the crowd apart"
}

pub fn who(game: Game) -> List<Text> {
  now = game.stage()
  last = game.stage_on(drums.last_turn)
  var rows: List<List<Text>> = [["Who", "", "Can", "Now", "Last turn"]]
  for each in Helper.all {
    role = each.role.trim_prefix("the ").trim_prefix("your ")
    rows.push([each.title, role, talent(each), now.spots.of(each).name, last.spots.of(each).name])
  }

  [
    unicode.format_table(rows, [:left, :left, :left, :left, :left]),
    "All but Mbaye can also shout or wave. Awa and Pape will wait where you tell them, short of "
      + "ringside. Ngor's entourage is {itinerary(game.evening.entourage, game.turn)}. You can't "
      + "walk in on it.",
  ]
}

fn itinerary(round: Round, turn: Turn) -> Text {
  later = round.moves.filter(move => move.turn > turn)
  if later.is_empty() { return "{round.at(turn).at} for the rest of the evening" }
  stops: List<Text> = ["{round.at(turn).at} now"]
  listed(stops + later.map(move => "{move.to.at} from turn {move.turn}"))
}

pub fn promises(game: Game) -> List<Text> {
  if game.promises.is_empty() { return ["Nobody has promised you anything yet."] }
  [promise_lines(game.promises)]
}

fn promise_lines(made: [Promise]) -> Text { made.map(each => wording.promise(each)).join("\n") }

pub fn marshal(game: Game) -> List<Text> {
  him = game.marshal else return [wording.puzzle(:marshal_off_duty)]
  earshot = Place.all.filter(place => him.can_hear(place, game.evening.air))
  hearing = "He can hear what's said {listed(earshot.map(place => Text(place.at)))}."
  notes: Text = if him.overheard.is_empty() {
    "He has overheard nothing."
  } else {
    "He has overheard:\n{promise_lines(him.overheard)}"
  }

  ["{story.marshal_place(him)} {hearing}", notes]
}

table portrait(who: Helper) -> Str {
  :awa    => "Your cousin Awa, sixteen, has never been stopped by a queue. \"I'll bring Maam. Just tell me when, and where to wait.\""
  :fatou  => "Fatou has sold café Touba here for twenty years, and knows what every steward can't refuse. \"I can distract Diop for as long as it's too hot to drink. Two beats.\""
  :pape   => "Pape sells water, and can whistle a taxi out of the next district. \"I'll go anywhere they'll let me. I can wave, too!\""
  :yacine => "Yacine is a géwël, and carries the lineages of both wrestlers. \"Nobody shoves Ngor's people. But if I sing his ancestors, they'll step aside to listen. Not for long.\""
  :samba  => "Uncle Samba was champion once, and has refused interviews ever since. \"For my mother, I'd distract a television crew. Or I can wave, or pass on a word.\""
  :mbaye  => "Mbaye leads the sabars, as his father did. \"There's a rhythm for an elder's coming, and any crowd opens to it. I'll drum it gladly. But I hear nothing from outside this circle, so give me something to see.\""
}

table bearing(obstacle: Obstacle) -> Str {
  :steward   => "Monsieur Diop has orders to admit nobody, and he's sorry. He won't open the gate while he's looking at it. He has been on his feet since noon, with no coffee."
  :entourage => "Ngor's stable, his marabouts and his aunts move together under tall green banners, blessing each part of the arena in turn. They mean you no harm. They'd stop for a singer who knew his line."
  :crew      => "When the television comes, it lays its cables right across the way. It would drop everything for a word from an old champion."
  :crowd     => "They've held their places at ringside since morning, and only the drums could ask them to move."
}

pub fn about(game: Game, figure: Figure) -> List<Text> {
  match figure {
    :helper(each) => {
      round = if game.post_of(each) is some(start) {
        Round { start }
      } else {
        game.evening.round_of(each)
      }

      [portrait(each), "{each.title} is {itinerary(round, game.turn)}."]
    }
    :obstacle(obstacle) => [bearing(obstacle)]
    :maam => [
      "Maam Coumba is eighty-one, and is telling her beads. \"I'll walk when Awa gives me her arm, and I won't push past anybody.\"",
    ]
    :saliou => [
      "Your brother is inside his rites, where no one may call to him. He's trusting you.",
    ]
    :rival => [
      "Ngor Sarr is unbeaten in nine bouts, and paid for the school roof at Mbao. He wants to beat Saliou at his best, blessing and all.",
    ]
  }
}
