// Foretells the last turn as a player would, from the pages that MAP and WHO print and nothing
// else, and compares that with the chain as it's told.
import ./arena { Air, Place }
import ./cast { Cue, Deed, Helper }
import ./drums
import ./evening { Evening, Move, Round }
import ./game { Act, Game }
import ./guide
import ./story

// The cells of the printed row that begins with `title`.
fn row(page: [Text], title: Str) -> List<Text> {
  line = page.join("\n").lines().first_where(line => line.starts_with("{title}  "))
    else panic("no such row")
  line.split_text("  ").map(cell => Text(cell.trim())).filter(cell => not cell.is_empty())
}

fn last_spot(game: Game, who: Helper) -> Text { row(guide.who(game), who.title)[4] }

fn is_listed(page: [Text], column: Int, from: Str, to: Str) -> Bool {
  from == to or row(page, from)[column].split_text(", ").any(name => name == to)
}

fn has_banners(page: [Text], name: Str) -> Bool {
  page.join("\n").contains("At the last word that will be the {name}.")
}

// What a player would expect of a cue that's given at `from`, for someone at `to`.
fn is_foretold(page: [Text], cue: Cue, from: Str, to: Str) -> Bool {
  if from == to { return true }
  match cue {
    :word(_) => is_listed(page, 1, from, to)
    :any_wave =>
      is_listed(page, 2, from, to) and not has_banners(page, from) and not has_banners(page, to)
    :whistle => from != "drums" and to != "drums"
    else => panic("not one of this test's cues")
  }
}

fn ending_at(start: Place, to: Place) -> Round { Round { start, moves: [Move { turn: 9, to }] } }

// The first evening, but Pape, Uncle Samba and the entourage end it at these places.
fn tonight(air: Air, pape: Place, samba: Place, banners: Place) -> Evening {
  var changed = Evening { ..evening.first(), air }
  changed.entourage.moves = [Move { turn: 3, to: :ringside }, Move { turn: 9, to: banners }]
  changed.rounds[Int(Helper.pape)] = ending_at(:tunnel, pape)
  changed.rounds[Int(Helper.samba)] = ending_at(:stands, samba)
  changed
}

// Plays the acts, and tells what comes of shouting LION from `stand` on the last turn.
fn told(take game: Game, acts: [Act], stand: Place) -> Text {
  var played = game
  for act in acts { _ = played.play(act) }
  while played.turn < drums.last_turn {
    _ = played.play(if played.refusal(:go(stand)) is none { :go(stand) } else { :wait })
  }

  story.chain_told(played.play(:shout("lion")), "lion").join("\n")
}

const lion = Cue.word("lion")

fn promising(who: Helper, deed: Deed, cue: Cue) -> Act { :ask(who, [:on_cue(deed, cue)]) }

test "a shout, a wave or a whistle is acted on just where MAP and WHO say that it will be" {
  set_time_limit(120s)
  air = each(Air.all)
  (deed, cue) =
    each((Deed.shout("go"), Cue.word("go")), (Deed.wave, Cue.any_wave), (Deed.whistle, Cue.whistle))
  acts = [promising(:pape, deed, lion), promising(:samba, :shout("yes"), cue)]
  for banners in [Place.yard, :tunnel] {
    for from in Place.all {
      for to in Place.all {
        game = Game.new(tonight(air, from, to, banners))
        foretold =
          is_foretold(guide.map(game), cue, last_spot(game, :pape), last_spot(game, :samba))
        chain = told(game, acts, from)
        expect chain.contains("Beat 2. Pape, {from.at}, hears the word LION.")
        expect (from, to, chain.contains("Beat 3. Uncle Samba, {to.at}")) == (from, to, foretold)
        expect chain.contains("YES") == foretold
      }
    }
  }
}

test "your word and the song carry as MAP says, and the drum reaches everywhere" {
  set_time_limit(120s)
  air = each(Air.all)
  banners = each(Place.yard, :tunnel)
  for to in Place.all {
    game = Game.new(tonight(air, :street, to, banners))
    page = guide.map(game)
    for stand in Place.all {
      expect told(game, [promising(:samba, :wave, lion)], stand).contains("Uncle Samba")
        == is_listed(page, 1, stand.name, to.name)
    }

    // Yacine hears you in the stands, but she sings where the entourage is.
    song = [promising(:yacine, :clear(:entourage), lion), promising(:samba, :wave, :song)]
    expect told(game, song, :stands).contains("Uncle Samba")
      == is_listed(page, 1, banners.name, to.name)

    drum = [promising(:samba, :wave, :drum), promising(:mbaye, :clear(:crowd), lion)]
    expect told(game, drum, :drums).contains("Beat 3. Uncle Samba, {to.at}, hears Mbaye's drum")
  }
}

// `is_foretold` and src/senses.stet were written from these words, so change them together.
test "HELP and MAP still give the rules that are tested and proved" {
  game = Game.new(evening.first())
  pages = (guide.help(game) + guide.map(game)).join("\n")
  expect pages.contains(
    each(
      "street ==> gate ==> yard ==> tunnel ==> ringside --- drums",
      "A whistle reaches everywhere but the drums, and the drum reaches everywhere.",
      "Nobody can see into or out of the place where the entourage has its banners",
      "Fatou goes to the gate, Yacine to the entourage and Uncle Samba to the crew.",
      "Whoever sees or hears their cue acts on the next beat, once in a turn.",
      "Maam walks one place each beat",
      "a way stays open for only two beats",
    )
  )
}
