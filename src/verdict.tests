import ./beat { Stage }
import ./samples { promise, sample_plan, sample_stage, watched_stage }

fn told(stage: Stage, plan: [Promise], word: Str = "lion", from: Place = :gate) -> List<Text> {
  explain(chain.run(stage, plan, chain.shout(word, from)))
}

expect told(sample_stage(), sample_plan()).is_empty()

test "a word out of earshot comes first, and then all that followed from it" {
  expect told(sample_stage(), sample_plan(), from: :tunnel) == [
    "Fatou was to distract the steward when she heard the word LION. It came from the tunnel, but she was at the gate, and a voice doesn't carry that far.",
    "Awa was to bring Maam in when she saw the gate clear. It never came, because Fatou never got her own cue.",
    "Yacine was to sing the entourage aside when she saw Maam on her way. But Maam never set out.",
    "Pape was to wave when he saw Maam on her way. But Maam never set out.",
    "Mbaye was to drum the crowd apart when he saw Pape wave. It never came, because Pape never got his own cue.",
  ]
}

expect told(sample_stage(), sample_plan(), "loin")[0].ends_with("But nobody shouted that word.")
expect told(Stage { ..sample_stage(), air: :dust }, sample_plan())[0].ends_with("the dust hid it.")

expect told(Stage { ..sample_stage(), air: :loudspeakers }, sample_plan(), from: :yard)[0]
  .ends_with("drowned it.")

expect told(sample_stage(), []) == [
  "Awa had made no promise to bring Maam in.",
  "Fatou had made no promise to distract the steward.",
  "Yacine had made no promise to sing the entourage aside.",
  "Mbaye had made no promise to drum the crowd apart.",
]

test "a way that opened too early" {
  var plan = sample_plan()
  plan[3] = promise(:pape, :wave, :clear(:steward))
  expect told(sample_stage(), plan) == [
    "The crowd gave way on beats 4 and 5, but Maam was still in the tunnel, and the way closed again.",
  ]
}

test "a cue that nobody was going to give" {
  expect told(sample_stage(), sample_plan() + [promise(:samba, :wave, :whistle)]) == [
    "Uncle Samba was to wave when he heard Pape's whistle. But nobody had promised that, so it never came.",
  ]
}

test "someone who was to pass on a wave isn't blamed for it" {
  relay = promise(:pape, :wave, :any_wave)
  expect told(sample_stage(), [relay]).last()?.ends_with("nobody had promised to start it.") == true
  expect told(sample_stage(), [relay, promise(:samba, :wave, :whistle)]).has(
    "Pape was to wave when he saw someone wave. It never came, because Uncle Samba never got his own cue."
  )
}

// Random promises seldom get Maam anywhere, so they're mixed with most of a plan that works.
test "whoever stopped Maam is named, and a cue that came is never said not to have" (
  stage: Stage,
  extra: List<Promise>,
  dropped: u8,
) {
  var plan = sample_plan()
  _ = plan.remove(Int(dropped) % plan.size)
  set_off = chain.run(stage, plan + extra, chain.shout("lion", stage.spots.of(:fatou)))
  found = faults(set_off)
  for fault in found {
    :unkept(unkept, reason) = fault else continue
    did_come = set_off.beats.any(each => each.signs.any(sign => sign.cue == unkept.cue))
    expect did_come == (reason is :missed(_))
  }

  ahead = arena.next_on_route(set_off.maam()) else return
  is_escorted = set_off.beats.any(each => each.is_escorted)
  expect found.any(fault => {
    deed: Deed = match fault {
      :unkept(Promise { task, .. }, _) | :unasked(task) => task.deed
      :spoiled(spoiling) => spoiling.promise.task.deed
      :too_early(lapse) => :clear(lapse.obstacle)
    }

    if is_escorted {
      deed is :clear(obstacle) and stage.place_of(obstacle) == ahead
    } else {
      deed == :bring
    }
  })
}

// The claims stop at the faults, so these hold each one's sentence to what it means.
fn why_not(reason: Reason) -> Text {
  sentence = fault_told(:unkept(promise(:pape, :wave, :song), reason))
  sentence.strip_prefix("Pape was to wave when he heard Yacine's song. ") else sentence
}

test why_not {
  :never_set_out         => "But Maam never set out."
  :not_that_far          => "But Maam never got that far."
  :radioed_ahead         => "It never came, because the marshal had radioed ahead."
  :giver_waited(:yacine) => "It never came, because Yacine never got her own cue."
  :not_shouted           => "But nobody shouted that word."
  :not_started           => "But that was only to be passed on, and nobody had promised to start it."
  :not_promised          => "But nobody had promised that, so it never came."
}

test "a cue that was missed is told with both places, and what lay between" {
  (barrier, words) = each(
    (Barrier.distance, "a voice doesn't carry that far"),
    (Barrier.sabars, "no voice or whistle gets into or out of the circle of sabars"),
    (Barrier.loudspeakers, "the loudspeakers drowned it"),
    (Barrier.walls, "there's no view between the two"),
    (Barrier.dust, "the dust hid it"),
    (Barrier.banners, "the entourage's banners hid it"),
  )
  miss = Miss { sign: Sign { cue: :song, from: :yard }, spot: :street, barrier }
  expect why_not(:missed(miss)) == "It came from the yard, but he was in the street, and {words}."
}

test "a spoiled promise is told with where the marshal was, and what he noticed" {
  plan = sample_plan()
  expect told(watched_stage(:ringside, plan[4..]), plan) == [
    "Mbaye tried to drum the crowd apart on beat 5, but the marshal had overheard the promise. He was at ringside, and saw Pape wave.",
  ]
}

test "spoiled promises come first, by beat and then in the order made" {
  clearing = [
    promise(:fatou, :clear(:steward), :song),
    promise(:yacine, :clear(:entourage), :word("lion")),
    promise(:fatou, :clear(:steward), :word("lion")),
  ]
  plan: List<Promise> = [promise(:awa, :bring, :word("lion"))]
  lines = told(watched_stage(:yard, clearing.reversed()), plan + clearing, from: :yard)
  expect lines.map(line => Text(line.cut(',').0)) == [
    "Yacine tried to sing the entourage aside on beat 2",
    "Fatou tried to distract the steward on beat 2",
    "Fatou tried to distract the steward on beat 3",
    "Awa was to bring Maam in when she heard the word LION. It came from the yard",
    "Mbaye had made no promise to drum the crowd apart.",
  ]
}

test "he's blamed for a cue that he prevented, even if another promise of it was never cued" {
  plan: List<Promise> = [promise(:fatou, :clear(:steward), :whistle)]
  expect told(watched_stage(:gate, sample_plan()[..1]), plan + sample_plan()).has(
    "Awa was to bring Maam in when she saw the gate clear. It never came, because the marshal had radioed ahead."
  )
}
