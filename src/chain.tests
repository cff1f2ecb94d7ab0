import ./samples { promise, sample_plan, sample_stage, watched_stage }

test "one word takes Maam all the way" {
  chain = run(sample_stage(), sample_plan(), shout("lion", :gate))
  expect chain.beats.map(each => each.maam) == [:street, :street, :gate, :yard, :tunnel, :ringside]
  expect sample_plan().all(each => chain.was_kept(each))
}

test "every link is needed" {
  var plan = sample_plan()
  _ = plan.remove(each(0..5))
  expect run(sample_stage(), plan, shout("lion", :gate)).maam() != :ringside
}

test "the wrong word, or the right one from too far away, moves nobody" {
  expect run(sample_stage(), sample_plan(), shout("tiger", :gate)).beats.size == 1
  expect run(sample_stage(), sample_plan(), shout("lion", :ringside)).beats.size == 1
}

test "two people who echo each other each shout once" {
  echoes = [
    promise(:awa, :shout("ping"), :word("pong")),
    promise(:fatou, :shout("pong"), :word("ping")),
  ]
  chain = run(sample_stage(), echoes, shout("ping", :gate))
  expect chain.beats.map(each => each.kept.size) == [0, 1, 1]
}

test "someone notices a cue from where an earlier promise took them" {
  plan = [
    promise(:pape, :whistle, :word("lion")),
    promise(:yacine, :clear(:entourage), :word("lion")),
    promise(:fatou, :shout("now"), :whistle),
    promise(:yacine, :wave, :word("now")),
    promise(:samba, :wave, :word("now")),
  ]
  chain = run(sample_stage(), plan, shout("lion", :stands))
  expect chain.was_kept(plan[3]) and not chain.was_kept(plan[4])
}

test "the order in which promises were made doesn't matter" (stage: Stage, extra: List<Promise>) {
  plan = sample_plan() + extra
  forward = run(stage, plan, shout("lion", :gate))
  backward = run(stage, plan.reversed(), shout("lion", :gate))
  expect forward.beats.map(each => each.maam) == backward.beats.map(each => each.maam)
  expect plan.all(each => forward.was_kept(each) == backward.was_kept(each))
}

test "the marshal spoils a promise only if he has overheard it and notices its cue" {
  plan = sample_plan()
  (place, knows) = (each(Place.all), each(true, false))
  overheard = if knows { plan[0] } else { promise(:fatou, :clear(:steward), :word("tiger")) }
  chain = run(watched_stage(place, [overheard]), plan, shout("lion", :gate))
  is_spoiled = knows and place is :street | :gate | :yard
  expect chain.was_kept(plan[0]) and chain.beats[1].spoiled.has(plan[0]) == is_spoiled
  expect chain.maam() == if is_spoiled { :street } else { :ringside }
}

test "he's in time if he hears the word before its maker does, and too late if he hears it after" {
  plan = [
    promise(:yacine, :clear(:entourage), :word("lion")),
    promise(:pape, :shout("lion"), :word("lion")),
  ]
  var stage = watched_stage(:gate, plan[..1])
  stage.spots.put(:pape, :yard)
  expect run(stage, plan, shout("lion", :gate)).beats[2].spoiled == plan[..1]
  expect run(stage, plan, shout("lion", :stands)).beats[1].opened == [:entourage]
}

test "dust and banners hide a cue from him as from anyone" {
  plan = [promise(:pape, :wave, :word("lion")), promise(:yacine, :clear(:entourage), :any_wave)]
  (place, air, sees) = each(
    (Place.gate, arena.Air.clear, true),
    (Place.gate, arena.Air.dust, false),
    (Place.yard, arena.Air.clear, false),
  )
  chain = run(Stage { ..watched_stage(place, plan[1..]), air }, plan, shout("lion", :stands))
  expect chain.beats[2].spoiled.has(plan[1]) == sees
}

test "a spoiled song is sung at the entourage and is heard, but lowers no banners" {
  plan = [
    promise(:yacine, :clear(:entourage), :word("lion")),
    promise(:yacine, :wave, :song),
    promise(:fatou, :wave, :song),
    promise(:pape, :whistle, :wave(:yacine)),
  ]
  chain = run(watched_stage(:stands, plan[..1]), plan, shout("lion", :stands))
  expect chain.beats[1].spots.of(:yacine) == :yard
  expect chain.beats.all(each => each.open.is_empty())
  expect plan.map(each => chain.was_kept(each)) == [true, true, true, false]
  expect run(sample_stage(), plan, shout("lion", :stands)).was_kept(plan[3])
}

test "a spoiled promise neither shuts an open way nor holds it open" {
  spoiled = promise(:fatou, :clear(:steward), :clear(:steward))
  plan = [spoiled, promise(:pape, :whistle, :clear(:steward)), promise(:samba, :wave, :whistle)]
  chain = run(watched_stage(:gate, [spoiled]), plan, Spark { asked: [spoiled.task] })
  expect chain.beats[1].spoiled == [spoiled]
  expect chain.beats.map(each => each.open.has(:steward)) == [true, true, false]
}

test "another promise can open the way on the very same beat" {
  plan = [
    promise(:fatou, :clear(:steward), :any_wave),
    promise(:fatou, :clear(:steward), :wave(:awa)),
  ]
  waving = Spark { asked: [Task { who: :awa, deed: :wave }] }
  chain = run(watched_stage(:gate, plan[..1]), plan, waving)
  expect chain.beats[1].spoiled == plan[..1] and chain.beats[1].opened == [:steward]
}
