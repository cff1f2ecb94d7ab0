import ./samples { promise, sample_plan, sample_stage }

test "one word takes Maam all the way" {
  chain = run(sample_stage(), sample_plan(), shout("lion", :gate))
  expect chain.beats.map(each => each.maam) == [:street, :street, :gate, :yard, :tunnel, :ringside]
  expect sample_plan().all(each => chain.was_kept(each))
}

test "every link is needed" {
  var plan = sample_plan()
  _ = plan.remove(each(0..5))
  expect run(sample_stage(), plan, shout("lion", :gate)).maam() != :ringside
}

test "the wrong word, or the right one from too far away, moves nobody" {
  expect run(sample_stage(), sample_plan(), shout("tiger", :gate)).beats.size == 1
  expect run(sample_stage(), sample_plan(), shout("lion", :ringside)).beats.size == 1
}

test "two people who echo each other each shout once" {
  echoes = [
    promise(:awa, :shout("ping"), :word("pong")),
    promise(:fatou, :shout("pong"), :word("ping")),
  ]
  chain = run(sample_stage(), echoes, shout("ping", :gate))
  expect chain.beats.map(each => each.kept.size) == [0, 1, 1]
}

test "someone notices a cue from where an earlier promise took them" {
  plan = [
    promise(:pape, :whistle, :word("lion")),
    promise(:yacine, :clear(:entourage), :word("lion")),
    promise(:fatou, :shout("now"), :whistle),
    promise(:yacine, :wave, :word("now")),
    promise(:samba, :wave, :word("now")),
  ]
  chain = run(sample_stage(), plan, shout("lion", :stands))
  expect chain.was_kept(plan[3]) and not chain.was_kept(plan[4])
}

test "the order in which promises were made doesn't matter" (stage: Stage, extra: List<Promise>) {
  plan = sample_plan() + extra
  forward = run(stage, plan, shout("lion", :gate))
  backward = run(stage, plan.reversed(), shout("lion", :gate))
  expect forward.beats.map(each => each.maam) == backward.beats.map(each => each.maam)
  expect plan.all(each => forward.was_kept(each) == backward.was_kept(each))
}
