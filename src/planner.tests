import ./evening { Round }

test "the first evening takes five favors" {
  acts = plan(evening.first()) else panic("no plan")
  expect acts.count(act => act is :ask(..)) == 5
}

test "the check rejects a plan that's short, long, refused or wrong" {
  tonight = evening.first()
  acts = plan(tonight) else panic("no plan")
  expect not wins(tonight, acts[..9])
  expect not wins(tonight, acts + [:wait])
  expect not wins(tonight, acts[..8] + [:go(:tunnel), :shout(last_word)])
  expect not wins(tonight, acts[..9] + [:shout("tiger")])
}

test "there's no plan if nobody can get a cue to the drummer" {
  var tonight = Evening { ..evening.first(), air: :dust }
  for who in [Helper.fatou, Helper.yacine, Helper.samba] {
    tonight.rounds[Int(who)] = Round { start: :gate }
  }

  expect plan(tonight) is none
}
