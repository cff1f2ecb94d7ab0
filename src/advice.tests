import ./cast { Helper, Obstacle }
import ./helpers { read_line }

test "each way that a solution words a promise is read back as that promise" {
  var cues: List<Cue> = [
    :word("lion"),
    :wave(:pape),
    :any_wave,
    :whistle,
    :song,
    :drum,
    :maam_coming,
  ]
  cues += Obstacle.all.map(obstacle => Cue.clear(obstacle))
  cues += [:maam_at(:gate), :maam_at(:yard), :maam_at(:tunnel)]
  var tasks: List<(Helper, Deed)> = [(:awa, :bring), (:pape, :whistle), (:samba, :wave)]
  tasks += Obstacle.all.map(obstacle => (obstacle.opener, Deed.clear(obstacle)))

  for (who, deed) in tasks {
    for cue in cues {
      // Nobody can be cued by their own deed, or by Maam before she's been fetched.
      is_own = cue is :clear(obstacle) and deed == :clear(obstacle) or (cue, who) == (:drum, :mbaye)
      if is_own or (deed == :bring and cue is :maam_coming | :maam_at(_)) { continue }
      act = Act.ask(who, [:on_cue(deed, cue)])
      for line in phrasings(act) { expect (line, read_line(line)) == (line, :act(act)) }
    }
  }
}
