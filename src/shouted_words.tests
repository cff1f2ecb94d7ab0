import ./drums

fn askers_that_take(line: Str) -> List<Asker> {
  words = drums.words_of(line)
  Asker.all.filter(asker => is_shouted(words, words.size - 1, asker))
}

test askers_that_take {
  "lion"                  => []
  "wave lion"             => []
  "shout lion"            => [:key_word, :cue_end, :reason, :second_name, :negative, :comma]
  "shout call shout lion" => [:key_word, :cue_end, :reason, :second_name, :negative, :comma]
  "shout call lion"       => [:negative, :comma]
  "the drum call lion"    => [:negative, :comma]
  "shout the word lion"   => [:cue_end, :reason, :second_name, :negative, :comma]
  "hear the word lion"    => [:cue_end, :second_name, :negative, :comma]
  "shout out lion"        => [:cue_end, :reason]
  "come out lion"         => [:cue_end]
}
