// The drums: how many words fit into each turn, and what counts as a word.
import text_search
import unicode

pub const last_turn = 10

pub type Turn = Int where 1 <= it <= last_turn

pub table word_limit(turn: Turn) -> Size {
  1    => 16
  2    => 14
  3    => 12
  4    => 9
  5    => 7
  6    => 5
  7    => 4
  8    => 3
  9    => 2
  else => 1
}

// Every turn has less room than the one before, and the last has room for just one word.
claim every turn: Turn {
  if turn < last_turn { word_limit(turn + 1) < word_limit(turn) }
}

claim word_limit(last_turn) == 1

// A slowed turn has two more words. But even then the drums never give more than on the turn
// before, and the last turn has just one.
pub fn slowed_limit(turn: Turn) -> Size {
  if turn == last_turn { return word_limit(turn) }
  wanted = word_limit(turn) + 2
  if turn == 1 { wanted } else { min(wanted, word_limit(turn - 1)) }
}

// Returns a line's words, in lower case and without accents. Punctuation separates words as a space
// does, so that hyphens can't pack a sentence into one. An apostrophe is the exception.
pub fn words_of(line: Str) -> List<Text> {
  folded = text_search.fold(line).replace("’", "'")
  unicode.split_where(folded, is_separator)
    .map(word => word.trim_suffix("'s").replace("'", ""))
    .filter(word => not word.is_empty())
}

fn is_separator(c: Char) -> Bool {
  c != '\'' and (c.is_space() or unicode.is_punctuation_or_symbol(c) or not unicode.is_printable(c))
}

// Draws two strokes of the sabar, with a dot between them for each word that fits.
pub fn banner(turn: Turn, limit: Size) -> Text {
  "[Turn {turn} of {last_turn}]  GIN {". ".repeat(limit)}TAN  {limit.with_noun("word", "words")}"
}

expect words_of("  Ask Awa,  please! ") == ["ask", "awa", "please"]
expect words_of("awa-bring_when.clear") == ["awa", "bring", "when", "clear"]
expect words_of("the gate’s clear, Ma'am") == ["the", "gate", "clear", "maam"]
expect words_of("'GAÏNDÉ'") == ["gainde"]
expect words_of(" ... ' ").is_empty()
expect banner(8, 3) == "[Turn 8 of 10]  GIN . . . TAN  3 words"
expect banner(10, 1) == "[Turn 10 of 10]  GIN . TAN  1 word"
