# Reviews

## 2027-01-07, at 0e28218

### What I tried
- All 99 evenings by their own `solution`, with `hint` on turns 9 and 10 and after the end. All were
  won, and the slowest took about two seconds to deal and solve.
- 386 hints on part-made plans, each then followed. The ending always said what the hint had.
- 200 runs of 300 commands (`slow`, `undo`, `again`, lines at the limit and one word over) against a
  separate model. The prompt's turn, dots and count always agreed.
- 600,000 jumbles of the parser's own words, with no panic and no slow line. Also bad options, a
  folder as input, a last line with no newline, a full disk, and the game piped into itself.
- About 300 sentences written by hand. All the bugs came from these: a line is misread and spends a
  turn. The reply shows what was done, and `undo` takes it back.

### Bugs, worst first
Each is on turn 1 of evening 1. "The rest" is `fatou distract lion`, `awa bring lion`,
`yacine sing clear`, `mbaye drum wave`, `wait` three times, `go gate` and `lion`.

1. **A wait that mentions a place walks me there.**
   - Input: `wait until the gate is clear`, or `wait for the tunnel to clear`.
   - Right: I stay in the street, or it's refused for free. I asked to wait, and the place is only
     what I'm waiting on. The project's own tests list the first line among the waits.
   - Got: "You're at the gate", or "You're in the tunnel". On evening 10 the marshal follows me there.
     `wait until the entourage leaves the yard` is refused as pushing into their prayers, and on
     turn 4 it walks me to the yard.
2. **Saying where someone else is moves the helper there for the evening.**
   - Input: `Pape, wave to Fatou in the yard when the gate is clear`.
   - Right: just the promise to wave. It's Fatou who will be in the yard, and I asked for no post.
     Without "in the yard", the rest wins.
   - Got: "Pape will wait in the yard from now on", and the rest loses. So too with the cue first, in
     `Awa, when I shout lion, wave to Pape in the stands`.
3. **Words after the cue replace it.**
   - Input: `Pape, wave when the gate is clear, because Mbaye will drum`.
   - Right: he waves when he sees the gate clear, since NOTES.md says that a reason after a cue is
     passed over. With "so" for "because" he does, and the rest wins.
   - Got: "Pape will wave when he hears Mbaye's drum call", and the rest loses.
   - Likewise `Pape, wave when the gate is clear, with your scarf` waits for "someone wave", and loses.
     `Pape, when the gate is clear, wave, with your scarf` wins, so this breaks rule 7.
4. **A cue isn't about its subject,** though NOTES.md says that it is.
   - Input: `Yacine, sing when Maam walks through the open gate`.
   - Right: "when she sees Maam at the gate", as it is without "open".
   - Got: "when she sees the gate clear", which comes even if Maam doesn't.
   - `Pape, whistle when Maam is clear of the tunnel` waits for "the entourage make way". It should be
     refused, as `is past the gate` and `is clear of the steward` are.
   - `Mbaye, drum when someone waves to Awa` waits for Awa's wave, and not for anyone's.
5. **Of two cues for one deed, a new word is dropped.**
   - Input: `Pape, repeat tiger when I shout lion`, or `Pape, wave on tiger when I shout lion`.
   - Right: a free refusal. NOTES.md makes a word after "repeat" or "on" a cue, and refuses two cues
     for one deed. In `Pape, when I shout lion, whistle and wave on tiger`, TIGER is the wave's cue.
   - Got: "Pape will shout LION when he hears the word LION", and "Pape will wave when he hears the
     word LION". The first has him shout a word that I never asked him to.
6. **One reply gives a helper two posts.**
   - Input: `Pape, go to the stands and wait there`.
   - Right: he's said to wait in the stands, which is where he goes.
   - Got: "You find Pape in the tunnel. Pape will wait in the stands from now on. Pape will wait here
     from now on." The last sentence is false.

### For the owner to decide
These look deliberate, or are named in README.md or NOTES.md, but each can cost a player something.
- `slow` adds one word on turns 7 to 9, where the ticket says two, with the usual answer, and is used
  up. On turn 10 it's refused. This is the open question in NOTES.md.
- `ask Mbaye to slow the beat` and `ask Mbaye to draw out the beat` spend a turn on drumming the crowd
  apart. The ticket says that "slow" means nothing in a longer line, but these are how `help` puts it.
  `Mbaye, next drum` does the same.
- `Pape, cancel the whistle` has him whistle at once, and his promise stands. `Mbaye, stop the drum`
  has him drum. `Pape, forget the last one` releases every promise.
- Unknown words about Maam or an obstacle are a deed, even with no comma or cue before them.
  `Awa, watch for Maam and wave when I shout lion` promises to bring her in, and
  `Fatou, leave the steward alone when I shout lion` promises to distract him.
- `Pape, when Maam comes, wait a moment, then wave` drops the delay, as README.md says. It also posts
  him where he stands, which README.md doesn't say.
- `Pape, wave when Maam comes, Yacine sings` drops the first cue, `when Maam leaves the yard for the
  tunnel` means the yard, and `Fatou, wave, flirt with the steward when lion` drops the second deed.
- The closing prompt offers "NEXT evening", but `next evening` answers "This evening is over."
