# Reviews

## 2027-01-07, at 0e28218

### What I tried
- All 99 evenings by their own `solution`, with `hint` on turns 9 and 10 and after the end. All were
  won, and the slowest took about two seconds to deal and solve.
- 386 hints on part-made plans, each then followed. The ending always said what the hint had.
- 200 runs of 300 commands (`slow`, `undo`, `again`, lines at the limit and one word over) against a
  separate model. The prompt's turn, dots and count always agreed.
- 600,000 jumbles of the parser's own words, with no panic and no slow line. Also bad options, a
  folder as input, a last line with no newline, a full disk, and the game piped into itself.
- About 300 sentences written by hand. All the bugs came from these: a line is misread and spends a
  turn. The reply shows what was done, and `undo` takes it back.

### Bugs, worst first
Each is on turn 1 of evening 1. "The rest" is `fatou distract lion`, `awa bring lion`,
`yacine sing clear`, `mbaye drum wave`, `wait` three times, `go gate` and `lion`.

1. **A wait that mentions a place walks me there.**
   - Input: `wait until the gate is clear`, or `wait for the tunnel to clear`.
   - Right: I stay in the street, or it's refused for free. I asked to wait, and the place is only
     what I'm waiting on. The project's own tests list the first line among the waits.
   - Got: "You're at the gate", or "You're in the tunnel". On evening 10 the marshal follows me there.
     `wait until the entourage leaves the yard` is refused as pushing into their prayers, and on
     turn 4 it walks me to the yard.
2. **Saying where someone else is moves the helper there for the evening.**
   - Input: `Pape, wave to Fatou in the yard when the gate is clear`.
   - Right: just the promise to wave. It's Fatou who will be in the yard, and I asked for no post.
     Without "in the yard", the rest wins.
   - Got: "Pape will wait in the yard from now on", and the rest loses. So too with the cue first, in
     `Awa, when I shout lion, wave to Pape in the stands`.
3. **Words after the cue replace it.**
   - Input: `Pape, wave when the gate is clear, because Mbaye will drum`.
   - Right: he waves when he sees the gate clear, since NOTES.md says that a reason after a cue is
     passed over. With "so" for "because" he does, and the rest wins.
   - Got: "Pape will wave when he hears Mbaye's drum call", and the rest loses.
   - Likewise `Pape, wave when the gate is clear, with your scarf` waits for "someone wave", and loses.
     `Pape, when the gate is clear, wave, with your scarf` wins, so this breaks rule 7.
4. **A cue isn't about its subject,** though NOTES.md says that it is.
   - Input: `Yacine, sing when Maam walks through the open gate`.
   - Right: "when she sees Maam at the gate", as it is without "open".
   - Got: "when she sees the gate clear", which comes even if Maam doesn't.
   - `Pape, whistle when Maam is clear of the tunnel` waits for "the entourage make way". It should be
     refused, as `is past the gate` and `is clear of the steward` are.
   - `Mbaye, drum when someone waves to Awa` waits for Awa's wave, and not for anyone's.
5. **Of two cues for one deed, a new word is dropped.**
   - Input: `Pape, repeat tiger when I shout lion`, or `Pape, wave on tiger when I shout lion`.
   - Right: a free refusal. NOTES.md makes a word after "repeat" or "on" a cue, and refuses two cues
     for one deed. In `Pape, when I shout lion, whistle and wave on tiger`, TIGER is the wave's cue.
   - Got: "Pape will shout LION when he hears the word LION", and "Pape will wave when he hears the
     word LION". The first has him shout a word that I never asked him to.
6. **One reply gives a helper two posts.**
   - Input: `Pape, go to the stands and wait there`.
   - Right: he's said to wait in the stands, which is where he goes.
   - Got: "You find Pape in the tunnel. Pape will wait in the stands from now on. Pape will wait here
     from now on." The last sentence is false.

### For the owner to decide
These look deliberate, or are named in README.md or NOTES.md, but each can cost a player something.
- `slow` adds one word on turns 7 to 9, where the ticket says two, with the usual answer, and is used
  up. On turn 10 it's refused. This is the open question in NOTES.md.
- `ask Mbaye to slow the beat` and `ask Mbaye to draw out the beat` spend a turn on drumming the crowd
  apart. The ticket says that "slow" means nothing in a longer line, but these are how `help` puts it.
  `Mbaye, next drum` does the same.
- `Pape, cancel the whistle` has him whistle at once, and his promise stands. `Mbaye, stop the drum`
  has him drum. `Pape, forget the last one` releases every promise.
- Unknown words about Maam or an obstacle are a deed, even with no comma or cue before them.
  `Awa, watch for Maam and wave when I shout lion` promises to bring her in, and
  `Fatou, leave the steward alone when I shout lion` promises to distract him.
- `Pape, when Maam comes, wait a moment, then wave` drops the delay, as README.md says. It also posts
  him where he stands, which README.md doesn't say.
- `Pape, wave when Maam comes, Yacine sings` drops the first cue, `when Maam leaves the yard for the
  tunnel` means the yard, and `Fatou, wave, flirt with the steward when lion` drops the second deed.
- The closing prompt offers "NEXT evening", but `next evening` answers "This evening is over."

## 2027-01-07, at c809809
A second look at the same code. The bugs above are still open, and aren't repeated here.

### What I tried
- 29,700 random games over all 99 evenings, against a separate model of the rules. It checked who is
  said to act where on each beat, the rehearsals, the marshal's walk, when he's said to overhear, and
  the ending's spoiled and unkept promises. They always agreed, but only four of the games were wins.
- 17,480 lines that put 92 deeds with 38 cues in five orders. No two orders made different promises.
- Cue words in other scripts, cue words that the parser also uses, odd last words, lines of several
  megabytes, 20,000 `undo`s, `next` round the whole season, and play at a terminal. Nothing crashed or
  was slow.
- About 500 lines by hand, with two people, my own plans, walks, posts, or no cue in them. These gave
  bugs 1 to 7. Each spends a turn, the reply shows what was done, and `undo` takes it back.

### Bugs, worst first
Each is on turn 1 of evening 1. "The rest" is `pape wave clear`, `fatou distract lion`,
`awa bring lion`, `yacine sing clear`, `mbaye drum wave`, `wait` twice, `go gate` and `lion`.

1. **After a comma, a second helper's order is given to the first.**
   - Input: `awa stay, pape stands`, or `Pape, go to the stands, Awa go to the gate`.
   - Right: "There's time to talk to only one person in a turn", as it is with "and". NOTES.md says
     that a comma between two deeds is heard as "and".
   - Got: "Awa will wait in the stands from now on", though I told her to stay. The second line posts
     Pape at the gate. The rest loses after either, and wins after `awa stay` or `Pape, go to the stands`.
2. **What I say that I'll do is done by the helper.**
   - Input: `Pape, go to the stands while I go to the gate`.
   - Right: Pape waits in the stands, or it's refused for free. Nobody asked him to go to the gate.
   - Got: he's said to wait in the stands and then at the gate. He stays at the gate, and the rest loses.
   - So too `Awa, stay with Maam while I go to the gate` sends her to the gate, and `Pape, when Maam
     comes, wave, and I will shout go` has him promise to shout GO.
3. **A post or a walk ends at a place that I said to avoid or pass.**
   - Input: `Pape, stay out of the tunnel`.
   - Right: a free refusal, as for other negatives, and as for `Pape, move out of the tunnel`.
   - Got: "You find Pape in the tunnel. Pape will wait here from now on." The rest loses.
   - `walk down the street to the gate` leaves me in the street, `go up the tunnel to ringside` ends in
     the tunnel, and `Pape, go down the tunnel to the yard` posts him there. NOTES.md says that a walk
     doesn't end at a place that it passes, and with "through" it doesn't.
4. **In a request with no cue, the deed's own words become one.**
   - Input: `Mbaye, drum the crowd apart`, which is how the game itself says that deed.
   - Right: he drums at once. NOTES.md says that a request with no cue isn't a promise.
   - Got: "Mbaye will drum the crowd apart when he hears the word APART."
   - `Yacine, sing the entourage aside` waits for ASIDE, and `Pape, wave your scarf` for "someone wave".
     `Awa, bring Maam to the yard` waits until she sees Maam in the yard, though `to the gate` is done
     at once.
5. **"Now" before a verb is dropped, and the cue's side then changes the promises.** This breaks rule 7.
   - Input: `Pape, when I shout lion, whistle and now wave`.
   - Right: one promise, and a wave at once, as from `Pape, whistle when I shout lion and now wave`.
     NOTES.md says that a cue isn't for a deed that says "now".
   - Got: two promises, and no wave. So too from `Pape, now wave, then whistle when I shout lion`.
6. **A signal that's mine or a stranger's is taken for a helper's.**
   - Input: `Awa, wave when you hear me whistle`, or `Pape, whistle when you see me wave`.
   - Right: "Your arms are full", as for `when I whistle` and `when I wave`. A cue is about its subject.
   - Got: "when she hears Pape's whistle", and "when he sees someone wave". `when the referee whistles`
     and `when Fatou whistles` wait for Pape too.
7. **A second walk is dropped.**
   - Input: `go to the gate then go to the yard`.
   - Right: a free refusal. README.md says that two acts of my own are refused, and not half done.
   - Got: I walk to the gate, and nothing is said of the yard.
8. **Awa is told as fetching Maam from the bench after Maam has left it.**
   - Input: `awa bring clear`, and then the rest, so that Awa has promised on two cues.
   - Right: on beat 3 she already has Maam on her arm, at the gate.
   - Got: beat 2 ends "Maam walks through the gate". Beat 3 has "Awa, at the gate, sees the gate clear.
     She hurries to the bench and gives Maam her arm", and then "Maam crosses the yard". The outcome
     is right.

### For the owner to decide
- `hint` can show a winning plan as lost. It leaves out the entourage's last place, even while I can
  still get there first. On evening 3, type `fatou distract lion`, `awa bring clear`, `yacine sing and
  wave when maam comes` and `mbaye drum wave`. `hint` then offers only a losing shout from the street,
  but `go tunnel`, four waits and `lion` win.
- A post before the verb is passed over in `Awa, from the stands, wave when the gate is clear` and
  `pape stands wave lion`. `wave from the stands` is a post.
- A reason after a post is a deed. `Awa, wait at the gate so you can hear me shout lion` also has her
  shout LION at once.
- Some negatives get through: `when the drums stop` and `when the song is over` mean when they begin,
  though "stops" and "ends" are refused. So does `don´t whistle`, typed with an accent or a backtick.
- Once NOW or SALIOU is agreed, `awa bring now` and `awa bring saliou` are promises. With `maam` before
  the word they're done at once, unlike `awa bring maam lion`.
- `Fatou, go to the gate and distract the steward when I shout lion` is refused, because she "has her
  own errands". `map` says that she goes to the gate to do it.
