# Reviews

## 2027-01-07, after `undo` (c0ec33a)
One small bug, in reading a friend's sentence. None in moving, tying, undoing or winning.

### What I tried
- About 9,700 random games through the built program, against a separate model written from
  NOTES.md: 374,000 commands, with 54,000 undos, on 1 to 19 strips, many of them identical. Every
  picture, refusal, win and count agreed, and hints and guesses finished every game. Each hint was
  checked against rules 5 and 8, but the model doesn't predict which join it picks.
- The friend's prompt on a pseudo-terminal: editing keys, pastes of one and two lines, 9,000
  characters, typing ahead, Ctrl-C, Ctrl-D, Ctrl-Z, a signal, and output through a pipe.
- Sentences with accents, emoji, other alphabets, bad bytes, one letter, or the name of a command.
- Odd commands and options, and the program piped into itself.
- A million letters, on 2 and on 19 strips. The deal and 22 commands take about 3 seconds at most.

### Bugs
1. **Some symbols that are made of letters are left out of a friend's sentence, with no warning.**
   - Input: `friend`, then `Send an 🆘 now`, then `reveal`.
   - Right answer: carve SENDANSOSNOW, or refuse the sentence. NOTES.md says that a symbol that's
     made of letters "is carved as those letters, or else refused", and SPEC.md that the strips hold
     every letter position. `I am 🄾🄺` is carved as IAMOK, and `I am 🅾🅺` is refused.
   - What it did: carved SENDANNOW, and showed "Send an 🆘 now" at the end. The friend sees neither
     their typing nor a message, and the player gets a sentence with a word missing.
   - Likewise `I am 🆗` is IAM, `type 🆎 blood` is TYPEBLOOD, and `🇭 🇪 🇱 🇱 🇴 there` is THERE. The same
     goes for 🆊 to 🆘, 🆚, 🆥 to 🆧, 🆪 to 🆬 and 🇦 to 🇿. (Two of those last ones together make a flag,
     which could fairly be dropped.)

### For the owner to decide
These aren't counted as bugs, but each could hurt a player.

1. **A hint can put a slip beyond the reach of `undo`.** This is the open question in NOTES.md. With
   `--seed 1`, type `9 5 7 2 6 4 8 3 1`, which is one move from the right order. Spoil it with
   `8 1 2 3 4 5 6 7 9`, and type `hint`. Now `undo` is refused, and the good order has to be rebuilt
   by hand, which is what the ticket set out to prevent. Nothing warns of that before the hint. In
   my random games, about one `undo` in seven that had a step to take back was refused this way.
2. **A hint can cut a tie that's part of a winning order, though no strips are identical.** With
   `--seed 33 --strips 18`, type `tie 4 14` and `hint`, and it cuts that tie. Yet with the right
   guesses, `4 14 18 9 7 16 10 11 1 2 5 8 17 15 6 12 3 13` wins, since the reading passes over the
   gap in its last line. Rule 5 holds only if a "right" tie means one from the unbroken stone. Should
   it mean one from any order that wins? Of the program's own stones, I found this on just this one.
3. **With identical strips, a hint can cut a right tie.** NOTES.md allows this. With
   `--seed 1 --strips 11` and the friend's sentence `abracadabra`, type `tie 4 11`, which makes AD.
   The fourth hint cuts it, only to make AD again from strips 8 and 11.
4. **Work can be lost at one stroke.** `new` and `reveal` don't ask, and `undo` can't take them back.
   Ctrl-C or Ctrl-Z at the friend's prompt ends the program, and the stone in play goes with it.
   NOTES.md allows all of these.
5. **Some everyday sentences are refused, and the message names a hidden character.** `cœur`,
   `Hawaiʻi` and `STRAẞE` are refused, though `straße` is carved. `secret 1` shows the player the 1.
   Braille goes the other way: `⠓⠑⠇⠇⠕ there` is carved as THERE, where other alphabets are refused.

## 2027-01-07, a second look (ba909d2)
Two small bugs: one in a hint on a stone with identical strips, and one at the friend's prompt. The
code hasn't changed since the review above, so its bug is still there.

### What I tried
- Which joins a hint keeps, which the last review's model left out. In about 7,000 games with 28,000
  hints, the player made only ties that could all stand in one solution, and a search of the
  solutions judged each cut. That took in all 40 sentences at every width. Then 17,000 short games
  on stones with identical strips, each of hints, one long right tie and another hint.
- At the friend's prompt: Esc, Alt-Backspace, Home, Delete, Tab, control keys, a resized window, a
  stop and a continue, a hang-up, `TERM=dumb`, and input from a pipe. Ctrl-Z and `fg` during a game.
- About 55 more odd sentences, with numerals, ligatures, invisible characters and other scripts.
- Closed and full standard streams, 200,000 steps all undone, and 100,000 `new`s. Each took under
  3 seconds.
- The owner's cases. Those in ticket.jsonl and turns.jsonl match, and those in examples.jsonl differ
  only by the help's new line.

### Bugs
1. **A hint can break the longest right run on the table, though it fits with every `=`.**
   - Input: with `--seed 1433 --strips 17`, type `friend`, `the cat sat on the mat`, `hint`,
     `tie 5 15 7 14 1 4 10 3` and `hint`. The first hint ties TH as `17=2`. The tie is THECATSA.
   - Right answer: keep THECATSA. NOTES.md lets a hint cut a right `+`, but only by a solution "which
     has every `=` and places the longest runs first". This run is the longest by far, and there's
     such a solution: in place of the second hint, `5 15 7 14 1 4 10 3 9 8 12 17 2 6 16 11 13` wins,
     with every tie intact.
   - What it did: said "It cut your tie between strips 15 and 7", and tied ECATSA to the other TH.
     The same letters are joined as before, so the player pays a hint and is no nearer. `undo` is
     then refused.
   - Likewise with `--seed 1363 --strips 13`: `friend`, `to be or not to be`, `hint`,
     `tie 1 3 12 9 13 11 10 4` and `hint` cuts EORNOTTO, though `6 8 1 3 12 9 13 11 10 4 7 2 5` wins.
   - It's rare: 38 of 13,600 short games on friends' sentences, and none of 3,700 on the program's
     own. The stone can still be won.
2. **After a stray Esc, a friend's sentence that goes on with a capital O loses two letters.**
   - Input: on a terminal, type `friend`. Press Esc, wait ten seconds, and type `Once upon a time`.
   - Right answer: carve ONCEUPONATIME, or refuse the line. SPEC.md says that the strips hold every
     letter position. Esc and then `The ox` is carved whole.
   - What it did: took the sentence as "ce upon a time". The friend sees neither their typing nor a
     message.

### For the owner to decide
1. **A hint can cut a right tie on the program's own stones too.** This adds to case 3 above. Ten of
   the 720 pairs of sentence and width have identical strips, all at 16 strips or more. With
   `--seed 1127 --strips 18`, type `tie 8 2`, `tie 14 17` and three hints. The third cuts `8+2`, which
   is right, and keeps `7 8`, which was only dealt that way. Should a tie outweigh an untied pair?
2. **A friend's corrections can garble the sentence unseen.** The arrows and Home are ignored, and
   Alt-Backspace deletes one character. `the ox plws`, Left twice and `o` gives "the ox plwso". The
   friend never gets to check it, and the player then has to restore the slip exactly.
3. **Emoji made of digits are dropped, where digits are refused.** `The top 🔟 hits` is carved as
   THETOPHITS, and `I am 💯 sure` as IAMSURE. NOTES.md can be read either way.
4. **"It won't be shown" holds only if the input is the terminal itself.** With `cat | tmp/main`, the
   program says that, and the friend's sentence appears as it's typed.
5. **A friend's stone changes the rest of a seeded series.** With `--seed 1`, `new` gives the same
   sentence after a friend's stone as without one, but with another shuffle and other worn letters.
