# Reviews

## 2027-01-07, after `undo` (c0ec33a)
One small bug, in reading a friend's sentence. None in moving, tying, undoing or winning.

### What I tried
- About 9,700 random games through the built program, against a separate model written from
  NOTES.md: 374,000 commands, with 54,000 undos, on 1 to 19 strips, many of them identical. Every
  picture, refusal, win and count agreed, and hints and guesses finished every game. Each hint was
  checked against rules 5 and 8, but the model doesn't predict which join it picks.
- The friend's prompt on a pseudo-terminal: editing keys, pastes of one and two lines, 9,000
  characters, typing ahead, Ctrl-C, Ctrl-D, Ctrl-Z, a signal, and output through a pipe.
- Sentences with accents, emoji, other alphabets, bad bytes, one letter, or the name of a command.
- Odd commands and options, and the program piped into itself.
- A million letters, on 2 and on 19 strips. The deal and 22 commands take about 3 seconds at most.

### Bugs
1. **Some symbols that are made of letters are left out of a friend's sentence, with no warning.**
   - Input: `friend`, then `Send an 🆘 now`, then `reveal`.
   - Right answer: carve SENDANSOSNOW, or refuse the sentence. NOTES.md says that a symbol that's
     made of letters "is carved as those letters, or else refused", and SPEC.md that the strips hold
     every letter position. `I am 🄾🄺` is carved as IAMOK, and `I am 🅾🅺` is refused.
   - What it did: carved SENDANNOW, and showed "Send an 🆘 now" at the end. The friend sees neither
     their typing nor a message, and the player gets a sentence with a word missing.
   - Likewise `I am 🆗` is IAM, `type 🆎 blood` is TYPEBLOOD, and `🇭 🇪 🇱 🇱 🇴 there` is THERE. The same
     goes for 🆊 to 🆘, 🆚, 🆥 to 🆧, 🆪 to 🆬 and 🇦 to 🇿. (Two of those last ones together make a flag,
     which could fairly be dropped.)

### For the owner to decide
These aren't counted as bugs, but each could hurt a player.

1. **A hint can put a slip beyond the reach of `undo`.** This is the open question in NOTES.md. With
   `--seed 1`, type `9 5 7 2 6 4 8 3 1`, which is one move from the right order. Spoil it with
   `8 1 2 3 4 5 6 7 9`, and type `hint`. Now `undo` is refused, and the good order has to be rebuilt
   by hand, which is what the ticket set out to prevent. Nothing warns of that before the hint. In
   my random games, about one `undo` in seven that had a step to take back was refused this way.
2. **A hint can cut a tie that's part of a winning order, though no strips are identical.** With
   `--seed 33 --strips 18`, type `tie 4 14` and `hint`, and it cuts that tie. Yet with the right
   guesses, `4 14 18 9 7 16 10 11 1 2 5 8 17 15 6 12 3 13` wins, since the reading passes over the
   gap in its last line. Rule 5 holds only if a "right" tie means one from the unbroken stone. Should
   it mean one from any order that wins? Of the program's own stones, I found this on just this one.
3. **With identical strips, a hint can cut a right tie.** NOTES.md allows this. With
   `--seed 1 --strips 11` and the friend's sentence `abracadabra`, type `tie 4 11`, which makes AD.
   The fourth hint cuts it, only to make AD again from strips 8 and 11.
4. **Work can be lost at one stroke.** `new` and `reveal` don't ask, and `undo` can't take them back.
   Ctrl-C or Ctrl-Z at the friend's prompt ends the program, and the stone in play goes with it.
   NOTES.md allows all of these.
5. **Some everyday sentences are refused, and the message names a hidden character.** `cœur`,
   `Hawaiʻi` and `STRAẞE` are refused, though `straße` is carved. `secret 1` shows the player the 1.
   Braille goes the other way: `⠓⠑⠇⠇⠕ there` is carved as THERE, where other alphabets are refused.
