# Reviews

## 2027-01-09, at 9480629

One bug, which needs the record's file to be changed during a game. None in judging, scoring or
watching again.

### Bug: a save says nothing, and leaves a file that won't open

- **Input.** Start `tmp/main --seed 1 --record ann`. At the welcome page, run `echo >> ann` in
  another terminal. Press Enter twice, wait five seconds, press Space, B and A, and then Q and Y.
- **Right answer.** Either `ann` opens afterwards and has the catch, or the screen says "Not saved"
  and the game exits with 1. Rule 9 in NOTES.md has every result in the file, "and the file still
  opens", and README.md says that a failed save is shown.
- **What it did.** It showed "Well spotted!" with no "Not saved", and exited with 0. The next start
  said `can't use the record "ann": it isn't a whole record`, and exited with 1. So the learner
  plays on unwarned, and then has no record that opens.
- **Likewise** with `cp README.md ann` in place of the `echo`. There the save also wrote over the
  first 8,192 bytes of the copied document, so the file was neither a record nor the document.

### For the owner to decide

- **A record that's copied in during a game is lost.** With a game open on `ann`, I ran `cp bob ann`
  and made a catch. `ann` then had only the running game's results, without a word. That's how a
  backup is usually put back. NOTES.md protects only a record that's *moved* to the name.
- **A removed file isn't made again on quitting.** After a catch, `rm ann`, Q and Y exit with 0 and
  leave no file, though the game had the whole record. It's made again only if the record changes.
- **R turns a miss into a catch as well, if the move wronged two.** With `--seed 4`, let scene 1 say
  "You missed one: B should have waited for A". Press R and Enter, and at five seconds name B and C.
  That's "Well spotted!", and the record has a miss and a catch for the one move. Naming B and A is
  "Already counted". NOTES.md allows it, but with R it's easy, and it flatters "Recent catches". Up
  to a quarter of scenes have such a move, depending on the junction.
- **R avoids any miss.** With `--seed 1`, I let B pull out three times, pressing R at 9.5 seconds,
  and caught it on the fourth viewing: "Caught 1  Missed 0". The ticket implies this, but the record
  then can't show that the rule is weak.
- **"No violation there" can be said of two who had one.** With `--seed 1`, catch B and A, press R
  and Enter, and at five seconds name A and B. It's a wrong call, and neither the headline nor the
  explanation says that B did go out of turn.

### What I tried, and found right

- Every pair that could be named, every 0.7 seconds, in 60 scenes at each junction: 1.1 million
  calls. None panicked, every explanation fitted, and no letter on the map was ever hidden.
- 24 games of some 4,000 random keys each, with R, Q, practices and further lessons. None panicked
  or quit.
- 300 scenes for each junction and set of planned mistakes. The slowest took 0.14 seconds to make.
- On a real terminal: watching again after a catch and after a miss, a key pressed over and over, a
  stop and continue, shrinking and growing the window, and TERM, HUP and KILL after a miss and R.
- Records that were a folder, a pipe, empty, plain text, oddly named or behind a link. Two games on
  one file, also by a symbolic and a hard link. A file removed, cut short or moved over during a
  game. Seeds at the limits, and input or output that isn't a terminal.

### What's called proved

In a scratch copy, three slips together left all 116 claims proved: the referee naming the wrong
rule for a violation, a catch being counted under the wrong rule, and N starting a lesson without
what's owed. The program has none of them.
