# Reviews

## 2027-01-09, at 9480629

One bug, which needs the record's file to be changed during a game. None in judging, scoring or
watching again.

### Bug: a save says nothing, and leaves a file that won't open

- **Input.** Start `tmp/main --seed 1 --record ann`. At the welcome page, run `echo >> ann` in
  another terminal. Press Enter twice, wait five seconds, press Space, B and A, and then Q and Y.
- **Right answer.** Either `ann` opens afterwards and has the catch, or the screen says "Not saved"
  and the game exits with 1. Rule 9 in NOTES.md has every result in the file, "and the file still
  opens", and README.md says that a failed save is shown.
- **What it did.** It showed "Well spotted!" with no "Not saved", and exited with 0. The next start
  said `can't use the record "ann": it isn't a whole record`, and exited with 1. So the learner
  plays on unwarned, and then has no record that opens.
- **Likewise** with `cp README.md ann` in place of the `echo`. There the save also wrote over the
  first 8,192 bytes of the copied document, so the file was neither a record nor the document.

### For the owner to decide

- **A record that's copied in during a game is lost.** With a game open on `ann`, I ran `cp bob ann`
  and made a catch. `ann` then had only the running game's results, without a word. That's how a
  backup is usually put back. NOTES.md protects only a record that's *moved* to the name.
- **A removed file isn't made again on quitting.** After a catch, `rm ann`, Q and Y exit with 0 and
  leave no file, though the game had the whole record. It's made again only if the record changes.
- **R turns a miss into a catch as well, if the move wronged two.** With `--seed 4`, let scene 1 say
  "You missed one: B should have waited for A". Press R and Enter, and at five seconds name B and C.
  That's "Well spotted!", and the record has a miss and a catch for the one move. Naming B and A is
  "Already counted". NOTES.md allows it, but with R it's easy, and it flatters "Recent catches". Up
  to a quarter of scenes have such a move, depending on the junction.
- **R avoids any miss.** With `--seed 1`, I let B pull out three times, pressing R at 9.5 seconds,
  and caught it on the fourth viewing: "Caught 1  Missed 0". The ticket implies this, but the record
  then can't show that the rule is weak.
- **"No violation there" can be said of two who had one.** With `--seed 1`, catch B and A, press R
  and Enter, and at five seconds name A and B. It's a wrong call, and neither the headline nor the
  explanation says that B did go out of turn.

### What I tried, and found right

- Every pair that could be named, every 0.7 seconds, in 60 scenes at each junction: 1.1 million
  calls. None panicked, every explanation fitted, and no letter on the map was ever hidden.
- 24 games of some 4,000 random keys each, with R, Q, practices and further lessons. None panicked
  or quit.
- 300 scenes for each junction and set of planned mistakes. The slowest took 0.14 seconds to make.
- On a real terminal: watching again after a catch and after a miss, a key pressed over and over, a
  stop and continue, shrinking and growing the window, and TERM, HUP and KILL after a miss and R.
- Records that were a folder, a pipe, empty, plain text, oddly named or behind a link. Two games on
  one file, also by a symbolic and a hard link. A file removed, cut short or moved over during a
  game. Seeds at the limits, and input or output that isn't a terminal.

### What's called proved

In a scratch copy, three slips together left all 116 claims proved: the referee naming the wrong
rule for a violation, a catch being counted under the wrong rule, and N starting a lesson without
what's owed. The program has none of them.

## 2027-01-09, at fc8d51a

A second look at the same code, where the first didn't go. One small bug, which loses no results.
The code hasn't changed, so the bug above is still open.

### Bug: a record with no results that's moved to the name is overwritten

- **Input.** Start `tmp/main --record bob` and press Q. Start `tmp/main --seed 1 --record ann`,
  where `ann` has some results. At the welcome page, run `mv bob ann` in another terminal. Press
  Enter twice, wait five seconds, press Space, B and A, and then Q and Y.
- **Right answer.** The file stays blank, the screen says "Not saved", and the game exits with 1.
  NOTES.md has: "If another record's file has been moved to its name, that's left alone, and the
  save fails."
- **What it did.** It showed no "Not saved" and exited with 0, and the moved file had all of Ann's
  old results, and the catch. So the fresh start is undone without a word. If that's acceptable,
  it's the line in NOTES.md that needs the exception.

### For the owner to decide

- **A second chance can be settled without its kind being caught.** Miss scene 1 of
  `--seed 1 --record ann`, and quit. Start `--seed 123 --record ann`, a second chance for Give way.
  At 15 seconds name D and E, which is a Turning right catch, and let the scene end. The same move
  broke Give way against F, but that's never shown. Now "Nothing is owed", and Give way has "0 of
  the last 1". NOTES.md allows it. With seeds 1 to 1,000 and a miss at the T-junction, 8 opening
  second chances for Give way can go like this, and 34 for Turning right.
- **A miss can be recorded that was never on the screen.** With `--seed 1`, I stopped the terminal's
  output a second into scene 1, for 14 seconds, as a stalled connection might. The traffic ran on,
  and the record had the miss before anything more was drawn. Rule 4 has it on the screen first, and
  the game does pause when the terminal is too small. Ctrl-S doesn't cause this.
- **A record behind a symbolic link isn't made again.** I removed the link's target during a game.
  Saves failed, with "Not saved" and exit code 1, so that run's record was lost. A link to a missing
  file is refused at the start too, though README.md says that a missing file begins a new record.
- **Backspace does nothing on a terminal that sends it as Ctrl-H.** Esc and freezing again still
  takes the name back.

### What I tried, and found right

- 40 learners over four runs each, in 2,653 scenes of lessons and practices, with catches, misses,
  swapped names, R and quitting. A model written from NOTES.md agreed on the counts, the last ten,
  the weakest rule, what's owed, the heading's numbers, and when and where each kind came back.
- 1,500 scenes at each junction. Nobody drove onto a crossing in use without a violation between the
  two, or stood on one. The longest took 65 seconds. In 25 at each, no two were drawn on one cell.
- Four games started at once on a missing file, 60 times: one got it each time. 600 kills at
  start-up left no short record, though some left a hidden `.saving~` file beside it.
- A save that a file size limit cut off partway: "Not saved", and then the miss once on quitting.
- Odd `--record` arguments, repeated options, six-figure counts, and all six kinds owed at once.
- 16 colors, `NO_COLOR` and `TERM=dumb`. With 16, the cycle lane's `┄` can't be seen, but its paint
  can. Terminals of 0 by 0, 1 by 1 and 900 by 300, and one closed with hangups ignored.
- Arrow keys and a paste while naming, and the six seconds by the clock.
