# Notes

## Rules that must always hold
1. Nobody is blamed unless their path crossed that of someone who had priority and was close enough
   to be affected.
2. If I name a real violation I get the credit, once, whether or not the scene planned it, and
   however often I watch it. I'm never told "No violation there" about two who have had one in this
   viewing.
3. Two road users are never each told to wait for the other. Priority may change hands with the
   lights, but at any one freeze, the two verdicts on a pair agree.
4. Everything that I need to judge a violation was on the screen before it happened. README.md gives
   the one limit, which is a stalled terminal.
5. A kind of mistake that I missed comes back before the lesson or the practice that I missed it in
   ends. It stops being owed only if I caught that kind in its second chance, and never because I
   quit.
6. Road users who aren't making a mistake keep to the rules, and nobody drives through anybody.
7. In every scene that's shown, a vehicle that goes over a crossing's line while someone is on foot
   on the road there has committed a violation that I can call.
8. Being asked whether to quit, and going back, changes nothing: no time passes, and nothing is
   caught, missed or wrong.
9. With a record that can be saved, however the game stops, every result that I was shown is in it
   exactly once, and the file still opens. A save that succeeds leaves it with all my results, and
   no save writes over something else that was put in its place.
10. A scene that I watch again is the same, moment for moment, and so are the scenes that follow.

## Other rules that a player would notice

### Judging
- The dots are four tiles long, or two on a footpath, and a quarter turn is six. A vehicle is past
  two tiles after the meeting place.
- Each road user is judged at their own line and moment of going, and anyone may go on the last
  instant of green. If that gives priority to each of two in turn, because the lights changed or
  their paths meet at two entries of a roundabout, the verdict says so and names neither, unless
  it's a violation.
- Two paths join if they go on together from where they meet, even if they part later, as on a
  roundabout. Otherwise they cross. Following in the same lane is never a conflict.
- A roundabout's replay dots the quarter turn before the entry where the two paths meet. If they
  don't meet, nothing is dotted.

### Traffic and scenes
- A careful road user who waits for another goes only once they've been past for half a second.
  Careful traffic waits that long for a crossing to be empty too. At a pelican it does so even on
  green, and even for someone who stepped out against their light, though green still has priority.
- Careless road users only pass a red or amber light when it takes someone's right of way, since
  that's the only thing that can be called.
- For 1.5 seconds before a violation, both road users are in view, and traffic doesn't hide all the
  dots in the victim's lane. Their lights don't change from then until the offender is through.
- A victim was already close, and stands still at some point while the offender goes through, if
  only for someone else. So no scene has a vehicle driving behind someone who's still on a zebra,
  though that's a violation.
- A lawful move would still be lawful half a second sooner or later.
- No scene has two who wrong each other. Nor has one right turns from opposite sides, except at a
  roundabout, as no rule decides those.
- One of a lesson's ten scenes has no planned mistake, and the last two may have two.
- A practice has scenes where its rule applies, with no junction twice running among the five if
  there are several. One, never the first, has no planned mistake. Each practice has new scenes, and
  uses up none of a seed's lessons.

### Calls and results
- A call is judged by the moment on the screen. Anyone who has appeared in this viewing can be
  named, even after they've left. Naming a violation before it has happened in this viewing is a
  wrong call, even if it was counted in an earlier one. A wrong call counts each time that it's
  made, but isn't kept in the record.
- If one move wrongs several people, naming any of them catches it, and otherwise it's missed once
  for each rule that it broke. But each pair is scored by itself. So a missed move can still be
  caught by naming a second victim, and a caught one is missed too if a second pair is named the
  wrong way round.
- A miss counts when it's shown, so quitting or pressing R before then isn't one. A violation that
  was counted in an earlier viewing isn't shown as missed again.
- "Already counted" comes with the replay and the explanation the right way round.
- A tie for the weakest rule goes to the fewest catches in the last ten, and then to the first
  listed.

### Second chances
- **When.** A lesson opens with one for each owed kind, longest owed first. A practice leaves those
  for the next lesson, unless they're missed in it. A kind that's missed during either comes back
  after at least one other of the ten or the five, while those last, and with no limit on how often.
  Missing it again before it has come back adds no scene, and doesn't put that one off. A kind
  that's missed again keeps its place among what's owed.
- **Where.** It's at another junction than the miss's, if its rule applies at one. An opening one
  avoids the junction of its kind's latest miss, even one in an earlier opening scene.
- **What settles it.** It has a move that breaks its rule and no other, so catching every move in
  it, by naming any victim, settles its kind at "End of the scene". A miss of that kind in any
  viewing leaves it owed, or makes it owed again. Catching it in another scene settles nothing.

### Keys
- When asked whether to quit, every key but Y and Ctrl-C only goes back, even Q and Ctrl-Z.
- The game pauses while the terminal is too small. Q then quits at once, and no other key answers a
  question that's out of sight.

### The record's file
- **Opening.** A file that's refused is left untouched, and that includes one that's empty or
  read-only. One of the right size still opens if just one of its two copies is damaged.
- **Saving.** A save goes ahead if the file would open with the record that was last opened or
  saved, or with one that a failed save of this game's left, whether it was moved in or written in
  place. A change in the very instant of a save may not be noticed. A save that fails is tried again
  at the next change to the record, and when the game ends, even by Ctrl-C or a signal. The file is
  only looked at in a save, so quitting with nothing to save neither makes it again nor fails.
