# Notes

## Rules that must always hold
Rules 1 to 8, 11, 12, 14 and 15 hold in a practice as they do in a lesson.

1. Nobody is blamed unless their path crossed that of someone who had priority and was close enough
   to be affected.
2. If I name a real violation I get the credit, once, whether or not the scene planned it, and
   however often I watch it.
3. Two road users are never each told to wait for the other. Priority may change hands with the
   lights, but at any one freeze, the two verdicts on a pair agree.
4. Everything that I need to judge a violation was on the screen before it happened.
5. A kind of mistake that I missed comes back before the lesson or the practice that I missed it in
   ends.
6. Road users who aren't making a mistake keep to the rules, and nobody drives through anybody.
7. In every scene that's shown, a vehicle that goes over a crossing's line while someone is on foot
   on the road there has committed a violation that I can call.
8. Being asked whether to quit, and going back, changes nothing: no time passes, and nothing is
   caught, missed or wrong.
9. With a record that can be saved, however the game stops, every result that I was shown is in it
   exactly once, and the file still opens.
10. Quitting never cancels a second chance that's in my record.
11. A scene that I watch again is the same, moment for moment.
12. Pressing R doesn't change which scenes follow, or their traffic.
13. A save never writes over something else that was put in my record's place, and a save that
    succeeds leaves a file that opens with all my results.
14. A kind stops being owed only if I caught that kind in its second chance.
15. I'm never told "No violation there" about two who have had one in this viewing.

## Other rules that a player would notice
- The rules are British: a simplified part of the Highway Code, with traffic keeping left.
- Someone who's standing still on or after the dots is close, even in a queue or while waiting for
  someone else.
- Amber counts as red. Careless road users only pass a red light when it takes someone's right of
  way, since that's the only thing that can be called. Anyone may go on the last instant of green.
- Each road user is judged at their own line and moment of going. If that gives priority to each of
  two in turn, because the lights changed or their paths meet at two entries of a roundabout, the
  verdict says so and names neither, unless it's a violation.
- A road user who waits at a line for another goes only once they've been past for half a second.
- Careful traffic waits until a crossing is empty. At a pelican it does so even on green, and even
  for someone who stepped out against their light, though green still has priority.
- Driving behind someone who's still on a zebra is a violation, but no scene shows it, since its
  victim isn't made to stop.
- Following in the same lane is never a conflict.
- No scene has right turns from opposite sides, except at a roundabout, as no rule decides those.
- If one move wrongs several people, naming any of them catches it. If it's missed, it's shown once
  for each rule that it broke.
- Each wronged pair is scored by itself. So a move that was shown as missed can still earn credit by
  naming a second victim, and one that was caught counts as missed too if a second pair is named the
  wrong way round.
- Naming the right two the wrong way round counts as a miss, since the replay gives the answer. But
  once a pair has been caught or shown, naming them either way round gives "Already counted", with
  the replay and explanation the right way round. No number changes, and nothing new is owed.
- Any other wrong call is counted and explained, and a real violation can still be caught after it.
- Anyone who has appeared in this viewing of the scene can be named, even after they've left.
- Pressing R is neither a miss nor a wrong call, and takes back no result. A violation that's still
  open has its six seconds again. One that was caught or shown in an earlier viewing isn't shown as
  missed, and naming its pair gives "Already counted". A wrong call counts each time that it's made.
- A call is judged by the moment on the screen, so naming a violation before it has happened in this
  viewing is a wrong call, even if it was counted in an earlier one.
- A missed kind comes back after at least one other scene, while the ten or the five last, and at
  another junction than that miss's if its rule applies at one. If it's missed again it comes back
  again, with no limit. Missing it again before it has come back adds no scene, and doesn't put that
  one off.
- Every second chance has a move that breaks its rule and no other. So catching every move in it, by
  naming any victim, settles it. In other scenes, a planned mistake may break two rules at once.
- A kind is owed until a second chance for it reaches "End of the scene" without that kind being
  missed in it, in any viewing so far. Watching it again after that only makes the kind owed if it's
  then missed. Catching it in any other scene settles nothing. Missing it again keeps its place
  among what's owed.
- A lesson opens with a second chance for each owed kind, longest owed first. Each avoids the
  junction of that kind's latest miss, even one in an earlier of those scenes. One that's missed
  comes back after the first of the ten.
- A miss counts when it's shown, so quitting before then isn't one. Wrong calls aren't recorded.
- The weakest rule has the most misses in its last ten results. Ties go to the fewest catches in
  them, and then to the first listed.
- A practice has five scenes where its rule applies, with no junction twice running among them if
  there are several. One, never the first, has no planned mistake. Kinds that were owed before it
  wait for the next lesson, unless they're missed in it.
- A practice uses up none of a seed's lessons, and each practice has new scenes.
- One of the ten scenes has no planned mistake, and the last two may have two.
- The game pauses while the terminal is too small. Q then quits at once, and no other key answers a
  question that's out of sight.
- When asked whether to quit, every key but Y and Ctrl-C only goes back, even Q and Ctrl-Z.
- A record's file that can't be read or created, isn't a whole record, or is in use by another game
  is left untouched, and the game exits with 1. So is one that's empty or read-only. A file of the
  right size still opens if just one of its two copies is damaged.
- A file holds the record that it would open with, whether it was moved in or written in place. It's
  only looked at in a save, so quitting with nothing to save neither makes it again nor fails.
- A save that fails is tried again at the next change to the record, and when the game ends, even by
  Ctrl-C or a signal.
- Two paths join if they go on together from where they meet, even if they part later, as on a
  roundabout. Otherwise they cross.
- A roundabout's replay dots the quarter turn before the entry where the two paths meet. If they
  don't meet, nothing is dotted.
