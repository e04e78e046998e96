# Notes

## Open questions
None.

## Rules that must always hold
1. Nobody is blamed unless their path crossed that of someone who had priority and was close enough
   to be affected.
2. If I name a real violation I get the credit, once, whether or not the scene planned it.
3. Two road users are never each told to wait for the other. Priority may change hands with the
   lights, but at any one freeze, the two verdicts on a pair agree.
4. Everything that I need to judge a violation was on the screen before it happened.
5. A kind of mistake that I missed comes back before the lesson ends.
6. Road users who aren't making a mistake keep to the rules, and nobody drives through anybody.
7. In every scene that's shown, a vehicle that goes over a crossing's line while someone is on foot
   on the road there has committed a violation that I can call.
8. Being asked whether to quit, and going back, changes nothing: no time passes, and nothing is
   caught, missed or wrong.

## Other rules that a player would notice
- The rules are British: a simplified part of the Highway Code, with traffic keeping left.
- Someone who's standing still on or after the dots is close, even in a queue or while waiting for
  someone else.
- Amber counts as red. Careless road users only pass a red light when it takes someone's right of
  way, since that's the only thing that can be called. Anyone may go on the last instant of green.
- Each road user is judged at their own line and moment of going. If that gives priority to each of
  two in turn, because the lights changed or their paths meet at two entries of a roundabout, the
  verdict says so and names neither, unless it's a violation.
- A road user who waits at a line for another goes only once they've been past for half a second.
- Careful traffic waits until a crossing is empty. At a pelican it does so even on green, and even
  for someone who stepped out against their light, though green still has priority.
- Driving behind someone who's still on a zebra is a violation, but no scene shows it, since its
  victim isn't made to stop.
- Following in the same lane is never a conflict.
- No scene has right turns from opposite sides, except at a roundabout, as no rule decides those.
- If one move wrongs several people, naming any of them catches it. If it's missed, it's shown once
  for each rule that it broke.
- Each wronged pair is scored by itself. So a move that was shown as missed can still earn credit by
  naming a second victim, and one that was caught counts as missed too if a second pair is named the
  wrong way round.
- Naming the right two the wrong way round counts as a miss, since the replay gives the answer.
- Any other wrong call is counted and explained, and a real violation can still be caught after it.
- Anyone who has appeared in the scene can be named, even after they've left.
- A missed kind comes back after at least one other scene, while the ten last, and at another
  junction if its rule applies at one. If it's missed again it comes back again, with no limit.
  Missing it again before it has come back adds no scene, and doesn't put that one off.
- One of the ten scenes has no planned mistake, and the last two may have two.
- The game pauses while the terminal is too small. Q then quits at once, and no other key answers a
  question that's out of sight.
- When asked whether to quit, every key but Y and Ctrl-C only goes back, even Q and Ctrl-Z.
- Nothing is saved between runs, so a miss only comes back in the same lesson.
