# Who Should Have Waited

This is a driving theory game for the terminal. It helps a learner driver to see who has the right
of way. Cars, cyclists and pedestrians pass through junctions by themselves, keeping left, under a
simplified part of the British Highway Code. Most behave, but now and then one goes out of turn. You
freeze the scene and say who should have waited, and for whom. A slow replay then draws their paths
and explains the rule.

## Your first catch

You need Stet to build the game, and a UTF-8 terminal of at least 80 columns and 24 rows to play it.
Color helps, but isn't needed.

    stet build
    tmp/main --seed 1

Press Enter twice to start the traffic. Car B comes up the side road, and pulls out in front of
cyclist A. After five seconds, press Space to freeze the scene. Press B, who should have waited, and
then A. The replay begins, and this is written beside it:

    Well spotted!

    B should have waited for A.

    B had a give-way line and A
    had the main road.

    Their paths join, and when B
    went, A was on the dots.

    Give way. The side road waits
    for the main road.

Enter carries on with the scene. If you press Q and then Y instead, the game quits and prints this:

    HOW YOU DID

    Rule            Caught  Missed
    Give way             1       0
    Turning right        0       0
    Zebra                0       0
    Roundabout           0       0
    Cycle lane           0       0
    Lights               0       0

    Wrong calls: 0

    You didn't miss a thing.

The same seed gives a lesson the same ten scenes, however well you do. Without `--seed`, the scenes
are new each time.

## How to play

A lesson has ten scenes at seven junctions, and ends with a report. Each scene begins with a
briefing, where you can study the junction and read its rules. A scene may have no mistakes, or
several.

| Key | What it does |
|-|-|
| Enter | It starts a scene, or goes on after a replay. |
| Space | It freezes the scene. |
| A letter | It names who should have waited, and then for whom. |
| Backspace | It takes back the first name. |
| Esc or Space | It unfreezes the scene without making a call. |
| R | It goes back to the briefing, from the traffic, a replay or the end of the scene. |
| N | It starts another lesson, at the report. |
| P | It opens the progress page, from the welcome page or a report. Esc goes back. |
| 1 to 6 | It practises that rule, at the progress page. Enter practises your weakest. |
| Q | It quits, and prints any results. During a scene it asks first, and only Y confirms. |
| Ctrl-C | It quits at once. |

### What to look for

Somebody commits a *violation* if all three of these are true as they go over their line.

1. Their path crosses or joins another road user's. A vehicle's arrow shows where it will leave.
2. One of the rules beside the map gives that other road user priority. Amber counts as red.
3. The other is close, whether they're moving or not. Close means on the dots or beyond them, and
   not yet past. On a roundabout, it means within a quarter turn.

A vehicle is past once it has left the place where the paths meet. Someone on foot at a crossing is
past only once they've reached the far kerb, whichever lane the vehicle is in. On a main road, the
line where traffic waits to turn is drawn as `¦`.

### The score

- You **catch** a violation by freezing the scene within six seconds, and naming its two road users.
- You **miss** it if the six seconds run out, or if you name the two the wrong way round. The game
  then shows you what happened.
- A call is **wrong** if neither of the two has taken the other's right of way. The game says why,
  and you can still catch a real violation afterwards.

Once a pair has been caught or missed, naming them again either way round gives "Already counted",
and changes nothing. You can press R to watch a scene as often as you like. Your score stays as it
was, and a violation that hasn't been counted has its six seconds again.

### Second chances and practice

A violation's *kind* is the rule that it broke. When you miss one, the game adds a later scene with
the same kind of mistake, which is called a *second chance*. The kind is *owed* from then until you
reach the end of a second chance for it without missing it again. If you quit while a kind is owed,
the next lesson on your record opens with its second chance.

The progress page shows your catches and misses at each rule, how the last ten went, and what's
owed. Your weakest rule is the one with the most misses in its last ten results. From that page you
can practise any one rule for five scenes.

### Keeping your record

Your *record* is what the progress page shows. It lasts for one run, unless you give it a file:

    tmp/main --record ann

A missing file begins a new record, and each result is saved before it's shown. If the file can't be
opened, isn't a whole record or is in use by another game, the game says why and exits with 1. The
file has two copies of the record, each with a checksum, so you can't edit it by hand.

If a save fails, the screen says "Not saved" until one succeeds. Quitting tries again, and exits
with 1 if that fails too. If the file is removed during a game, the next save makes it again. If
something else is put in its place, even an older record or an empty file, the save fails and leaves
that alone. To keep your results then, move that file to another name before you quit.

## Two limits

The traffic runs on while a terminal's output is stalled, as it may be on a poor connection. So a
miss can be recorded that you never saw.

A symbolic link to a missing record is left alone. A game won't start on it, and if the record
behind the link is removed during a game, a save to it fails.

## What's proved

`stet prove` proves these for every scene, in lessons and practices alike. The proofs don't rule out
a crash or a hang, and they don't cover the keys, the screen or the record's file.

- Each of the six rules makes someone wait exactly when the signs, the lights and the ways that the
  two are going call for it. One of a junction's two sets of lights is always red.
- The game finds every violation in a scene, planned or not, and makes none up.
- Naming a violation adds one catch to your score and one to your record, unless that pair has
  already been counted. No other call adds a catch.
- A call is judged wrong just when neither of the two has wronged the other so far in this viewing.
- Waiting never makes a violation a miss before its six seconds are up. A scene can't end until
  every move that broke a rule has been caught or missed.
- If you don't catch such a move, the lesson can't end before a later scene has the same kind.
- A kind that you miss is owed. It only stops being owed at the end of a second chance for it, in
  which you caught that kind and didn't miss it. The game's first lesson has a scene planned for
  each kind that's owed.
- Given each rule's last ten results, no rule has more misses in them than the weakest.
- Watching again brings back the same traffic from its start. It changes neither your score, nor
  your record, nor anything that decides the later scenes.
- Being asked whether to quit, and going back, leaves the game exactly as it was.

The game also plays each scene out in advance, and throws it away unless it passes a check. It's
proved that every scene that's shown has passed, and that passing means these things.

- The scene has its planned mistakes, and a second chance has a move that breaks its rule alone.
- Wherever you freeze it, the two verdicts on a pair never give priority to both.
- A vehicle that goes over a crossing's line with someone on the road there has committed a
  violation.

## What's only tested

`stet test --scripts` tries these on examples and on generated cases.

- The proofs take some things on trust. The roads, lines and kerbs are where they're drawn, the
  traffic's moves are recorded in order and shown at the right speed, the right road users count as
  being on a roundabout, and both of those in a violation can be named.
- Each violation is explained, counted and brought back under the right rule. A second referee,
  written separately, agrees with the game's.
- Scenes are fair. All that decides a violation can be read off the screen, without color, for 1.5
  seconds before it, and no lawful move is a near thing. A fair scene is always found, and it ends.
- Careful road users keep to the rules, and nobody drives through anybody.
- The keys do what this page says. The screens, the replays and the words of each verdict are right.
- Each miss is counted once, a repeated call changes no number, and the record keeps its counts and
  its last ten results from lesson to lesson.
- Second chances come when and where they should, also in a lesson that's begun with N, and catching
  every move in one ends what's owed. A practice has its five scenes, and a seed repeats its own.
- The record's file has each result once, and still opens after a kill, a power cut or a failed
  save. Only one game at a time gets it, and a save leaves anything else in its place alone.

To work on the game, start with AGENTS.md, which has a map of the code, and NOTES.md.
