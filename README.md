# Who Should Have Waited

A driving theory game for the terminal. Cars, cyclists and pedestrians pass through junctions by
themselves, keeping left. When one takes another's right of way, freeze the scene and say who should
have waited, and for whom. A slow replay draws their paths and explains the rule. A lesson has ten
scenes at seven junctions, and a further scene for each kind of mistake that you miss. The game
keeps a record of how you do at each rule, and you can practise one rule for five scenes.

## Running it

    stet build
    tmp/main
    tmp/main --record ann    # keeps one learner's record in the file ann
    tmp/main --seed 7        # the same ten scenes each time, whatever you miss or are owed

It needs a UTF-8 terminal of at least 80 by 24. Color helps, but isn't needed.

| Key | What it does |
|-|-|
| Enter | Starts a scene, or goes on after a replay |
| Space | Freezes the scene. You have six seconds from the violation |
| A letter | Names who should have waited, and then for whom |
| Backspace | Takes back the first name |
| Esc or Space | Unfreezes without making a call |
| R | Goes back to the scene's briefing, to watch it again: in traffic, in a replay or at its end |
| N | Starts another lesson, at the report |
| P | Opens the progress page, from the welcome page or a report. Esc goes back |
| 1 to 6 | Practises that rule, at the progress page. Enter practises the weakest |
| Q | Quits, and prints how you did. During a scene it asks first, and only Y confirms |
| Ctrl-C | Quits at once |

It's a violation if, at the moment somebody goes over their line, their path crosses or joins that
of someone who has priority and is close. Close means on the dotted stretch or beyond it, and not
yet past, whether they're moving or not. On a roundabout, it means within a quarter turn. A vehicle
is past once it has left the place where the paths meet. Someone on foot at a zebra or a pelican is
past only once they've reached the far kerb, whichever lane the vehicle is in. On a main road, the
line where traffic waits to turn is drawn as `¦`.

You can watch a scene as often as you like, and it's the same each time. A violation that's still
open has its six seconds in each viewing. What you've caught, missed or called wrongly stays in the
score, and no pair is scored twice.

## The record

It has each rule's catches and misses, its last ten results, and the kinds of mistake that are owed
a second chance. A lesson opens with those. Without `--record` it lasts for one run.

With `--record`, each change is saved before it's shown. A missing file begins a new record. If the
file can't be opened, isn't a whole record or is in use by another game, the game says why and exits
with 1. If a later save fails, the screen says "Not saved" until one succeeds. Quitting tries again,
and exits with 1 if that fails. The file has two copies of the record, each with a checksum, so it
can't be edited by hand.

A save first reads the file. It goes ahead if that holds the very record that was last opened or
saved, even with one copy damaged, or what was left by a save of its own that failed partway. If the
file was removed, it's made again. Anything else is left exactly as it is, and the save fails. That
goes for any other record, even an older or blank one, and for whatever isn't a whole record, even
an empty file. To keep the game's results then, move that file to another name before you quit. A
change that's made in the very instant of a save may not be noticed.

## Two limits

The traffic runs on while a terminal's output is stalled, as it may be on a poor connection. So a
miss can be recorded that you never saw.

A symbolic link to a missing record is left alone. A game won't start on it, and if the record
behind the link is removed during a game, a save to it fails.

## What's proved

The proofs don't rule out a crash or a hang, and they stop short of the keys, the screen and the
file. They hold in a practice as they do in a lesson, except where it says otherwise.

Several of them speak of a violation's kind, which is the rule that it broke. It's only tested that
a violation is explained, counted and brought back under the right rule.

- **Priority.** Each of the six rules makes someone wait exactly when it should, given the signs and
  lights that the two face and the ways they're going. Amber counts as red. Nobody has to wait for
  someone at a red light, and nobody on a zebra or going straight on with priority is blamed. The
  two sets of lights are never both off red.
- **Blame.** The referee finds a violation exactly when two who came in different lanes have paths
  that share a tile of the map, the accused has gone over their line, and just before that the other
  had priority and was close. Close starts four tiles before the other's line, two on foot, or six
  before the meeting place on a roundabout. It ends two tiles after the meeting place, or on foot at
  the far kerb, five tiles after the line. So going over a zebra's line with someone on the road is
  always a violation. The referee finds every violation in a scene, and makes none up. It's only
  tested that the routes, lines and kerbs are laid out as drawn, that the traffic records its moves
  in order, and who counts as on the ring.
- **Agreement.** Wherever a scene is frozen, the verdicts on a pair, named one way round and the
  other, never give priority to both. This rests on the check below that no two wrong each other.
  The wording of the verdicts is only tested.
- **Credit.** Naming a violation adds one to the score, unless that pair has already been credited
  or shown, and no other call does. The referee isn't told what was planned. A violation isn't shown
  as missed until its six seconds are up, unless you name its two the wrong way round, which is a
  miss at once. That both of them can be named is only tested.
- **Wrong calls.** A call is wrong just when neither of the two has wronged the other so far in this
  viewing. Any other verdict has them the right way round. If that pair has been credited or shown,
  it's a repeat, which earns no credit and leaves the scene as it was. That it then says "Already
  counted", adds no miss or wrong call, and makes nothing owed, is only tested.
- **Nothing is lost.** A scene can't end until each move that broke a rule has been caught, or shown
  once for each rule that it broke. That a scene does end is only tested.
- **Second chances.** If a move isn't caught, the lesson can't end until a later scene has a
  violation of the same kind. When and where it comes back is only tested.
- **What's owed.** A kind that's shown as missed is owed in the record. The only thing that takes it
  off is reaching the end of a second chance for it, in which a violation of that very rule was
  caught, and none was shown as missed. This rests on the check below that a second chance has a
  move that breaks its rule alone. The lesson that the game opens with has a scene planned for each
  kind that's owed, though a practice doesn't. It's only tested that a lesson begun with N has them
  too, that they come first and in order, and that catching every move of a second chance, by naming
  any victim, does settle its kind.
- **The record's counts.** A call adds a catch to the record just when it adds one to the score.
  Adding a result changes one count, by one. It's only tested that each miss is added just once,
  that the counts last from lesson to lesson, and that the last ten results are kept. Given those
  ten, the weakest rule is the one with the most misses.
- **Watching again.** It goes back to the briefing, with the same traffic at the tick where it first
  began, and does nothing while the scene is frozen or outside a scene. It leaves the score, the
  record and all that decides the later scenes as they were. A pair that has been credited or shown
  stays so, and one that hasn't stays open. That each moment is then drawn the same, and that only
  those who have appeared again can be named, is only tested.
- **Stray keys.** Asking whether to quit, and going back, leaves the game exactly as it was, however
  long that takes. Going on, as Enter does, never loses a score or leaves the report. Which key does
  what is only tested.

## What's checked as it runs

Each scene is played out before it's shown, and is thrown away unless it has its planned mistakes
and is fair. A second chance also needs a move that breaks its rule and no other. It's proved that
no scene is shown without passing that check. In a fair scene:

- Both parties to each violation are in view for 1.5 seconds beforehand, and traffic doesn't hide
  all the dots in the victim's lane. Their lights don't change from then until the offender is
  through.
- The victim was already close, and stands still at some point while the offender goes through.
  They may have been waiting for someone else too.
- No lawful move is a near thing. Half a second sooner or later, it still wouldn't be a violation.
- No two road users wrong each other.
- A vehicle that goes over a crossing's line while someone is on foot on the road there, or just as
  they step out, has committed a violation against them.

It's only tested that the check means the first three, and that a fair scene is always found.

## What's only tested

- In whole lessons and practices, the letters, arrows, signs, lights, markings and dots that decide
  each violation are read off the screen, without color, for the 1.5 seconds before it. No road user
  is drawn over a sign, from any place on any route.
- The referee agrees with a second one that's written separately, on staged scenes and random
  traffic.
- Careful road users break no rule, even among careless ones, and nobody drives through anybody.
- Careful traffic only goes over a crossing's line once it has been empty for half a second.
- A red or amber light is only passed when that can be called.
- Only a roundabout has right turns from opposite sides. Any other two paths that cross are decided
  by a rule that's listed beside the map, unless the lights hold both.
- What a verdict says of someone's light, or of their being on the ring, at the zebra, on the road
  or at the far kerb, is so in its replay. The rest of the wording and the replay are tested by
  example.
- `--seed` repeats the traffic, and whole lessons are played by the keys.
- The record's file has each result that was shown, once, and still opens after a kill, a hangup, a
  power cut at any point in a save, or a save that fails. Only one game at a time gets it.
- A save leaves alone anything else that's put in the record's place, and one that succeeds leaves a
  file that opens with all the results.
- A practice has its five scenes, and the progress page shows what's in the record.
- Both paths are drawn wherever they've joined, and a roundabout's replay dots its quarter turn.
- While the terminal is big enough, no one key but Ctrl-C ends a lesson.
