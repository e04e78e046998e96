# Who Should Have Waited

A driving theory game for the terminal. Cars, cyclists and pedestrians pass through junctions by
themselves, keeping left. When one takes another's right of way, freeze the scene and say who should
have waited, and for whom. A slow replay draws their paths and explains the rule. A lesson has ten
scenes at seven junctions, and a further scene for each kind of mistake that you miss.

## Running it

    stet build
    tmp/main
    tmp/main --seed 7    # the same scenes each time

It needs a UTF-8 terminal of at least 80 by 24. Color helps, but isn't needed.

| Key | What it does |
|-|-|
| Enter | Starts a scene, or goes on after a replay |
| Space | Freezes the scene. You have six seconds from the violation |
| A letter | Names who should have waited, and then for whom |
| Backspace | Takes back the first name |
| Esc or Space | Unfreezes without making a call |
| Q | Quits, and prints how you did |

It's a violation if, at the moment somebody goes over their line, their path crosses or joins that
of someone who has priority and is close. Close means on the dotted stretch or beyond it, and not yet
past the place where the paths meet. On a roundabout, it means within a quarter turn.

## What's proved

- The rules never tell each of two road users to wait for the other. They never tell anyone to wait
  for someone at a red light, and never blame someone on a zebra or going straight on with priority.
- The two sets of lights are never both off red.
- The referee finds a violation exactly when the paths meet, the accused has gone, and the other had
  priority and was close. That the paths meet is proved from their tiles. Working out who was where,
  what sign or light they faced, and whether that's close, is only tested.
- Naming a violation earns credit unless it has already been credited or shown, and nothing else
  earns credit. The referee isn't told what was planned. The keys and the score line are only tested.
- Once a miss is recorded, the lesson can't end until a scene is planned with that kind of mistake.
  Noticing the miss and recording it are only tested.

## What's checked as it runs

Each scene is played out before it's shown, and is thrown away unless it has its planned mistakes
and is fair. In a fair scene, both parties to each violation are in view for 1.5 seconds beforehand,
the victim has to stop, and no lawful move is a near thing. That check is itself only tested, as is
that a fair scene is always found.

## What's only tested

The referee agrees with a second one that's written separately, on random traffic. Careful road users
break no rule, and nobody drives through anybody. The drawing, the replay and the explanations are
tested by example, and whole lessons are played by the keys.
