# Tap Lessons for a Centipede

Stretch and fling a plasticine centipede. She lands a pair of shoes at a time, decides that this was choreography, and dances it back to you. Her last four accidents become a looping routine, which is written out as little scores under the stage. It's best with the sound on, since each pair of shoes has its own note.

| To | Do this |
|-|-|
| Twang her | Grab her anywhere, pull until she goes thin, and let go |
| Teach a stomp | Lift her by the waist, pause, and drop her |
| Teach a roll | Whip her tail upward, and let go |
| Tow her while she dances | Tug slowly. A yank stretches her instead |
| Stop the extra beat | Grab the red shoe |

The three buttons have a glove throw her for you, and work from the keyboard. The × on a score forgets that lesson. A reload forgets them all, and keeps only whether the sound is on.

It's written in Stet, whose pages are experimental. It needs Node 22.15 or later, and its tests need Chromium, which is the only browser that it has been tried in.

    stet run --watch    # serves it at http://127.0.0.1:8080
    stet test
    stet prove

## The rules that it keeps

**Her dance matches her landing.** Both run on the same ticks of 5 ms.
- Proved: each footfall that the physics reports in a crash is written down at its tick, in order and with its force. When the crash ends, that's her newest lesson, and she goes on to dance it from the start. At each tick she dances just the steps that were written for it, and she skips and repeats none, unless you throw her again or forget that lesson. Moving your hand doesn't change the show.
- Only tested: that the physics reports a footfall when a shoe is seen to land, that her pose, the sound and the scores follow those steps, and that a flat drop gives a stomp and a whip of the tail a roll. A wild whip can give some other rhythm.

**Only the red shoe takes liberties.**
- Proved: its beat changes nothing in the show, and the tick that it picks in a lesson is at least 120 ms from every real tap. It adds no beat during a crash, or while it's held.
- Only tested: that it does add one beat to a lesson, and starts again after it's let go.

**She stays in one piece, and finds her feet.**
- Proved: whatever the physics works out, even an infinity or a NaN, she has all eleven beads, the middle of each is on the stage, and each is within 190 units of its neighbor, both across and down (they rest 46 apart). Places that already keep those rules are left alone. The show spends under 12 seconds on an accident.
- Only tested: that by then she's standing on every shoe with her beads in order, after generated throws, and that she's drawn with no gaps.

**She keeps her last four accidents.**
- Proved: a new lesson goes at the end, and pushes out only the oldest, and only when there are already four.
- Only tested: that the routine loops through them in order.

The tests check which sounds are asked for and when. Nobody has listened to them.

## Where the brief was silent

- Catching her in the middle of a landing teaches as much of it as there was.
- If she's lifted while she dances, she goes on tapping in the air.
- Only shoes make a rhythm, so she bounces off the curtains in silence.

## The code

In site/src, rules/ has the physics and the show, with no vars or views, and is best read from show.stet and world.stet. paint/ draws on the canvas. theater.stet has the state and the input, sound.stet and synth.stet the sound, and the other files the views.

It uses Stet's look and icons, and leaves out these parts:
- extra/sortable, since the routine's order is the order of her accidents.
- extra/gestures, which pans and zooms a picture, where this follows one hand that's holding her.
- widgets/toasts, since the caption is always there, and changes too often for notices.
- widgets/shortcuts and widgets/tooltips, since there are only a few plain buttons.
