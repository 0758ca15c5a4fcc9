# Tap Lessons for a Centipede

This is a toy for a web browser, in which you teach a plasticine centipede to tap dance by throwing her about. She lands a pair of shoes at a time, decides that this was choreography, and dances the rhythm of her crash back to you. She keeps up to four of these lessons, and loops through them as her routine. It's best with the sound on, since each pair of shoes has its own note.

## Teach her a first lesson

You need Stet, the language that the toy is written in, and Node 22.15 or later. Stet's pages are experimental, and this one has been tried only in Chromium. Run this in the project's folder, and open http://127.0.0.1:8080.

    stet run

You'll see her standing on a little clay stage, saying "Go on. Pull me!"

1. Press the gold button "Drop her flat". A glove lifts her by the waist and lets go, and the caption reads "Listen to her land…"
2. A card appears under the stage. It's titled "Huge Stomp", it says "10 taps at once", and its little score is one column of dots.
3. She gets up and says "I meant to do that." Then she dances the stomp back to you and bows. Her one red shoe sneaks in an extra beat.

Now throw her yourself.

| To | Do this |
|-|-|
| Twang her | Grab her anywhere, pull until she goes thin, and let go. |
| Teach a stomp | Lift her by the waist, pause, and drop her. |
| Teach a roll | Whip her tail upward, or crack it up and down like a rope, and let go. |
| Tow her while she dances | Tug slowly. A yank stretches her instead. |
| Stop the extra beat | Grab the red shoe. |
| Keep a favorite | Press the star on its card. |
| Forget a lesson | Press the × on its card. |
| Set the stage | Press "Drum" or "Stairs", and drag that prop, or press ← or → on its button. |

The three gold buttons have the glove throw her for you, and they work from the keyboard. Tabbing on from them shows two more in their place, which tug her along and catch the red shoe. A reload keeps her routine, its stars, the props, and whether the sound is on.

## What's proved, and what's only tested

Stet can prove that a rule holds for every input, where a test tries only some. It's proved that she dances the same taps, with the same timing, as she landed with, and that the red shoe's beat changes none of them. It's also proved that she stays in one piece on the stage, that no accident pushes out a starred lesson, and that the props never overlap.

It's only tested that she ends up standing, that each kind of throw teaches the lesson that you'd expect, and that the page fits your window. Nearly all the proofs are about the code in site/src/rules. That the page calls that code when it should, and draws, plays and keeps what it returns, is only tested too. The proofs say nothing of a call that panics: any index or sum that isn't proved safe is checked as the toy runs.

These two commands check it all, and take about ten minutes. The tests need Chromium, and the scripts in test/ also need Python 3.10 or later.

    stet prove
    stet test --scripts

## The rules

You don't need the rest of this page to play. It's the one home of the toy's rules, for whoever changes it. A rule is proved only where its line says so.

She has a head and ten beads, and each bead has a pair of shoes. Lengths are in units. Her beads rest 46 units apart, and in a window of 1280 by 800 a unit is about a pixel. Time goes in ticks of 5 ms. A crash, or an accident, runs from a throw until she has landed.

### What counts as a throw

- Proved: outside a crash, a press on her that stays less than 5 pixels from where it came down is only a click. However long it lasts, it isn't a throw and doesn't change her routine.
- That goes for a click that takes her from the glove too, even in midair. She drops to her feet in silence, and learns nothing.
- Proved: except after a click, letting go is always a throw if a pair is more than 130 units above what it would stand on, or if a crack of her tail has just been noticed.
- While she performs, going thin isn't enough for a twang, since a tow thins her too. It takes a pull of 130 units, so on a phone a level yank outward only tows her. Yank her upward or across the stage.
- A tow stops at the curtain, and pulling on from there stretches her.
- Leaving the window lets go of her, unless it's the glove that has her.
- Only tested: the rest of what counts as a throw, that the page measures a click in the window's pixels, and that on a bare stage each of the glove's buttons does what it says whenever it's pressed.

### What a throw teaches

These rules are for a bare stage, and are only tested.

- A higher drop lands harder. A flat drop from 220 units or more gives a stomp, if she's clear of the curtains. Squeezed against one she isn't flat, and may not give a stomp. On a phone that starts about 75 pixels off center.
- A throw is a whip if one of her last two beads was pulled up by about 30 degrees or more. She then comes down head first. A whip by 180 units or more gives a roll, if it's within 45 degrees of straight up.
- It's a whip too if one of those beads was cracked: raised by 180 units within 300 ms and 45 degrees of straight up, and let go within 400 ms of reaching the top, however far the hand has come back. Those limits have 2 units and 20 ms of slack, since a pointer is read once a frame.
- A crack tosses all of her into the air, and gives a roll of all ten pairs. A very wild one, slanted and far off the stage, can bring some pairs down twice and be a "Runaway Gallop", as 2 in about 230,000 random cracks did.

### She stays in one piece, and finds her feet

- Proved: whatever the physics works out, even an infinity or a NaN, her head and every bead have their middles on the stage, each within 190 units of the next, both across and down. The hand that holds her is on the stage too, and so is each shoe that's stuck to the ground.
- Proved: a crash ends only when every shoe is down, she's caught, or ten seconds are up. The show moves on within 12 seconds of a throw, whether she's standing or not.
- Only tested: that by then she's standing on every shoe with her beads in order, after generated throws, and that she's drawn with no gaps. After each of 1,200 throws at the props, some of which are moved or put away in mid-crash, she's standing within ten seconds.

### Her dance matches her landing

- Proved: in a crash, a pair taps once each time that it rises clear and comes down on top of the floor or a prop, and at no other time. One that gets onto a prop from the side doesn't tap. Each tap is given to the page to play, and she remembers its time, order, force and surface.
- Only shoes make a rhythm, so she bounces off the curtains in silence.
- Proved: a crash in which a shoe lands makes exactly one lesson, however short, if nobody interrupts it. Catching her after three taps or more teaches as much of it as there was.
- Proved: catching her after only one or two taps is like catching her in midair. It changes neither her routine nor its cards, and she starts again from the top. So a crash gets no card until its third tap.
- If she's caught and then dropped, that's another accident.
- Proved: she dances a new lesson from the start, with the same taps and silences, unless you throw her again or that lesson goes. She dances it by itself and bows, and then loops through them all in order, with a bow after the last.
- Proved: holding her as she dances, letting go without a throw, and changing the props don't change a tap of her dance.
- If she's lifted while she dances, she goes on tapping in the air.
- Only tested: that a shoe is drawn landing at its tap, and that her pose, the dents and the scores follow the taps.

### Only the red shoe takes liberties

- Proved: its beat changes nothing in the show, and in a lesson it's at least 120 ms from every real tap. It adds no beat during a crash, or while it's held.
- Only tested: that it adds just one beat each time round, and is seen to kick. So is that once it's let go, it behaves for 2.5 seconds and then starts again.

### The sound keeps her time

Ticks are run a frame at a time, so each tap is played 70 ms after its tick, or up to 140 ms after if frames have been slow.

- Proved: no tap is scheduled in the past, or more than 180 ms ahead.
- Proved: within a crash or a lesson, taps are scheduled exactly as far apart as their ticks, on two conditions. Each frame takes at most 50 ms, or no longer than the first tap's did. And from then on, the audio clock gains or loses no more than 20 ms on the page's.
- A longer frame than that can put off the rest of that crash or lesson, by less than the frame's length, and so can split a stomp. Frames of over 120 ms slow the whole show. Neither changes what she learns.
- Only tested: that the page plays each tap at its scheduled time, and that each pair has its own note on each surface. test/listen.py records the built page's sound for one whip, and finds the same notes at the same times in the crash and the dance. It also hears the sound join a reloaded dance, and checks that a flat drop on either prop doesn't clip. Its audio clock is a stand-in, and nobody has listened through a real speaker.

### Which card makes way

She keeps four lessons: those with a star, and the latest of the rest.

- Proved: a new lesson goes at the end, without a star. If there are already four, the oldest without a star goes, and the others keep their order. No accident pushes out a starred lesson, whether it runs its course or she's caught. That goes too for a star that the page takes up from another in mid-crash.
- Proved: that's settled at the crash's third tap, when the card makes way for one that reads "Crash!", or else at the end of a shorter crash. From then on it's still the one that goes, whatever happens to the other stars and whatever another page keeps, unless it has been starred, has gone or needn't go.
- So forgetting a lesson in mid-crash makes room, and the card that made way comes back. It also comes back if another tab stars it, and the oldest without a star makes way instead.

### Stars and ×s

- She takes three stars at most, since she needs one card for her next accident. Proved: a star goes on whenever it's asked for, unless it would be the fourth, and it always comes off.
- Proved: a star changes no other lesson, doesn't move its card, and changes nothing about her body, the hand or the red shoe. Until her next accident, she dances the same taps at the same ticks as she would have without it.
- Proved: forgetting a lesson removes just that one, starred or not, and doesn't disturb a crash or another lesson.
- Only tested: that a fourth star is dimmed and marked as unavailable, and that pressing it only has the caption say why, for five seconds.
- Only tested: that after an × forgets a lesson, every × on that page is dimmed and does nothing for just one second, however it's pressed meanwhile.
- Only tested: that a star's button works on its own lesson by mouse, finger and keyboard, keeps the focus, and gives a screen reader its name and state. A card that reads "Crash!" has no such button.

### What a card shows

- Proved: three or more drum taps make a "Drum Solo", three or more stair taps a "Stair Dance", and three or more of each a "Grand Finale". No other lesson is named for a prop.
- Otherwise, taps that all come within 60 ms are a "Huge Stomp" if all ten pairs land, with an average force of 60 or more out of 100, and a "Little Stamp" if not. It's proved that nothing less is called huge.
- That force takes a flat drop of about 75 units. It's only tested that a drop of 220 or more has it, and one of 40 or less doesn't.
- A title has no effect on the dance.
- In a score, a floor tap is a dot, a drum tap a triangle and a stair tap a square.
- A starred card is teal, and its star is filled in. The card that she's dancing has a gold ring, starred or not.
- Only tested: that the cards show her lessons, and light up the one that she's dancing. The colors were only looked at.

### Where the props go

- The drum is 200 units wide and 50 high. The stairs are five treads of 60, at heights of 30, 60, 90, 60 and 30. A first visit has neither.
- Proved: on a stage of any width, each prop that's out is between the curtains, and the two don't overlap. A prop that's moved stops short only at a curtain, or once it has pushed the other to one. Neither passes through the other, which moves only if it's touched. So to swap their order, put one away.
- A prop comes out at center stage. If the other is in its way, each gives half, and on a tie the drum goes to the left. For ten seconds the caption says how to move it, unless she's having an accident.
- An arrow key moves a prop by 25 units. A window that shrinks pushes the props in, and if it grows again before either is touched, they go back.
- A press on her grabs her. One that's only near her, but on a prop, takes the prop. The glove carries on while a prop is dragged.
- Only tested: that the props are drawn where they are, and follow a pointer or a key.

### What the props do to her

Apart from the one line that says otherwise, this is only tested.

- In a crash, a pair that comes down on a prop taps with that prop's sound: a boom an octave below its note, or a knock a fifth above. Only the floor dents.
- The drum throws all of her up together, apart from pairs that have landed beside it. A landing as soft as most of a roll's booms without a bounce. The stairs never bounce her.
- Proved: the speed that the drum picks for a bounce is less than that of the landing, and at most 70% of the bounce before. Below a set speed it picks none.
- Her bounces really do die away. Those of a flat drop come softer and sooner, and last longer from higher up.
- A prop's side turns back a pair that runs into it, in silence. One that's pushed against it, or that a moving prop scoops up from the side, climbs on without a tap. A pair that slips off an edge taps again where it lands.
- A prop slides out from under her, and doesn't carry her. Outside a crash, one that arrives or leaves lifts or lowers her quietly, and she climbs whatever she's towed across, whether the hand stays level or follows the steps. None of that teaches her anything.
- She dances each tap with the sound that it had, wherever the props have gone, and a tiny drum or staircase pops up under that pair's shoe.

### A reload keeps her routine

- Proved: a routine that's written as text reads back as the same lessons in the same order, with the same stars, pairs, times, forces and surfaces, unless she has had over a billion accidents. A show that opens with a routine starts at the top of it. The props' places read back too.
- Only tested: that the page writes each change and reads it as it opens, that damage is noticed, and the rest of this list.
- She comes back standing at center stage, with the same cards. The dents are gone. She dances in silence until the browser allows sound, which then joins in with no burst of missed taps.
- A lesson is kept as soon as it's learned, which is when its card gets a title, and a forgotten one stays forgotten. A landing that's still under way, whose card reads "Crash!", is lost.
- The props are where they were, as far as the window allows. If their places can't be read, overlap or are off the widest stage, the stage is bare, and her routine is unharmed.
- Older routines still open. One from before there were stars comes back with none, and one from before there were props comes back as floor taps.
- If what was kept is damaged, or the browser keeps nothing, she starts with no lessons. Damage is anything that isn't up to four lessons with up to three stars, each lesson of at most ten seconds, with one or more taps in order, and pairs, forces and surfaces in range. A tap that's changed within those limits isn't noticed.
- If the browser stops keeping things partway through a visit, she comes back with what it last kept. If you've forgotten a lesson since, she comes back with none.

### She has one routine in a browser

A page that you come back to, by Back, Forward or from another tab, shows her routine as it was last kept, and every change builds on that. So a starred lesson is lost only by its own ×, in whichever tab, so long as the browser keeps things.

- Proved: a page that takes up another's routine has exactly that routine. A crash that's under way carries on. She carries on with any lesson that's still there, so a star doesn't interrupt her, and otherwise she starts from the top.
- Only tested: that a page finds what another has kept, before each press and each frame. What's proved of that is only that it has looked, earlier in the same handler or task. test/back.py goes Back and Forward to pages that Chromium has frozen.
- Browsers have no lock on what they keep. So if two pages change her routine within a few milliseconds, one of those changes may be lost, even if it's a star or a new lesson.
- A page that's already open keeps its lessons if what was kept is damaged or erased, and its next change keeps them again. Changes that it couldn't keep give way to any routine that another page does keep.
- Each tab has its own props, and those that changed last are kept.

### The page fits its window

- It fits any window from 320 by 320 up, with text of 16 to 24 pixels, and the stage fits too. Every caption and title can be read whole. They, the stage and the buttons don't overlap, and a finger on a title does nothing.
- The page never scrolls sideways. It may scroll down, except with 16-pixel text in a window of at least 320 by 568 or 568 by 320.
- A card's star is to the left of its ×. In a window up to 1,000 pixels wide, where a title needs that room, it's below the ×, and the score is narrower. On a card that's narrower still, or in a window up to 520 pixels high, the star and the × are below the title, on either side of the score. Larger text moves those widths up in proportion.
- Only tested: test/layout.py measures about a thousand screens, in the one font that its machine has. test/fingers.py taps the titles and the buttons on eleven, with a finger 20 pixels wide. In five windows from 320 to 1,001 pixels wide, each star is clear of its title and at least 7 pixels from every ×.

### The stage comes back if the browser restarts its graphics

- It comes back within a second, as it was, and her dance isn't disturbed. The scenery returns a layer to a frame, so that no frame is long.
- Only tested: test/graphics.py finds the same pixels within twenty frames of a restart, and of any one canvas being wiped. That her taps keep their time was measured by hand, with Chromium drawing in software. No real graphics card has been tried.

## The code

`stet run --watch` serves the page and rebuilds it as you edit. The code is in site/src.

- rules/ has the physics and the show, with no vars or views, and is best read from show.stet and world.stet. grip.stet is the hand that holds her, throw.stet says what counts as a throw, and launch.stet sends her flying. props.stet places the props, and bounce.stet is the drum's spring.
- theater.stet has the state and the input, and its `revise` is the way to change her routine. memory.stet has all that keeps her routine and the props in the browser.
- paint/ draws on the canvas, sound.stet and synth.stet make the sound, and the other files have the views.

Tests are sorted by subject. Those of the rules share rules/helpers.tests, and those of the page share audience.tests. The scripts in test/ drive the built page through test/devtools/chromium.py, for what a page test can't do. Spec functions, the plain numbers in claims, and `Model` in tabs.tests repeat the code on purpose, since they check it.

The page uses Stet's look and icons, and leaves out these parts:
- extra/sortable, since the routine's order is the order of her accidents.
- extra/gestures, which pans and zooms a picture, where this follows one hand that's holding her.
- widgets/toasts, since the caption is always there, and changes too often for notices.
- widgets/shortcuts and widgets/tooltips, since there are only a few plain buttons, and the arrow keys belong to the one that has the focus.
