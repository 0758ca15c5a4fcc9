# Tap Lessons for a Centipede

Stretch and fling a plasticine centipede. She lands a pair of shoes at a time, decides that this was choreography, and dances it back to you. Her last four accidents become a looping routine, which is written out as little scores under the stage, and a star keeps a favorite in it. It's best with the sound on, since each pair of shoes has its own note.

| To | Do this |
|-|-|
| Twang her | Grab her anywhere, pull until she goes thin, and let go |
| Teach a stomp | Lift her by the waist, pause, and drop her |
| Teach a roll | Whip her tail upward, or crack it up and down like a rope, and let go |
| Tow her while she dances | Tug slowly. A yank stretches her instead |
| Stop the extra beat | Grab the red shoe |
| Keep a favorite | Press the star on its card |
| Set the stage | Press "Drum" or "Stairs", and drag that prop, or press ← or → on its button |

The three gold buttons have a glove throw her for you, and work from the keyboard. Tabbing on from them shows two more in their place, which tug her along and catch the red shoe. The × on a score forgets that lesson, and then every × is dimmed and does nothing for one second. A reload keeps her routine, its stars, the props, and whether the sound is on.

It's written in Stet, whose pages are experimental. It needs Node 22.15 or later, and its tests need Chromium, which is the only browser that it has been tried in. The scripts in test/ also need Python 3.10 or later.

    stet run --watch       # serves it at http://127.0.0.1:8080
    stet test --scripts    # the scripts test Web Audio, Back, the layout and a graphics restart
    stet prove

## The rules that it keeps

Nearly all the proofs are about site/src/rules. That the page calls those rules when it should, and draws and plays what they return, is only tested. The proofs say nothing of a call that panics: any index or sum that isn't proved safe is checked at run time.

She has a head and ten beads, and each bead has a pair of shoes. They rest 46 units apart, and in a window of 1280 by 800 a unit is about a pixel.

**Her dance matches her landing.** Both run on the same ticks of 5 ms.
- Proved: in a crash, a pair taps once each time that it rises clear and comes down on top of the floor or a prop, and at no other time. One that gets onto a prop from the side doesn't tap. Each tap is given to the page to play, and she remembers its time, order, force and surface.
- Proved: when the crash ends, or she's caught after three taps or more, that's her newest lesson. She dances it from the start, with the same taps and silences, unless you throw her again or that lesson goes.
- Proved: holding her as she dances, letting go without a throw, and changing the props don't change a tap of her dance.
- Proved: outside a crash, a press on her that stays less than 5 pixels from where it came down is only a click. However long it lasts, it isn't a throw and doesn't change her routine.
- Proved: except after a click, letting go is always a throw if a pair is more than 130 units above what it would stand on, or if a crack of her tail has just been noticed.
- Only tested: that a shoe is drawn landing at its tap, that a higher drop lands harder, and that her pose, the dents and the scores follow the taps. So is the rest of what counts as a throw, and that the page measures a click in the window's pixels. On a bare stage, the tests show that a flat drop from 220 units or more gives a stomp if she's clear of the curtains, that a whip of the tail by 180 or more gives a roll if it's within 45 degrees of straight up, that a crack is noticed and gives a roll of all ten pairs, and that each button does what it says whenever it's pressed. Two hundred recorded throws there still teach just what they did before there were props.

**The sound keeps her time.** Ticks are run a frame at a time, so each tap is played 70 ms after its tick, or up to 140 ms after if frames have been slow.
- Proved: no tap is scheduled in the past, or more than 180 ms ahead.
- Proved: within a crash or a lesson, taps are scheduled exactly as far apart as their ticks, on two conditions. Each frame takes at most 50 ms, or no longer than the first tap's did. And from then on, the audio clock gains or loses no more than 20 ms on the page's.
- The limit: a longer frame than that can put off the rest of that crash or lesson, by less than the frame's length, and so can split a stomp. Frames of over 120 ms slow the whole show. Neither changes what she learns.
- Only tested: that the page plays each tap at its scheduled time, and that each pair has its own note on each surface. test/listen.py records the built page's sound for one whip, and finds the same notes at the same times in the crash and the dance. It also hears the sound join a reloaded dance, and checks that a flat drop on either prop doesn't clip. Its audio clock is a stand-in, and nobody has listened through a real speaker.

**Only the red shoe takes liberties.**
- Proved: its beat changes nothing in the show, and in a lesson it's at least 120 ms from every real tap. It adds no beat during a crash, or while it's held.
- Only tested: that it adds just one beat each time round, and is seen to kick. So is that once it's let go, it behaves for 2.5 seconds and then starts again.

**She stays in one piece, and finds her feet.**
- Proved: whatever the physics works out, even an infinity or a NaN, her head and every bead have their middles on the stage, each within 190 units of the next, both across and down. The hand that holds her is on the stage too, and so is each shoe that's stuck to the ground.
- Proved: a crash ends only when every shoe is down, she's caught, or ten seconds are up. The show moves on within 12 seconds of a throw, whether she's standing or not.
- Only tested: that by then she's standing on every shoe with her beads in order, after generated throws, that she's drawn with no gaps, and that the stage fits the window. After each of 1,200 throws at the props, some of which are moved or put away in mid-crash, she's standing within ten seconds.

**The props stay on the stage, and never overlap.**
- Proved: on a stage of any width, each prop that's out is between the curtains, and the two don't overlap. A prop that's moved stops short only at a curtain, or once it has pushed the other to one. Neither passes through the other, which moves only if it's touched.
- The drum's bounces die away. Proved: the speed that it picks for a bounce is less than that of the landing, and at most 70% of the bounce before. Below a set speed it picks none.
- Only tested: that the props are drawn where they are, and follow a pointer or a key. So is all that her body does about them: that the drum's bounces really do die away, that those of a flat drop come softer and sooner, and last longer from higher up, that the stairs don't bounce her, that a side is silent, that only the floor dents, and that she's lifted, lowered and towed across them without learning anything.

**She keeps four accidents: those with a star, and the latest of the rest.**
- Proved: an accident in which a shoe lands makes exactly one lesson, unless she's caught after just one or two taps. Those change neither her routine nor its scores, and she starts again from the top.
- Proved: a new lesson goes at the end, without a star. If there are already four, the oldest without a star goes. That's settled at the crash's third tap, when its card makes way for "Crash!", or at the end of a shorter crash.
- Proved: she dances a new lesson by itself and bows, and then loops through them all in order, with a bow after the last. Forgetting a lesson removes just that one, and doesn't disturb a crash or another lesson.
- Proved: no lesson is a "Huge Stomp" unless all ten pairs land within 60 ms, and on average land hard. A lesson is named for a prop just when it has three or more taps on it.
- Only tested: that after an × forgets a lesson, every × on that page rests for just one second, however it's pressed meanwhile. So is that the cards show those lessons, and light up the one that she's dancing, and that a flat drop of 220 or more is hard, where one of 40 or less isn't.

**A star keeps a lesson, and does nothing else.**
- Proved: no accident pushes out a starred lesson, whether it runs its course or she's caught. A star goes on whenever it's asked for, unless it would be the fourth, and always comes off. That changes no other lesson, no tap, and nothing about her body, the hand or the red shoe. Until her next accident, she dances the same taps at the same ticks as she would have without it. Once a card has made way for a crash, a star on another doesn't change which one goes.
- Only tested: that the button stars its own lesson by mouse, finger and keyboard, keeps the focus, and gives a screen reader its name and state. So is that a fourth star is marked as unavailable and explained, and that in five windows from 320 to 1,001 pixels wide, each star is clear of its title and at least 7 pixels from every ×. The colors were only looked at.

**She has one routine in a browser.** A page that you come back to, by Back, Forward or from another tab, shows it as it was last kept, and every change builds on that. So a starred lesson is lost only by its own ×, in whichever tab, so long as the browser keeps things.
- Proved: a page that takes up another's routine has exactly that routine. A crash that's under way carries on, and won't push out a lesson that's starred there. A card that has made way is still the one that goes, unless it has been starred, has gone or needn't go. She carries on with any lesson that's still there, so a star doesn't interrupt her, and otherwise she starts from the top.
- Only tested: that a page finds what another has kept, before each press and each frame. What's proved of that is only that it has looked, earlier in the same handler or task. test/back.py goes Back and Forward to pages that Chromium has frozen.
- The limit: browsers have no lock on what they keep, so if two pages change her routine within a few milliseconds, one of those changes may be lost, even if it's a star or a new lesson.

**A reload keeps her routine.**
- Proved: a routine that's written as text reads back as the same lessons in the same order, with the same stars, pairs, times, forces and surfaces, unless she has had over a billion accidents. A show that opens with a routine starts at the top of it. The props' places read back too.
- Only tested: that the page writes each change and reads it as it opens, that damage is noticed, and the rest of "After a reload", below. That also says what's lost if the browser stops keeping things.

**The page fits any window from 320 by 320 up, with text of 16 to 24 pixels.** Every caption and title can be read whole. They, the stage and the buttons don't overlap, and a finger on a title does nothing. The page never scrolls sideways. It may scroll down, except with 16-pixel text in a window of at least 320 by 568 or 568 by 320.
- Only tested: test/layout.py measures all that on about a thousand screens, in the one font that its machine has. test/fingers.py taps the titles and the buttons on eleven, with a finger 20 pixels wide.

**If the browser restarts its graphics, the stage comes back within a second,** as it was, and her dance isn't disturbed. The scenery returns a layer to a frame, so that no frame is long.
- Only tested: test/graphics.py finds the same pixels within twenty frames of a restart, and of any one canvas being wiped. That her taps keep their time was measured by hand, with Chromium drawing in software. No real graphics card has been tried.

## Stars

- She takes three stars at most, since she needs one card for her next accident. A fourth is dimmed, and pressing it only has the caption say why, for five seconds.
- The star on a card stars that lesson, or takes its star off. A new lesson has none, and a card that reads "Crash!" has no star button.
- When a new lesson needs room, she gives up her oldest lesson that has no star. The others keep their order, and the new one goes at the end.
- That's settled when its card makes way for "Crash!". Taking a star off an older lesson after that doesn't change which one goes. Forgetting a lesson then makes room, so the card that made way comes back. It also comes back if another tab stars it, and the oldest without a star makes way instead.
- A star doesn't move its card, interrupt her, or change how or when she dances. The × forgets a lesson, starred or not.
- A starred card is teal, and its star is filled in. The card that she's dancing has a gold ring, starred or not.
- The star is to the left of the ×. In a window up to 1,000 pixels wide, where a title needs that room, it's below the ×, and the score is narrower. On a card that's narrower still, or in a window up to 520 pixels high, the star and the × are below the title, on either side of the score. Larger text moves those widths up in proportion.
- A reload keeps the stars. A routine from before there were stars comes back with none.

## The drum and the stairs

- The drum is 200 units wide and 50 high. The stairs are five treads of 60, at heights of 30, 60, 90, 60 and 30. A first visit has neither.
- A prop comes out at center stage. If the other is in its way, each gives half, and on a tie the drum goes to the left. For ten seconds the caption says how to move it, unless she's having an accident.
- One pushes the other along, so to swap their order, put one away. An arrow key moves a prop by 25 units. A prop slides out from under her, and doesn't carry her.
- A window that shrinks pushes them in. If it grows again before either is touched, they go back.
- A press on her grabs her. One that's only near her, but on a prop, takes the prop. The glove carries on while a prop is dragged.
- In a crash, a pair that comes down on a prop taps with that prop's sound: a boom an octave below its note, or a knock a fifth above. Only the floor dents.
- The drum throws all of her up together, apart from pairs that have landed beside it. A landing as soft as most of a roll's booms without a bounce. The stairs never bounce her.
- A prop's side turns back a pair that runs into it, in silence. One that's pushed against it, or that a moving prop scoops up from the side, climbs on without a tap. A pair that slips off an edge taps again where it lands.
- Outside a crash, a prop that arrives or leaves lifts or lowers her quietly, and she climbs whatever she's towed across, whether the hand stays level or follows the steps.
- She dances each tap with the sound that it had, wherever the props have gone, and a tiny drum or staircase pops up under that pair's shoe.
- In a score, a floor tap is a dot, a drum tap a triangle and a stair tap a square. Three or more drum taps make a "Drum Solo", three or more stair taps a "Stair Dance", and three or more of each a "Grand Finale".

## After a reload

- She's standing at center stage with the same cards, and dances the routine from the top. The dents are gone.
- The props are where they were, as far as the window allows. If their places can't be read, overlap or are off the widest stage, the stage is bare, and her routine is unharmed. A routine from before there were props comes back as floor taps.
- A lesson is kept as soon as it's learned, which is when its card gets a title, and a forgotten one stays forgotten. A landing that's still under way, whose card reads "Crash!", is lost.
- She dances in silence until the browser allows sound, which then joins in with no burst of missed taps.
- If what was kept is damaged, or the browser keeps nothing, she starts with no lessons. Damage is anything that isn't up to four lessons with up to three stars, each lesson of at most ten seconds, with one or more taps in order, and pairs, forces and surfaces in range. A tap that's changed within those limits isn't noticed.
- If the browser stops keeping things partway through a visit, she comes back with what it last kept. If you've forgotten a lesson since, she comes back with none.
- A page that's already open keeps its lessons if what was kept is damaged or erased, and its next change keeps them again. Changes that it couldn't keep give way to any routine that another page does keep.
- Each tab has its own props, and those that changed last are kept.

## Where the brief was silent

- Catching her after three or more taps of a landing teaches as much of it as there was. After only one or two, it's as if she'd been caught in midair, so a crash gets no card until its third tap. If she's then dropped, that's another accident. A landing that nobody interrupts is learned, however short.
- A click that takes her from the glove isn't a throw either, even in midair. She drops to her feet in silence, and learns nothing.
- While she performs, going thin isn't enough for a twang, since a tow thins her too. It takes a pull of 130 units, so on a phone a level yank outward only tows her. Yank her upward or across the stage.
- A tow stops at the curtain, and pulling on from there stretches her.
- If she's squeezed against a curtain she isn't flat, and dropping her may not give a stomp. On a phone that starts about 75 pixels off center.
- A throw is a whip if one of her last two beads was pulled up by about 30 degrees or more. She then comes down head first.
- It's a whip too if one of those beads was cracked: raised by 180 units within 300 ms and 45 degrees of straight up, and let go within 400 ms of reaching the top, however far the hand has come back. Those limits have 2 units and 20 ms of slack, since a pointer is read once a frame. A crack tosses all of her into the air. A very wild one, slanted and far off the stage, can bring some pairs down twice and be a "Runaway Gallop", as 2 in about 230,000 random cracks did.
- Unless they're named for a prop, taps that all come within 60 ms are a "Huge Stomp" if all ten pairs land, with an average force of 60 or more out of 100. That takes a flat drop of about 75 units. Otherwise they're a "Little Stamp". A title has no effect on the dance.
- Leaving the window lets go of her, unless it's the glove that has her.
- If she's lifted while she dances, she goes on tapping in the air.
- Only shoes make a rhythm, so she bounces off the curtains in silence.

## The code

In site/src, rules/ has the physics and the show, with no vars or views, and is best read from show.stet and world.stet. There props.stet places the props, and bounce.stet is the drum's spring. paint/ draws on the canvas. theater.stet has the state and the input, and its `revise` is the way to change her routine. memory.stet has what's kept, sound.stet and synth.stet the sound, and the other files the views.

It uses Stet's look and icons, and leaves out these parts:
- extra/sortable, since the routine's order is the order of her accidents.
- extra/gestures, which pans and zooms a picture, where this follows one hand that's holding her.
- widgets/toasts, since the caption is always there, and changes too often for notices.
- widgets/shortcuts and widgets/tooltips, since there are only a few plain buttons, and the arrow keys belong to the one that has the focus.
