# Reviews

## 2027-01-08, a second review, of commit c67a411

Four bugs, worst first. Each was seen in the built page, in Chromium. The code is the same as in the review below, whose bug and questions are still open.

### The bugs

**1. A plain click on her as she gets up from a crash teaches a lesson, and pushes a real one out.**

- Input: with four cards, star the first three, and press "Whip her tail". A quarter of a second after the caption changes to "She has decided that this was choreography", click her waist without moving the mouse.
- The right answer: she keeps the new "Rattling Roll", and dances it. Her crash was over, and nobody pulled, lifted or threw her. A click teaches nothing just before that moment or just after it.
- What it did: she learned a "Little Stamp", which replaced the roll before she had danced it once. A reload didn't bring the roll back. With no stars, the oldest card goes.
- It happened with clicks 150 to 300 ms after the caption changed, and not at 100 or 350. That's when she hops onto her feet, as she does after every crash. A finger at 390 by 800 does it too, and so does a click after "Drop her flat". In the rules, it happens with any bead, the head or the red shoe, with or without props.

**2. The Back button can lose a starred lesson, with only one tab open.**

- Input: on a first visit, press "Drop her flat". In the same tab, go to another page, and then open the toy's address again. Press "Whip her tail", and star the roll. Press Back twice, press "Twang her", and reload.
- The right answer: three cards, with the roll still starred. The ticket says that no accident ever pushes out a starred lesson, and she had room for two more. README.md allows such a loss only between two tabs.
- What it did: after Back, the page showed just the stomp. After the twang and the reload, it had the stomp and the twang, and the starred roll was gone for good, without a warning.

**3. If the browser restarts its graphics, the stage goes blank and stays blank.**

- Input: while she dances, send Chromium the DevTools command `Browser.crashGpuProcess`. That stands in for a reset of the graphics driver. Both canvases get `contextlost`, and then `contextrestored`.
- The right answer: the stage is drawn again, as the rest of the page is.
- What it did: 40 seconds later there was still no scenery, no props and no centipede, while the cards played on and the caption said to tug her. Resizing the window brought them back, but without the clay's grain.

**4. With larger text set in the browser, the controls don't fit, and a tap on a title can forget its lesson.** This is like the bug below, but in windows of ordinary shapes.

- Input: set the browser's default font size to 24 pixels (I used `Page.setFontSizes`), on a touch screen of 390 by 800, with four cards. Tap the title "Grand Stagger" 70% of the way along, with a finger 20 pixels wide.
- The right answer: the tap does nothing, and every button is in the window, as with 16 pixels.
- What it did: the lesson was forgotten. The × overlapped every title, "Stairs" was cut off, and the Sound button was off the screen.
- With 20 pixels, at 1024 by 768, the caption runs over the footlights and ends behind a card, and a star covers the end of "Grand Stagger".

### What I tried

- The rules, in a scratch program, on three widths of stage, with and without props:
  - 52,000 still presses on her as she's drawn, in every act but a crash. Of the 1,836 that came as she was getting up, 442 were throws, which is bug 1. No other was.
  - 45,000 presses of the glove's five buttons. It never got stuck, each throw threw her, and no tug or catch of the red shoe did.
  - 22,000 slow tows by a bead, a shoe, the red shoe, her head or an antenna. None was a throw.
- On Chromium's own audio clock, after it was suspended and woken: two rounds of a kept routine, while I held her and changed props and stars. Every lesson's taps kept their gaps, to the millisecond.
- A pen, simulated screens of 30, 144 and 240 Hz, high contrast, a browser with no storage and no Web Audio, the focus when its card goes, and memory over 40 accidents. I found nothing wrong there.
- Not tried: a real phone, speaker, screen reader or graphics card, or any other browser. Chromium's simulated graphics card garbled even plain buttons here, so I used its software drawing.

## 2027-01-08, of commit 0e5d25e

One bug, in the layout of small windows. I found none in the dance, the physics or the stars' rules.

### The bug

**In a narrow window that's wider than it's tall, the caption can't be read, and a tap on a card's title forgets that lesson.**

- Input: on a touch screen of 412 by 380, such as half of a phone's split screen, press "Drop her flat" and "Whip her tail" twice each, letting each be learned. Then tap the middle of the first card's title, with a finger 20 pixels wide.
- The right answer: the caption can be read, every button is in the window, and the tap does nothing, as at 412 by 430. Only the × should forget a lesson, and an accident can't be had twice.
- What it did: the lesson was forgotten, and a starred one goes the same way. The caption had a width of 0, and ran a word to a line down over the stage and behind the buttons and the first card. The Sound button was cut off, the page scrolled both ways, and the star overlapped the title.
- 390 by 360 and 360 by 320 also lose the lesson. At 480 by 320 and 540 by 530 the caption still spills over the stage and behind a card, and at 540 by 530 "Runaway Gallop" covers its ×.

### For the owner to decide

README.md gives the first six as limits or choices. I tried each.

1. **A second tab can lose a starred lesson.** With four lessons, open two tabs. Star the oldest in one, press "Whip her tail" in the other, and reload the first. The starred lesson is gone, without a warning. The ticket says that no accident ever pushes one out, and that a reload keeps the stars. Should that hold across tabs?
2. **If the browser refuses every save, forgetting one lesson loses them all.** With saves made to fail, I forgot one of four, and a reload had none, though two were starred. Storage that was merely full lost nothing. Is that better than having the forgotten one come back?
3. **On a phone, a flat drop is a stomp only near the middle.** At 390 by 800, lift her by the waist, pause and let go. That's a "Huge Stomp" 60 pixels off center, a "Quick Shuffle" at 80 and a "Grand Stagger" at 150.
4. **On a phone, a level yank of her tail to the edge of the screen teaches nothing** while she's dancing, though the caption says "yank for a new lesson".
5. **A pair can fall from a height and never tap,** if it meets a prop's side and climbs on. That happened in 58 of 3,000 pulls in random directions, to as many as three pairs, and in none of 3,000 flat drops and whips.
6. **A slow frame is heard.** A stall of 150 ms in the dance of a roll stretched one gap from 120 ms to 225.
7. **A slow double tap on an × forgets two lessons,** since the next card slides under the finger, starred or not. A pause of 400 ms did that, and one of 250 didn't. There's no undo.

### What I tried

- The built page in Chromium, by mouse, finger and keyboard: double presses, a held Enter, two fingers, a second mouse button, letting go off the stage, starring and forgetting in mid-crash, and over 30 sizes of window.
- About 1,100 random steps there, with 200 accidents, reloads and resizes. No starred lesson was lost, the cards matched what was kept, and nothing panicked.
- A Drum Solo on Chromium's own audio clock, with its star going on, off and on. Its 25 taps were scheduled with the crash's notes and gaps, to the millisecond.
- Kept routines that were empty, cut short, ten seconds long, a tick longer, or had four stars.
- The rules, after random earlier throws, on four stages. She was standing within ten seconds after each of 7,000 throws at the props, some with a resize in mid-crash. On a bare stage, 5,600 whips were all rolls, and 5,600 flat drops were all stomps. None of 3,000 still holds or about 6,000 slow tows was a throw. Nor was she launched by 1,000 resizes, or by sweeping a prop under her 1,000 times.
- Not tried: a real phone, speaker or screen reader, or any other browser.
