# Reviews

## 2027-01-08, of commit 0e5d25e

One bug, in the layout of small windows. I found none in the dance, the physics or the stars' rules.

### The bug

**In a narrow window that's wider than it's tall, the caption can't be read, and a tap on a card's title forgets that lesson.**

- Input: on a touch screen of 412 by 380, such as half of a phone's split screen, press "Drop her flat" and "Whip her tail" twice each, letting each be learned. Then tap the middle of the first card's title, with a finger 20 pixels wide.
- The right answer: the caption can be read, every button is in the window, and the tap does nothing, as at 412 by 430. Only the × should forget a lesson, and an accident can't be had twice.
- What it did: the lesson was forgotten, and a starred one goes the same way. The caption had a width of 0, and ran a word to a line down over the stage and behind the buttons and the first card. The Sound button was cut off, the page scrolled both ways, and the star overlapped the title.
- 390 by 360 and 360 by 320 also lose the lesson. At 480 by 320 and 540 by 530 the caption still spills over the stage and behind a card, and at 540 by 530 "Runaway Gallop" covers its ×.

### For the owner to decide

README.md gives the first six as limits or choices. I tried each.

1. **A second tab can lose a starred lesson.** With four lessons, open two tabs. Star the oldest in one, press "Whip her tail" in the other, and reload the first. The starred lesson is gone, without a warning. The ticket says that no accident ever pushes one out, and that a reload keeps the stars. Should that hold across tabs?
2. **If the browser refuses every save, forgetting one lesson loses them all.** With saves made to fail, I forgot one of four, and a reload had none, though two were starred. Storage that was merely full lost nothing. Is that better than having the forgotten one come back?
3. **On a phone, a flat drop is a stomp only near the middle.** At 390 by 800, lift her by the waist, pause and let go. That's a "Huge Stomp" 60 pixels off center, a "Quick Shuffle" at 80 and a "Grand Stagger" at 150.
4. **On a phone, a level yank of her tail to the edge of the screen teaches nothing** while she's dancing, though the caption says "yank for a new lesson".
5. **A pair can fall from a height and never tap,** if it meets a prop's side and climbs on. That happened in 58 of 3,000 pulls in random directions, to as many as three pairs, and in none of 3,000 flat drops and whips.
6. **A slow frame is heard.** A stall of 150 ms in the dance of a roll stretched one gap from 120 ms to 225.
7. **A slow double tap on an × forgets two lessons,** since the next card slides under the finger, starred or not. A pause of 400 ms did that, and one of 250 didn't. There's no undo.

### What I tried

- The built page in Chromium, by mouse, finger and keyboard: double presses, a held Enter, two fingers, a second mouse button, letting go off the stage, starring and forgetting in mid-crash, and over 30 sizes of window.
- About 1,100 random steps there, with 200 accidents, reloads and resizes. No starred lesson was lost, the cards matched what was kept, and nothing panicked.
- A Drum Solo on Chromium's own audio clock, with its star going on, off and on. Its 25 taps were scheduled with the crash's notes and gaps, to the millisecond.
- Kept routines that were empty, cut short, ten seconds long, a tick longer, or had four stars.
- The rules, after random earlier throws, on four stages. She was standing within ten seconds after each of 7,000 throws at the props, some with a resize in mid-crash. On a bare stage, 5,600 whips were all rolls, and 5,600 flat drops were all stomps. None of 3,000 still holds or about 6,000 slow tows was a throw. Nor was she launched by 1,000 resizes, or by sweeping a prop under her 1,000 times.
- Not tried: a real phone, speaker or screen reader, or any other browser.
