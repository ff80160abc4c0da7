# Reviews

The six bugs below have been fixed. The nine matters for the owner stay as they are, and README.md gives
them under "Limits".

## 2027-01-09, of ad958c8

I played the released site in headless Chromium by mouse, keys and simulated touch, at ten phone sizes.
I tried Undo after taps, loops and drags, doing things twice, reloads, links, Back, and two copies of a
trial. I compared 30,000 dealt yards with a separate sweep of their winds: no eye was missed or made up,
and scraps circled each one the right way. Undo restored the pins exactly whenever it was pressed, and
all 12 tracks showed in a yard at step 11 on a phone. I found three bugs. Places are in meters from the
yard's left and top.

### Bugs, worst first

**1. After the browser's Back, the page can show one yard and mark another, and then get stuck.**

- Input: finish `?wind=5`, and press the picture "12" to look back at that yard. Open `?wind=6` in the
  same tab, and press "Start watching". Press the browser's Back, then "Back to your game", then "Look
  again". The browser has to bring the page back from its back/forward cache, as ordinary Chromium does.
- Right: the look shows the 400 scraps of yard 1, whose whirl is at (16.2, 13.6), since that's the yard
  that the panel names and that's marked. The reveal then draws it, and offers the next yard.
- Seen: under "Yard 1 of 8, 400 scraps", the look shows the 12 scraps of yard 8, with no warning. A
  counterclockwise pin on the whirl that they circle, at (4.6, 11.8), is a stray, and −30 is saved. The
  reveal has no ribbons, no results and no button to go on, until a reload.
- With "Find your limit" in place of "Start watching" (I looked back at "80"), the page panics. It says
  "Something went wrong.", the look draws nothing, and an answer is still marked against the trial.

**2. On a short phone, "Reveal the wind" jumps over Undo, so a tap meant for Undo ends the yard.**

- Input: on a touch screen of 390 × 664, start `?wind=5`. During the first look, place a clockwise pin at
  (4.7, 14.5) and tap it by mistake. Undo is in sight at the foot of the screen. Tap there just after the
  look ends.
- Right: the pin is clockwise again and the yard earns 100, as in the ticket's first case. A button that
  can't be undone shouldn't take Undo's place unasked.
- Seen: as the look ends, the main button covers all of Undo and "Look again", with no sign that they're
  there. The tap reveals the wind, and the yard earns 25 for good. It covers the middle of Undo at
  360 × 640, 393 × 659 and 414 × 715 too, but not at 390 × 844.

**3. On a phone that's scrolled to the end, the buttons slide from under the finger when a pin goes.**

- Input: on a touch screen of 390 × 844, after the first look, place five pins and scroll to the end of
  their list. Tap Undo five times without moving the finger.
- Right: no pins are left. README.md says that every press counts, "so that you can go back several
  things at speed".
- Seen: one pin goes, Undo moves down, and the other four taps miss it.
- From the same start, tap "Remove pin 1" twice, 0.7 s apart, to take out two pins. The second tap lands
  on "Reveal the wind", and the yard is marked with four pins in it. Taps under half a second apart don't
  do that. Both happen at 390 × 664 and 360 × 640 too.

### For the owner to decide

- **Undo in the middle of a drag costs the thing before it too.** Place a pin, start to drag it by
  mistake, and press U while still holding it. The drag is dropped and the pin is taken out, with no redo.
  README.md says so, but that's the very slip in the ticket. Should that press only drop the drag?
- **A duplicated tab can lose a best limit.** Finish one copy of a trial with no limit, and then the other
  at step 11. The page says "Your limit is step 11" over a record of "No limit yet", and keeps no best.
  README.md says that it isn't recorded again. Should it still count toward the best?
- **A bend can lie inside a whirl's loops,** as at least 610 did in the 30,000 yards. In yard 2 of
  `?wind=6`, Whirl A's closed ribbons go right round the marker "bend", though the guide says that a bend
  "curves hard, and then blows on". The answers are still right.
- **A parting within 0.8 m of the fence isn't counted as one,** so the reveal doesn't mark it. There's
  about one for every seven yards, such as at (0.7, 3.8) in yard 2 of `?wind=4`.

## 2027-01-09, a second review, of 1d38225

The code hasn't changed since the review above, so its bugs still stand, and I looked elsewhere. I played
the released site in headless Chromium, by mouse, keys and simulated touch. I tried the toasts, rough
loops and short drags, held keys, the focus, the sound's level, blocked storage, records in two tabs, odd
links, a turned phone, a slow processor, high contrast and a graphics reset. I also swept the ribbons of
12,000 yards: every eye had a closed ribbon of its spin, and no ribbon closed round nothing. I found no
wrong score or lost record, and three bugs in the page.

### Bugs, worst first

**1. On a short phone, a toast hides the main button, and a tap meant to close the toast ends the yard.**

- Input: on a touch screen of 390 × 664, start `?wind=5`. After the first look, draw half a loop round
  (4.7, 14.5). A toast says "To place a pin, tap the yard or draw a whole loop." Tap its × just after it
  goes by itself, at five seconds. Or tap the × twice, 0.7 s apart.
- Right: the toast goes, and the yard can still be pinned. Closing a piece of advice shouldn't give an
  answer that can't be undone.
- Seen: the toast covers the main button's words, and its × is right over that button. The tap answers
  "Nothing spins here", and the yard earns 0 for good. In a trial, it cost a step. The toast for a sixth
  pin does the same, and my five pins were marked at −150.
- The late tap does this at 360 × 640, 375 × 667, 390 × 750 and 412 × 785 too, but not at 390 × 844. Two
  taps 0.4 s apart are safe.

**2. On a phone, "Next yard" jumps over "Show what the scraps told you", so a tap on it skips the reveal.**

- Input: on a touch screen of 390 × 750 or 412 × 785, go to the second yard of `?wind=5`. Pin (5.3, 8.1)
  and (11.8, 15.0), and tap "Reveal the wind". The switch shows at the foot of the screen. Tap there
  0.8 s later.
- Right: the tracks are drawn, for the player to study.
- Seen: 0.7 s into the reveal, "Next yard" covers the switch. The tap leaves the yard before its eyes have
  been drawn, and spends the next yard's first look. The reveal can't be seen again until the game's end.
  It's like bug 2 above, but on another screen, and at heights that the review above doesn't list.

**3. After the browser resets its graphics, the yard's ground and fence are gone until a reload.**

- Input: start `?wind=5` in a Chromium whose canvases are accelerated, and restart its graphics process,
  as a driver's reset does. I used SwiftShader and the DevTools command `Browser.crashGpuProcess`.
- Right: the yard is drawn again once the browser restores the canvases, as the pins are.
- Seen: the yard is a plain, dark blue square, with no fence, and no cracks or pebbles by which to remember
  where a scrap went. It stays so in the next yard and in a new game. At a game's end, all eight pictures
  go blank. Play and scores still work.

### For the owner to decide

- **A short drag reverses a pin, and doesn't move it.** On a phone that's any drag up to 0.4 m (7 pixels),
  and with a mouse 0.2 m. Nudging a clockwise pin from (4.7, 13.7) by 0.35 m toward the first eye of
  `?wind=5` leaves it where it was, and counterclockwise. Should a mouse, at least, allow a finer move?
- **A loop's tail pulls its pin off center.** A loop 3 m wide round (10, 10), which runs on for 3.5 m
  before the finger lifts, pins (10, 9). That would cost 20 points. Should only the closed part count?
- **A damaged link deals other yards without saying so.** `?wind=5.`, with a sentence's period, starts a
  random course. The only sign is that the first screen lacks its sentence about the link.
- **The letter keys do nothing in a Russian layout.** I tried P and U. Ctrl+Z works, but no other key
  places a pin. Should the keys go by their places there?
- **In a light high-contrast theme, the tracks are yellow on near white,** and are hard to see, as are the
  ribbons and the trial's path. Should the reveal keep its night?
