# Reviews

## 2027-01-09, of ad958c8

I played the released site in headless Chromium by mouse, keys and simulated touch, at ten phone sizes.
I tried Undo after taps, loops and drags, doing things twice, reloads, links, Back, and two copies of a
trial. I compared 30,000 dealt yards with a separate sweep of their winds: no eye was missed or made up,
and scraps circled each one the right way. Undo restored the pins exactly whenever it was pressed, and
all 12 tracks showed in a yard at step 11 on a phone. I found three bugs. Places are in meters from the
yard's left and top.

### Bugs, worst first

**1. After the browser's Back, the page can show one yard and mark another, and then get stuck.**

- Input: finish `?wind=5`, and press the picture "12" to look back at that yard. Open `?wind=6` in the
  same tab, and press "Start watching". Press the browser's Back, then "Back to your game", then "Look
  again". The browser has to bring the page back from its back/forward cache, as ordinary Chromium does.
- Right: the look shows the 400 scraps of yard 1, whose whirl is at (16.2, 13.6), since that's the yard
  that the panel names and that's marked. The reveal then draws it, and offers the next yard.
- Seen: under "Yard 1 of 8, 400 scraps", the look shows the 12 scraps of yard 8, with no warning. A
  counterclockwise pin on the whirl that they circle, at (4.6, 11.8), is a stray, and −30 is saved. The
  reveal has no ribbons, no results and no button to go on, until a reload.
- With "Find your limit" in place of "Start watching" (I looked back at "80"), the page panics. It says
  "Something went wrong.", the look draws nothing, and an answer is still marked against the trial.

**2. On a short phone, "Reveal the wind" jumps over Undo, so a tap meant for Undo ends the yard.**

- Input: on a touch screen of 390 × 664, start `?wind=5`. During the first look, place a clockwise pin at
  (4.7, 14.5) and tap it by mistake. Undo is in sight at the foot of the screen. Tap there just after the
  look ends.
- Right: the pin is clockwise again and the yard earns 100, as in the ticket's first case. A button that
  can't be undone shouldn't take Undo's place unasked.
- Seen: as the look ends, the main button covers all of Undo and "Look again", with no sign that they're
  there. The tap reveals the wind, and the yard earns 25 for good. It covers the middle of Undo at
  360 × 640, 393 × 659 and 414 × 715 too, but not at 390 × 844.

**3. On a phone that's scrolled to the end, the buttons slide from under the finger when a pin goes.**

- Input: on a touch screen of 390 × 844, after the first look, place five pins and scroll to the end of
  their list. Tap Undo five times without moving the finger.
- Right: no pins are left. README.md says that every press counts, "so that you can go back several
  things at speed".
- Seen: one pin goes, Undo moves down, and the other four taps miss it.
- From the same start, tap "Remove pin 1" twice, 0.7 s apart, to take out two pins. The second tap lands
  on "Reveal the wind", and the yard is marked with four pins in it. Taps under half a second apart don't
  do that. Both happen at 390 × 664 and 360 × 640 too.

### For the owner to decide

- **Undo in the middle of a drag costs the thing before it too.** Place a pin, start to drag it by
  mistake, and press U while still holding it. The drag is dropped and the pin is taken out, with no redo.
  README.md says so, but that's the very slip in the ticket. Should that press only drop the drag?
- **A duplicated tab can lose a best limit.** Finish one copy of a trial with no limit, and then the other
  at step 11. The page says "Your limit is step 11" over a record of "No limit yet", and keeps no best.
  README.md says that it isn't recorded again. Should it still count toward the best?
- **A bend can lie inside a whirl's loops,** as at least 610 did in the 30,000 yards. In yard 2 of
  `?wind=6`, Whirl A's closed ribbons go right round the marker "bend", though the guide says that a bend
  "curves hard, and then blows on". The answers are still right.
- **A parting within 0.8 m of the fence isn't counted as one,** so the reveal doesn't mark it. There's
  about one for every seven yards, such as at (0.7, 3.8) in yard 2 of `?wind=4`.
