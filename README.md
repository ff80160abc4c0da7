# Find the Eye of It

This is a game about seeing a wind from very little. Straw, dust and one stolen hat blow across a bare
yard, and each of these *scraps* shows for about a second. You pin the *eye* of each invisible whirlwind,
or *whirl*, and say which way it spins. Two kinds of *decoy* try to fool you: a *bend*, where the wind
only curves, and a *parting*, where winds meet and slide apart. Then the whole flow is drawn in ribbons.
Later yards have fewer scraps, so that you find out how little evidence you need.

## Running it

The game is a web page written in Stet, whose pages are experimental. It needs Node 22.15 or later, and
its tests need Chromium.

    stet run --watch     # serves it at http://127.0.0.1:8080
    stet prove           # proves its claims
    stet test --scripts  # runs its tests
    stet release         # writes the site to site/dist

## A first yard

1. Open http://127.0.0.1:8080/?wind=5, and press "Start watching".
2. Watch the lower left of the yard. The scraps circle clockwise round a place that's 4.7 m from the
   left and 14.5 m from the top, in a yard that's 20 m wide.
3. Tap there. Or press ← eleven times, ↓ nine times, and then P.
4. When the scraps have stopped, press "Reveal the wind". The page says "Dead center", and gives this
   yard 100 of 100.

## How to play

### Watching and pinning

A yard has up to three whirls, and one that has none is called *calm*. In each yard you get five pins,
and three *looks* of seven seconds that all show the same scraps. You can answer once the first look is
over, and after that *reveal* the yard's pins never change.

| To | With a pointer | With a keyboard |
|-|-|-|
| Place a pin | Tap the yard, or draw a loop round an eye the way that it spins. | Aim with the arrows, and press P. |
| Reverse a pin | Tap it. | Aim at it, and press P. |
| Move a pin | Drag it. | |
| Take a pin out | Drag it over the fence. | Aim at it, and press X. |
| Choose the next pin's spin | Press "clockwise" or "counterclockwise". | Press S. |
| Take back a change | Press "Undo". | Press U, Ctrl+Z, or Command+Z on a Mac. |
| Take another look | Press "Look again". | Press L. |
| Answer | Press the main button. | Press R. |

A pin always stands at least 0.6 m inside the fence.

### Scoring

- A pin within 0.5 m of an eye earns 100 points, falling to 40 at 2 m. Distances go to the nearest
  decimeter, and the wrong spin earns a quarter as much.
- Each pin claims at most one whirl, within 2 m, and no whirl is claimed twice. Pins are paired with
  whirls for your best total, which is the yard's score.
- A pin that claims nothing is a *stray*. It costs 30, so a yard can score below zero.
- Placing no pins in a calm yard earns 100.
- You *read* a yard by pinning every whirl with its spin, and nothing else.

After a reveal, "Show what the scraps told you" draws every scrap's track over all else. Each eye then
has a small, solid marker of its place and spin, and the pins, labels and decoys are dimmed behind it.

### A game

A game has eight yards, each with fewer scraps than the last, from 400 down to 12. The first, second and
last are never calm. Your points are the sum of the yards', and your *result* is the fewest scraps in a
yard with whirls that you read, if you read any. The browser keeps your best result ever, even from a
link that you've played before. The end gives you a link that deals a friend the same yards.

### A trial

"Find your limit" begins a trial, whose looks, pins, points and decoys are those of a game.

- There are eleven steps. Steps 1 to 8 have a game's numbers of scraps. Steps 9, 10 and 11 have 12,
  which show for three quarters, a half and a third of their usual time, to the nearest tenth of a
  second, with halves rounded up. They still move at the wind's speed, so their tracks are shorter.
- You start at step 5. Reading a yard with whirls takes you one step harder, and misreading any yard
  takes you one easier. You stay where you are if you read a calm yard, or would go past either end.
- A trial ends with its twelfth yard that has whirls. Up to two calm yards come anywhere before that
  one, and nothing tells them apart until their reveal. So your progress counts only the yards with
  whirls that have been revealed.
- Each yard has a fresh wind that no link deals, and a trial has no link.
- Your *limit* is the hardest step where you read at least two yards with whirls, and no fewer than you
  misread there, calm or not. If no step qualifies, you have no limit yet.
- The end draws your path, lets you look back at any yard, and counts what fooled you as the reveals
  told it. A second pin on a whirl is a stray "elsewhere", and a whirl with the wrong spin isn't missed.
- The game keeps a *history* of the limits of your last ten trials, and your best limit ever. A trial
  joins it at its last reveal, and from then on can't be abandoned.

Games and trials never change each other's bests, and a game never changes the history.

## The finer rules

### What every yard has

- Every yard has one hat, a bend and a parting. A parting is a still place inside the fence, and no bend
  is said to curve against the combined wind.
- Every eye is a place where the combined wind stands still, at least 2.8 m inside the fence. At 16
  points that are 1.3 m from it, the wind goes round the way that the eye is said to spin.
- No two eyes are within 3.8 m of each other, and no decoy that the reveal marks is within 2.6 m of one.
- Scraps pass every whirl on at least three of its left, right, top and bottom. Each side has a scrap of
  its own, which goes round the eye between 0.6 and 2.2 m from it, inside the fence and within the look.

Decoys get such scraps too while there are any left, so that a cluster isn't a clue.

### Undo

- Each press takes back one change to the pins, and so on to the start of the yard. It leaves them
  exactly as they were, in place, spin and order, so the yard scores as if the change had never been
  made. Undo costs nothing, and there's no redo.
- A change is placing, moving, reversing or taking out a pin, by pointer, button or key. A whole drag or
  loop is one change, even a drag that ends where it began.
- Looks, reveals, aiming, choosing the next spin and anything that was refused aren't changes, and Undo
  leaves them as they are.
- Every press counts, however quick, so a double click takes back two changes. A key that's held down
  takes back only one.
- A reveal, or abandoning, leaves nothing to take back. Whenever there's nothing, the button is disabled
  and the keys do nothing.

### Saving, links and Back

- A tab has one game or trial at a time, and closing the tab loses it. A reload keeps it and its pins,
  but forgets the rest of a look, what could be undone, and the yard that you were looking back at.
- The browser's Back shows the tab's game as it now stands. If another page has changed that game, Back
  forgets what a reload does.
- You can abandon a game or trial from the help, which doesn't ask twice. That leads to the first
  screen, with no link.
- A link to other yards offers the way back to a game or trial that's under way in that tab, and
  replaces it only if you abandon it. One that's over gives way to the link.
- A saved game or trial is set aside, and you start again, if any yard's marking or step isn't what its
  pins earn. A saved best result is ignored unless it's the number of scraps in some yard.
- A saved history is ignored as a whole if it's damaged: if it has more than ten trials, if one beats the
  best limit, or if it has fewer than ten and none of them set that best.

### Where the buttons are

- While you watch and pin on an upright screen of 360 × 640 or more, the whole yard, the spins, the main
  button, and the row that Undo shares with "Look again" are in sight together. The yard shrinks a little
  if it has to. On a smaller screen, or one that's held sideways, you may have to scroll to the buttons.
- No button moves when a look ends, or as pins come and go, since their list always has room for five.
- In a reveal, the tracks' switch and the main button stay in sight together, and the results scroll
  behind them.
- The main button is disabled for 0.9 s as a reveal begins, as the help closes, on the way back from a
  link, and when the page scrolls itself to the yard or to advice. The key R doesn't wait.
- Advice takes the hint's place for five seconds, so it covers nothing and has no ×. If that's out of
  sight the page scrolls to it, except during a look. "Copied" has a line of its own under its button.

## What is proved, and what is only tested

The proofs cover the rules, and not the page. So throughout, it's only tested that the page turns your
taps, loops and keys into the right changes, draws the yard that's marked, and saves the result.

### Proved for every input

- **Pins and looks.** A yard starts with no pins and all its looks, never has a pin too many, and never
  gives a look back. Until the reveal, every possible change is allowed, and does just what it says to
  that one pin, within the fence's margin. From the reveal on, none is.
- **Scoring.** The scale, the pairing, a stray's cost and a calm yard's points are as given. A closer pin
  with the same spin never earns less, the right spin within reach always beats the wrong one, and a pin
  right on a decoy claims nothing. No yard is called read unless it was. That every yard which was read
  is called so is only tested, as is the formula for distance.
- **Undo.** It restores the pins exactly, however many changes are undone, and the yard is then marked as
  if they had never been made. It's refused only after the reveal, or with nothing to take back. It's only
  tested that a whole drag is one change, that each yard starts with nothing to undo, and that the aim
  and the next spin are left alone.
- **Games and trials.** Each yard is marked once, in order, against its own eyes, and its marking never
  changes. Games and trials end where they should, and their points, results and limits are as given.
  Each yard has its number of scraps, which in a game is fewer than the last. Each step of a trial has
  fewer than the step below, or as many that show for less time. A trial starts and moves as given, and
  never has too many calm yards. It's only tested that its winds are fresh, and that one, two and three
  whirls come about as often.
- **Bests.** Each best becomes the better of itself and the new result or limit, and is left alone by the
  other way of playing. A trial joins the history only once its last yard is marked, and not if it's there
  already. Only the oldest is dropped to make room, and a game leaves the history as it was.

### Checked as the game runs

- Each yard is checked as it's dealt, with a proof that none gets through unless it keeps the four rules
  listed in "What every yard has", has no more whirls than it may, and has some if it must. Working out
  where a scrap is at a given moment is only tested, and so is that dealing always comes to an end.
- Each save is checked as it's read, with a proof that no wrong marking, step, best result or history
  gets through, as "Saving, links and Back" defines those. That a game which was really played is always
  accepted is only tested.

### Only tested

- A link deals what it always has. The winds and scraps of 200 courses are compared with fingerprints
  from the first release, in site/src/rules/course.tests. If those fail, links that have been sent
  would deal other yards, so don't just record them again.
- The answers are *all* the eyes of the combined wind. They're found by a numerical search, and a wind
  with a doubtful one is thrown away. Tests compare the search with a sweep of the whole yard on 600 winds.
- The wind follows its formula, and scraps and ribbons move with it. Scraps circle each eye the right
  way, and don't circle a decoy within 2 m of it.
- The counts of what fooled you agree with the reveals, and a calm yard's page gives nothing away.
- The page shows what it should. Tests play whole games and trials in Chromium, and read back the scores,
  the path and the history. They read the canvas's pixels for pins, ribbons and markers, and for scraps in
  all eight yards and at step 11.
- Nothing hides a track, and the eyes show between the tracks. Tests read the pixels on a phone, at step
  11 and at 240 and 400 scraps, with pins standing on eyes and on tracks.
- The buttons are where they should be, and wait when they should. Tests tap places on simulated touch
  screens, and measure the controls on 30 upright phones and on screens of other shapes. A look begins
  with the whole yard in sight in windows of 24 shapes, and a double click on a game's button, other than
  Undo, costs no more than one click.
- If the browser won't copy a challenge, the page shows its link. test/refused_copy.mjs makes it refuse.
- After Back, the yard that you watch is the one that's named, marked and revealed. test/back.mjs
  compares pages that Chromium has restored with new ones.
- Everything is drawn again after the browser resets its graphics. test/graphics_reset.mjs imitates a
  reset, and slow/graphics_crash.sh, which takes over a minute and is run by hand, causes real ones.

## Known limits

- A slow second tap on the last reveal's button can start a new game or trial, and so lose the end
  screen. It happens at 390 × 844, with three pins and half a second or more between the taps.
- Undo in the middle of a drag or a loop drops it, and takes back the change before it too.
- A very short drag, up to about 0.4 m on a phone or 0.2 m with a mouse, reverses a pin and doesn't move it.
- A loop's tail counts as part of the loop, so it pulls the pin off center.
- Nothing checks how hard a bend curves, and about one yard in 8,000 has one that's nearly straight.
- A bend can lie inside a whirl's wider loops, so closed ribbons may go round its marker.
- A parting within 0.8 m of the fence isn't counted as one, so the reveal doesn't mark it.
- If a duplicated tab finishes a trial that's among the last ten, it doesn't count again, even toward
  your best limit.
- A damaged link, such as `?wind=5.`, deals other yards without saying so.
- The checks on a save catch damage, but don't stop someone from writing one that could have been played.
- The letter keys go by their letters, so they do nothing in a layout such as Russian.
- In a light high-contrast theme, the tracks, the ribbons and the trial's path are hard to see.
- The game depends on sight, so there's no way to play it with a screen reader alone.
- It has been tried only in Chromium. Nobody has listened to the sound, and the difficulty hasn't been
  tried on players.

## The code

The code is in site/src, in four folders.

- rules/ has the wind, the dealing and the scoring, with no vars or views, and that's where the proofs
  are. A trial is a `Game` that has steps, so the two share their pins, looks, marking and saving. What
  can be undone is kept beside the `Game`, in a `Takebacks`, and is never saved.
- state/ has the vars. Start at play.stet, which has the game and its moves. unsaved.stet says when the
  page forgets everything else, and scene.stet says what's drawn over what. Read second_press.stet before
  you add a button, since it says which guard against a second press one needs.
- paint/ draws on the canvas.
- views/ has the markup, with each view's styles beside it. The page's layout is in site/src/app.css,
  and site/style.css has the colors and the classes that views share.

Tests lie beside what they test, and layout.tests, trial.tests and undo.tests cover subjects that span the
page. They share the games in rules/samples.tests and the steps in helpers.tests. The scripts in test/
drive Chromium for what a page test can't do.

It uses Stet's look, icons, dialog, tooltips and shortcuts. It leaves toasts, which float over the page,
since a phone's screen has no corner where one wouldn't hide a control. It leaves extra/gestures, which is
for panning and zooming, and holds back the start of a stroke that a loop needs. It leaves
extra/data_table too, since a yard's results and a trial's counts and history are short lists, and have
no columns to sort. And it leaves extra/undo, which keeps steps for redo and forgets those past a
limit. Undo here has neither, so it's a plain list.
