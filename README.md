# Find the Eye of It

A game about seeing a wind from very little. Straw, dust and one stolen hat blow across a bare yard,
each showing for about a second. Pin the eye of each invisible whirlwind, say which way it spins, and
don't be fooled where the wind only bends, or where winds meet and part. Then the whole flow is drawn
in ribbons. There are eight yards, from 400 scraps down to 12, and the end tells you the fewest that
you needed, with a link that deals a friend the same yards. Or take the trial, "Find your limit", which
gets harder as you read yards and easier as you misread them.

It's written in Stet, whose pages are experimental. It has been tried only in Chromium.

    stet run --watch    # serves it at http://127.0.0.1:8080, and needs Node 22.15 or later
    stet test --scripts # the page's tests and those in test/ need Chromium
    stet prove
    stet release        # writes the site to site/dist

## Playing

- Tap the yard to place a pin, or draw a loop round an eye the way that it spins.
- Tap a pin to reverse it. Drag it to move it, or over the fence to take it out.
- Undo takes back your last change to the pins, and so on to the start of the yard.
- With a keyboard, the arrows aim, P pins or reverses, X takes out, S switches the spin, L looks
  again and R reveals. U undoes, as does Ctrl+Z, or Command+Z on a Mac.
- After a reveal, "Show what the scraps told you" draws every scrap's track over all else, so no
  marker, label or pin hides one. Each eye then has a small, solid marker that shows its place and spin,
  and the pins, labels and decoys are dimmed behind it.

## Undo

- Placing, moving, reversing or taking out a pin is one thing, whether by pointer, button or key. So is
  a whole drag or loop, even a drag that ends where it began.
- Undo leaves the pins exactly as they were before that thing, in place, spin and order. A yard scores
  just as if what was undone had never been done. It costs nothing, and there's no redo.
- Undo takes back neither a look nor a reveal. Aiming, choosing the next spin and anything that was
  refused don't count either, and Undo leaves them as they are.
- Every press counts, however quick, so a double click takes back two things.
- With nothing to take back, the button is disabled and the keys do nothing. A key that's held down
  undoes once. Undoing in the middle of a drag or a loop drops that too.
- A reveal, a reload or abandoning forgets what could have been undone. A reload keeps the pins.
- The button shares a row with "Look again", so it doesn't push the main button down.

## Where the buttons are

- While you watch and pin on an upright screen of 360 × 640 or more, the whole yard, Undo, "Look again",
  the spins and the main button are in sight together. The yard shrinks a little if it has to. On a
  smaller screen, or one that's held sideways, you may have to scroll to the buttons.
- No button moves when a look ends, or as pins come and go. The list always has room for five.
- In a reveal, the tracks' switch and the main button stay in sight together, and the results scroll
  behind them.
- The main button is disabled for 0.9 s whenever it may have come where another control just was: as a
  reveal begins, as the help closes, on the way back from a link, and when the page scrolls itself to
  the yard or to advice. The key R doesn't wait.
- Advice takes the hint's place for five seconds, so it covers nothing and has no ×. If that's out of
  sight the page scrolls to it, except during a look. "Copied" has a line of its own under its button.

## The trial

- There are eleven steps. Steps 1 to 8 have the game's numbers of scraps. Steps 9, 10 and 11 have 12,
  which show for three quarters, a half and a third of their usual time, to the nearest tenth of a
  second, halves up. They move at the wind's speed, so their tracks are shorter. Looks, pins, points
  and decoys are as in the game.
- It starts at step 5. Reading a yard with whirls goes one step harder, and misreading any yard goes
  one easier. Reading a calm yard stays put, as does a move past either end.
- It ends with its twelfth yard that has whirls, one to three each. None, one or two calm yards come
  anywhere before that one, and nothing tells them apart before their reveal. So how far along you are
  is the number of yards with whirls that have been revealed.
- Each yard has a fresh wind, which no link deals. A trial has no link.
- Your *limit* is the hardest step where you read at least two yards with whirls, and no fewer than
  you misread there. A misread calm yard counts against its step, and a read one counts for nothing.
  If no step qualifies, there's no limit yet.
- The end draws your path, lets you look back at any yard, and counts what fooled you as the reveals
  told it. A second pin on a whirl is a stray "elsewhere", and a whirl with the wrong spin isn't missed.
- The browser keeps the limits of your last ten finished trials, and your best ever. A trial is
  recorded at its last reveal, and from then on can't be abandoned. If a duplicated tab finishes a
  trial that's among those ten, it isn't recorded again. A damaged record is ignored as a whole.
- Games and trials never change each other's bests.

## Choices where the brief is silent

- A yard is 20 m wide and has from none to three whirls. A game's first, second and last have some.
- You get five pins, and three looks of seven seconds that all show the same scraps. You can answer
  once the first look is over.
- A pin within 0.5 m of an eye earns 100, falling to 40 at 2 m. The wrong spin earns a quarter, and a
  stray costs 30, so a yard can score below zero. Placing no pins where nothing spins earns 100.
- You *read* a yard by pinning every whirl with its spin, and nothing else. A game's result is the
  fewest scraps in a yard that you read, leaving out any where nothing spins.
- "Several sides" means three of left, right, above and below, each passed by a different scrap that's
  going round the eye between 0.6 and 2.2 m from it. Decoys get such scraps too while there are any
  left, so that a cluster isn't a clue.
- A tab has one game or trial at a time, and closing the tab loses it. A reload keeps it, but loses
  the rest of a look that's under way.
- The browser's Back shows the tab's game as it now stands. If another page has changed it, then as
  with a reload, the rest of a look, what could be undone and the yard being looked back at are forgotten.
- Abandoning either, from the help, doesn't ask twice. It leads to the first screen, with no link.
- A link to another course offers the way back to a game or trial that's under way in that tab, and
  replaces it only if you abandon it. One that's over gives way to the link.
- A replayed link counts toward the game's best ever.
- A bend may be nearly straight, as in about one yard in 8,000.
- A saved game or trial is set aside, and you start again, if any yard's marking or step isn't what
  its pins earn. A saved best for the game is ignored unless it's the number of scraps in some yard.

## Limits

- Undo in the middle of a drag drops the drag, and takes back the change before it too.
- If two copies of a duplicated tab finish the same trial, only the first counts, even toward your best
  limit.
- A bend can lie inside a whirl's wider loops, so closed ribbons may go round its marker.
- A parting within 0.8 m of the fence isn't counted as one, so the reveal doesn't mark it.
- A very short drag, up to about 0.4 m on a phone or 0.2 m with a mouse, reverses a pin and doesn't move it.
- A loop's tail counts as part of the loop, so it pulls the pin off center.
- A damaged link, such as `?wind=5.`, deals other yards without saying so.
- The letter keys go by their letters, so they do nothing in a layout such as Russian.
- In a light high-contrast theme, the tracks, the ribbons and the trial's path are hard to see.

## The rules that it keeps

The proofs cover the rules, and not the page. So for every rule below, it's only tested that the page
turns your taps, loops and keys into the right changes, draws the yard that's marked, and saves the
result.

**Proved,** for every input:

*Scoring*

- Each pin claims at most one whirl, within 2 m, and no whirl is claimed twice. No other such pairing
  has a better total. That total is the yard's score, except that a calm yard with no pins earns 100.
- A pin earns what the scale above says, for its distance to the nearest decimeter. A closer pin with
  the same spin never earns less, and within 2 m the right spin always beats the wrong one. A pin right
  on a decoy claims nothing. The formula for distance is only tested.
- A yard is called read only if every whirl has a pin within 2 m that has its spin, and there's no other
  pin. That every such answer is called read is only tested.

*Pins and Undo*

- A yard starts with no pins and three looks. It allows five pins at most, and never gives a look back.
- Until the reveal, you can add a pin if there's room, and move, reverse or remove any that's there.
  Each does just that to that pin, except that a pin is kept 0.6 m inside the fence. After the reveal,
  that yard's pins never change.
- Undo leaves the pins exactly as they were before the last change that wasn't refused. However many
  changes you make and then undo, the yard is marked as if you had never made them.
- Undo is refused only after the reveal, or with nothing to take back. It's only tested that a whole drag
  is one change, that each yard starts with nothing to undo, and that the aim and next spin are left alone.

*Games and trials*

- Each yard is marked once, in order, against its own eyes, and its marking never changes. A game ends
  with its eighth yard, and a trial with its twelfth that has whirls. The points are the sum of the yards'.
- Each yard of a game has fewer scraps than the one before. Each step of a trial has fewer than the
  step below, or as many that show for less time.
- A game's result is the fewest scraps in any yard with whirls that you read, and there's none if you
  read no such yard. Your best ever becomes the lesser of itself and that result.
- A trial starts at step 5, and moves between steps as "The trial" says. Each yard has the scraps of its
  step, and at most two are calm. It's only tested that the winds are fresh, and that one, two and three
  whirls come about as often.
- A trial's limit is the hardest step where you read at least two yards with whirls, and no fewer than
  you misread. There's no limit only if there's no such step.
- A trial is recorded only once its last yard is marked, and not if it's already among the last ten. Only
  the oldest is dropped to make room. Your best limit becomes the harder of itself and the recorded one.
- Games and trials never change each other's bests, and a game never changes the record of trials.

**Checked as each yard is dealt,** in a game and at every step of a trial, with a proof that no yard
that breaks these gets through:

- Every whirl has scraps passing on at least three sides, as that's defined above, and each of them
  shows inside the fence and within the look. Working out where a scrap is at a given moment is only
  tested.
- Every answer is a place where the combined wind stands still, at least 2.8 m inside the fence. At
  16 points that are 1.3 m from it, the wind goes round it the way that it's said to spin.
- A yard has at most three whirls, and a game's first, second and last have at least one.
- No two eyes are within 3.8 m of each other, and no decoy that the reveal marks is within 2.6 m of an
  eye. A parting within 0.8 m of the fence isn't marked.
- Every yard has one hat, a bend and a parting. Each parting is a still place inside the fence, and no
  bend is said to curve against the combined wind. Nothing checks how hard a bend curves.

That dealing always comes to an end is only tested.

**Checked as a save is read:**

- Every marking in a saved game or trial is what its pins earn in its yard, and a trial's steps are
  what its markings give, with a proof that no other gets through. That one which was really played is
  always accepted is only tested.
- The game's best ever is the number of scraps in some yard.
- The record has at most ten trials, and none beats your best limit. If it has fewer than ten, the best
  is the limit of one of them.

These catch a damaged save, but don't stop someone from writing one that could have been played.

**Only tested:**

- A link deals what it always has. The winds and scraps of 200 courses are compared with fingerprints
  from the first release, in site/src/rules/course.tests. If those fail, links that have been sent
  would deal other yards, so don't just record them again.
- The answers are *all* the eyes of the combined wind. They're found by a numerical search, and a
  wind with a doubtful one is thrown away. Tests compare the search with a sweep of the whole yard on
  600 winds.
- Scraps circle each eye the right way, and don't circle a decoy within 2 m of it. A whirl's wider loops
  can go round a bend.
- The formula for the wind, and that scraps and ribbons move with it.
- That the counts of what fooled you agree with the reveals, and that the page is the same for a calm
  yard as for any other until its reveal.
- What the page shows. Tests play whole games and trials in Chromium, and read back the scores, the path
  and the record. They read the canvas's pixels for scraps in all eight yards and at step 11, and for
  pins, ribbons and markers. They also see that a look begins with the whole yard in sight in windows of
  24 shapes, and that a double click on a game's button, other than Undo, costs no more than one click.
- All of "Where the buttons are". Tests tap places on simulated touch screens, and measure the controls
  on 30 upright phones and on screens of other shapes.
- That after Back, the yard that you watch is the one that's named, marked and revealed. test/back.mjs
  compares pages that Chromium has restored with new ones.
- That everything is drawn again after the browser resets its graphics. test/graphics_reset.mjs imitates
  a reset, and slow/graphics_crash.sh, which takes over a minute and is run by hand, causes real ones.
- That nothing hides a track, and that the eyes show between the tracks. Tests read the pixels on a
  phone, at step 11 and at 240 and 400 scraps, with pins standing on eyes and on tracks.

Nobody has listened to the sound, and the difficulty hasn't been tried on players. The game depends on
sight, so there's no way to play it with a screen reader alone.

## The code

In site/src, rules/ has the wind, the dealing and the scoring, with no vars or views. paint/ draws on
the canvas, state/ has the vars, and views/ has the markup. A trial is a `Game` that has steps, so the
two share their pins, looks, marking and saving. What can be undone is kept beside the `Game`, in a
`Takebacks`, and is never saved.

It uses Stet's look, icons, dialog, tooltips and shortcuts. It leaves toasts, which float over the page,
since a phone's screen has no corner where one wouldn't hide a control. It leaves extra/gestures, which is
for panning and zooming, and holds back the start of a stroke that a loop needs. It leaves
extra/data_table too, since a yard's results and a trial's counts and record are short lists, and have
no columns to sort. And it leaves extra/undo, which keeps steps for redo and forgets those past a
limit. Undo here has neither, so it's a plain list.
