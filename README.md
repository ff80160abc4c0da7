# Find the Eye of It

A game about seeing a wind from very little. Straw, dust and one stolen hat blow across a bare yard,
each showing for about a second. Pin the eye of each invisible whirlwind, say which way it spins, and
don't be fooled where the wind only bends, or where winds meet and part. Then the whole flow is drawn
in ribbons. There are eight yards, from 400 scraps down to 12, and the end tells you the fewest that
you needed, with a link that deals a friend the same yards.

It's written in Stet, whose pages are experimental. It has been tried only in Chromium.

    stet run --watch    # serves it at http://127.0.0.1:8080, and needs Node 22.15 or later
    stet test           # the page's tests need Chromium
    stet prove
    stet release        # writes the site to site/dist

## Playing

- Tap the yard to place a pin, or draw a loop round an eye the way that it spins.
- Tap a pin to reverse it. Drag it to move it, or over the fence to take it out.
- With a keyboard, the arrows aim, P pins or reverses, X takes out, S switches the spin, L looks
  again and R reveals.

## Choices where the brief is silent

- A yard is 20 m wide and has from none to three whirls. The first, second and last always have some.
- You get five pins, and three looks of seven seconds that all show the same scraps. You can answer
  once the first look is over.
- A pin within 0.5 m of an eye earns 100, falling to 40 at 2 m. The wrong spin earns a quarter, and a
  stray costs 30, so a yard can score below zero. Placing no pins where nothing spins earns 100.
- You *read* a yard by pinning every whirl with its spin, and nothing else. Your result is the fewest
  scraps in a yard that you read, leaving out any where nothing spins.
- "Several sides" means three of left, right, above and below, each passed by a different scrap that's
  going round the eye between 0.6 and 2.2 m from it. Decoys get such scraps too while there are any
  left, so that a cluster isn't a clue.
- A reload keeps the game, but loses the rest of a look that's under way.

## The rules that it keeps

**Proved,** for every input:

- Each pin claims at most one whirl, within its reach, and no whirl is claimed twice. No other such
  pairing has a better total, and that total is the yard's score, but for the 100 for a calm yard.
- A closer pin never earns less, and the right spin within reach always beats the wrong one.
  Measuring the distance is only tested.
- Each yard has fewer scraps than the one before.
- A game marks each of its eight yards once. Pins can't be changed after the reveal, and a yard allows
  no more than five pins and three looks. That the page passes the right yard to be marked is only
  tested.

**Checked on every yard** as it's dealt, with a proof that no yard can skip the check:

- Every whirl has scraps passing on at least three sides during the look, and there's one hat. Judging
  which side a scrap passes is only tested, and so is that dealing always comes to an end.

**Only tested:**

- The answers are the eyes of the combined wind. They're found by a numerical search, and a wind with
  a doubtful one is thrown away. Tests compare the search with a sweep of the whole yard on 600 winds,
  and drop scraps to see that they circle each eye, the right way, and circle no decoy.
- Every yard has a bend and a parting. Scraps and ribbons move with the wind.
- What the page shows. Tests play whole games in Chromium, read back the scores, and read the canvas's
  pixels for scraps, pins, ribbons and markers.

Nobody has listened to the sound, and the difficulty hasn't been tried on players. The game depends on
sight, so there's no way to play it with a screen reader alone.

## The code

In site/src, rules/ has the wind, the dealing and the scoring, with no vars or views. paint/ draws on
the canvas, state/ has the vars, and views/ has the markup.

It uses Stet's look, icons, dialog, toasts, tooltips and shortcuts. It leaves extra/gestures, which is
for panning and zooming, and holds back the start of a stroke that a loop needs. It leaves
extra/data_table too, since a yard's results are a short list with a total, and have no columns to sort.
