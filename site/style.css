/* This has the colors, and the classes that several views share. Every other rule is beside its
   view, and the page's layout is in src/app.css. */
@import "stet/look";

@palette { color: #f2b84b; gray: warm }

:root {
  color-scheme: dark;
  --font-heading: "Iowan Old Style", "Palatino Linotype", Palatino, Georgia, serif;
  --font-size: 15px;
  --radius: 10px;
  --straw: #ffd866;
  --night: #0f1830;
  --clockwise: #ff8f6b;
  --counterclockwise: #5fdcd4;
  --backdrop: radial-gradient(120% 90% at 30% 20%, #2b2019, #16110e) fixed;
}

body { background: var(--backdrop) }

.large { min-height: 3rem; font-size: 1.05rem; font-weight: 600 }
.hint { color: var(--muted-foreground) }
.notice { color: var(--straw); font-weight: 600 }

.clockwise { --spin: var(--clockwise) }
.counterclockwise { --spin: var(--counterclockwise) }

/* A list of pins, while they're being placed and once they've been marked. */
.rows { margin: 0; padding: 0; list-style: none; outline: none }

.rows li {
  display: flex;
  align-items: center;
  gap: 0.65rem;
  min-height: 2.6rem;
  margin: 0;
  border-bottom: 1px solid rgb(255 240 215 / 0.1);
}

.grow { flex: 1; padding-block: 0.35rem }

.pin {
  flex: none;
  width: 1.5rem;
  border-radius: 50%;
  background: var(--spin);
  color: #1a130e;
  font-weight: 700;
  line-height: 1.5rem;
  text-align: center;
}
