# Reviews

## 2027-01-07, at 167e03b

### Bug: an `AFTER` notch is cut in a loose piece, if its last edge is on the cloth's own edge
With the default options, send:

    OUTLINE a 0,0 600,0 600,400 0,400
    NOTCH a 300,400 300,390 AFTER
    START

**The right answer.** The notch is made while the piece is still held, as one on a piece's last edge is. This piece's last edge lies along the start of the roll, with no cloth beyond it, so the third stroke parts the piece from the roll. SPEC.md has inner marks cut "before a piece comes loose", rule 4 in NOTES.md agrees, and README.md says "A notch is never cut in a piece that has come loose."

**What it did.** Every line got `OK`. At `cuts=3/5 head=0,400`, the drawing had the first three edges cut, and no notch. The notch was the fourth cut, in a piece that was joined to nothing. The status still said `freed=0/1`, so the caller has no warning. `START WHOLE` does the same.

It also happens along either side of the cloth:
- `OUTLINE a 100,0 100,300 600,300 600,0` and `NOTCH a 600,150 590,150 AFTER`
- `OUTLINE a 100,1600 100,1300 600,1300 600,1600` and `NOTCH a 600,1450 590,1450 AFTER`

NOTES.md calls a piece loose "once the cuts around it are closed", which the program follows, but it doesn't mention the cloth's own edges. If the owner means there to be spare cloth beyond x = 0, y = 0 and the width, this is no bug, and the notes should say so. The drawing shows none.

### For the owner to decide
README.md or NOTES.md names each of these gaps, and each was tried.
- **`AFTER` is ignored on the stroke that frees a piece, and the reply is `OK`.** This is the open question in NOTES.md. For a piece that's split, that stroke needn't be on its last edge. With `OUTLINE a 1500,100 2500,100 2500,400 1500,400`, `NOTCH a 2200,400 2200,390 AFTER` is on the third edge, and is cut before it. So whether `AFTER` is heeded can change with the piece's place on the roll.
- **A refused mark doesn't stop a file.** `NOTCH a 300,102 300,110`, 2 mm from its edge, gets `ERR mark`. The `START` after it gets `OK`, and the piece is freed without that notch.
- **A corner that's rounded off by tiny edges is cut without lifting.** The knife turned 90 degrees within 0.2 mm, through `599.88,100 599.93,100.01 599.97,100.04 599.99,100.08 600,100.13`.
- **There's no least gap between cuts.** `OUTLINE a 0,100 2000.02,400 0,700` goes over one 0.02 mm stroke twice, and holes 0.01 mm apart are both drilled.
- **One caller can keep all the others waiting.** With 40 of slow/intricate.py's combs, the last `OUTLINE` took 4 s. `START WHOLE` took 77 s, and `STATUS` on other connections waited that long. A more likely job, of 100 nested flounces with 1,980 points each, loaded in 2 s and started in 0.02 s.

### Tried, with nothing found
- About 120,000 random jobs through the built server, against a separate model in exact arithmetic. They had needle-thin corners, points on and beside windows' ends, `AFTER`, and both kinds of `START`. The drawing's strokes, holes and dots, the lifts, the totals and `WINDOWS` all matched. The model counted only cuts as freeing a piece, and not the cloth's edges.
- Odd numbers, every byte alone and after a command, CR LF, comments that look like HTTP, lines at the size limit, and an unfinished last line. A file that begins with a byte-order mark gets `ERR unknown`.
- A file of 182,000 lines sent in one go, 40 callers who fetched its drawing at once, and callers who were partway through a line during a long `START WHOLE`.

## 2027-01-07, at 438a68e
The code is the same as in the review above, so its bug and its gaps still stand.

### Bug: a fair notch at a window's end can be refused
With the default options, send:

    OUTLINE a 1650,100 2450,110 2450,900 1650,900
    NOTCH a 2000,104 2000,114

**The right answer** is `OK`. The notch is given 0.38 mm from its edge, and goes straight in. Its start is moved to 2000,104.37, and it meets the outline at just one point: 2000,104.375 as sent, or 2000,104.38 once the edge is split there. NOTES.md refuses a notch for rounding only if it would meet a cut that it was clear of, meet its own edge a second time, or have its tip within 0.005 mm of a split edge. This one does none of those, and README.md says that fair notches are accepted.

**What it did.** The notch got `ERR mark the mark is too close to a cut that's split between windows`, with `AFTER` or without it. A `START` after that freed the piece with no notch. The same notch is accepted at x = 1999 or 2001, and so are the piece and its notch when both are moved 1,000 mm back.

A slanted notch can be refused too: `OUTLINE a 2597,901 1897,990 1685,747 2173,480` and `NOTCH a 2000,977 2007,970`. It's rare. Of about 8,000 random notches that were given in whole millimetres at x = 2000, 24 were refused in this way.

It can also keep a whole job from being cut with `START WHOLE`. These three lines each get `OK`:

    OUTLINE a 100,100 3300,130 3300,900 100,900
    NOTCH a 2700,124 2700,134
    OUTLINE b 700,1000 2200,1000 2200,1400

`WINDOWS WHOLE` should then get `OK at=0,700,2700 split=a`, as it does without the notch. It and `START WHOLE` both got `ERR mark a mark in a is too close to a cut that's split between windows`.

### For the owner to decide
- **A file is only partly loaded if its sender hangs up without reading the replies.** An 8.8 KB file had 50 pieces with five holes each, and then `START`. Each time that it was sent by `cat file > /dev/tcp/HOST/PORT`, `cat` succeeded, but only about the first 8 KB was run. That left 47 pieces, the last with three of its holes, and a `START` from another connection cut them so. A file of 600 bytes works that way, and README.md's way of sending works for both.
- **A piece can be cut in an offcut that's already loose.** Send `OUTLINE u 100,0 200,0 200,300 500,300 500,0 600,0 600,400 100,400`, `OUTLINE b 250,50 450,50 450,250 250,250`, `NOTCH b 350,50 350,60 AFTER` and `START`. u's cuts and the cloth's side close off the cloth around b, and b's outline and notch are cut after that. Like the first review's bug, this depends on whether there's spare cloth beyond the edge. But here no stroke of b is on that edge.
- **A very large file stalls if its lines are refused, and its sender reads nothing until it has sent them all.** A 5 MB file of 195,000 lines loaded in a second. Sent again, it hung for 60 s, and then the connection was reset. The job wasn't harmed.

### Tried, with nothing else found
- About 90,000 random notches on curves, at and beside corners, and at windows' ends, looking for fair ones that are refused. About 1 in 100 of those given just beside a corner got `ERR mark the notch cuts through a`. Those that were looked at graze a corner that points into the piece, so they aren't counted as a bug.
- 2,100 random jobs with a 1 m blade, on three lengths of bed. At each of their 16,600 stops, the length drawn, the head and the green pieces agreed with the wear and the status. Losing the vacuum there changed nothing, and each final drawing was that of an undisturbed run. So were 120 more, while six callers at once changed the blade, lost the vacuum and fetched drawings.
- A job's time at real speed against NOTES.md's figures, a piece at the roll's far end, bad options, no-break spaces, and a mistyped command in the middle of a long file.
- The 30 second and ten minute limits, after blank lines and comments and with lines that arrive in parts.
- Drawings during eight slow `WINDOWS WHOLE`, 300 `WINDOWS` at once on a job near the limit on cuts, memory over 20,000 jobs, and a shutdown and restart during `START WHOLE`.

The SVG's text was read, but it still hasn't been seen in a browser.
