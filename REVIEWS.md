# Reviews

## 2027-01-07, at 167e03b

### Bug: an `AFTER` notch is cut in a loose piece, if its last edge is on the cloth's own edge
With the default options, send:

    OUTLINE a 0,0 600,0 600,400 0,400
    NOTCH a 300,400 300,390 AFTER
    START

**The right answer.** The notch is made while the piece is still held, as one on a piece's last edge is. This piece's last edge lies along the start of the roll, with no cloth beyond it, so the third stroke parts the piece from the roll. SPEC.md has inner marks cut "before a piece comes loose", rule 4 in NOTES.md agrees, and README.md says "A notch is never cut in a piece that has come loose."

**What it did.** Every line got `OK`. At `cuts=3/5 head=0,400`, the drawing had the first three edges cut, and no notch. The notch was the fourth cut, in a piece that was joined to nothing. The status still said `freed=0/1`, so the caller has no warning. `START WHOLE` does the same.

It also happens along either side of the cloth:
- `OUTLINE a 100,0 100,300 600,300 600,0` and `NOTCH a 600,150 590,150 AFTER`
- `OUTLINE a 100,1600 100,1300 600,1300 600,1600` and `NOTCH a 600,1450 590,1450 AFTER`

NOTES.md calls a piece loose "once the cuts around it are closed", which the program follows, but it doesn't mention the cloth's own edges. If the owner means there to be spare cloth beyond x = 0, y = 0 and the width, this is no bug, and the notes should say so. The drawing shows none.

### For the owner to decide
README.md or NOTES.md names each of these gaps, and each was tried.
- **`AFTER` is ignored on the stroke that frees a piece, and the reply is `OK`.** This is the open question in NOTES.md. For a piece that's split, that stroke needn't be on its last edge. With `OUTLINE a 1500,100 2500,100 2500,400 1500,400`, `NOTCH a 2200,400 2200,390 AFTER` is on the third edge, and is cut before it. So whether `AFTER` is heeded can change with the piece's place on the roll.
- **A refused mark doesn't stop a file.** `NOTCH a 300,102 300,110`, 2 mm from its edge, gets `ERR mark`. The `START` after it gets `OK`, and the piece is freed without that notch.
- **A corner that's rounded off by tiny edges is cut without lifting.** The knife turned 90 degrees within 0.2 mm, through `599.88,100 599.93,100.01 599.97,100.04 599.99,100.08 600,100.13`.
- **There's no least gap between cuts.** `OUTLINE a 0,100 2000.02,400 0,700` goes over one 0.02 mm stroke twice, and holes 0.01 mm apart are both drilled.
- **One caller can keep all the others waiting.** With 40 of slow/intricate.py's combs, the last `OUTLINE` took 4 s. `START WHOLE` took 77 s, and `STATUS` on other connections waited that long. A more likely job, of 100 nested flounces with 1,980 points each, loaded in 2 s and started in 0.02 s.

### Tried, with nothing found
- About 120,000 random jobs through the built server, against a separate model in exact arithmetic. They had needle-thin corners, points on and beside windows' ends, `AFTER`, and both kinds of `START`. The drawing's strokes, holes and dots, the lifts, the totals and `WINDOWS` all matched. The model counted only cuts as freeing a piece, and not the cloth's edges.
- Odd numbers, every byte alone and after a command, CR LF, comments that look like HTTP, lines at the size limit, and an unfinished last line. A file that begins with a byte-order mark gets `ERR unknown`.
- A file of 182,000 lines sent in one go, 40 callers who fetched its drawing at once, and callers who were partway through a line during a long `START WHOLE`.
