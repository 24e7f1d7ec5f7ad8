# Notes

## Rules that must always hold
1. Every segment of my outline is cut exactly once, however often the table is stopped.
2. Where a segment is split between windows, its parts meet at the same point.
3. The cloth never advances with the knife down.
4. A piece is never freed, and never comes loose from the roll, before its notches and drill holes are made.
5. The knife is lifted at every sharp corner.
6. Nothing is cut off the bed, without the vacuum, or with a dull blade.
7. The drawing shows as cut just what was cut.
8. A line that I didn't finish is never run, and I'm told so if I'm still listening, unless it's blank or a comment.
9. If I hang up, each whole line that reached the table is run just as if I had stayed.
10. An outline, a notch or a hole that was accepted is refused if I send it again for the same job, and no hole is drilled twice.
11. After `START WHOLE`, the cloth never moves between the first and the last cut of a piece that fits the bed.
12. The windows and the split pieces are just those that `WINDOWS`, or `WINDOWS WHOLE`, gave.
13. `AFTER` changes only the order of cuts. The same notches are accepted, the same strokes and holes are made in the same windows, and `WINDOWS` gives the same answer.

## Other rules

### Connections
- Commands are in capitals. A name is up to 64 letters, digits, `-`, `_` and `.`.
- A line may have 65,536 bytes. A longer one gets only `ERR too_big`, even if it's a comment or is unfinished.
- The connection is closed after a line that isn't a command or is too long, and after ten minutes of silence. The table carries on.
- A line that's still unfinished when the server shuts down gets the same reply as one that takes over 30 seconds.
- A caller who finds the server full gets `ERR busy`, and that's all that one gets who is dropped partway through a line to make room.
- A caller who reads nothing for a minute while a reply is waiting is dropped. The rest of that caller's lines are only run if it has hung up, or closed its sending side.
- A connection that begins as HTTP, TLS or STUN does is closed with no reply, since a web page could have made it.

### What's accepted
- The roll is a kilometre long. A job may have 2,000 pieces and 200,000 cuts, and a piece 2,000 points and 500 marks.
- A point that an outline repeats in a row, or repeats to close itself, counts once.
- A notch starts at the outline's nearest point, which has to be within 1 mm of the one given. It can't cross the outline, run along it or meet another notch, since that would free a part of the piece or cut an edge again. Nor can it graze a corner across the piece. If its start is rounded to just outside, it may go in by its own edge, or through or just past a corner that it passes within about 0.01 mm of.
- A hole at the very point where its piece has one gets `ERR mark`, or `ERR too_big` if the piece or the job is full. Points are compared by value. Holes that are 0.01 mm apart are different holes, and a hole may lie on a notch.
- An outline or a notch is refused if it would meet a cut that it's clear of, once they're split between windows. So is a notch that would then meet its own edge at a second point, or that starts beyond where a needle-thin corner closes its piece, and a hole or a notch's tip within 0.005 mm, across the roll, of an edge that's split. Whether such a file is accepted depends on the bed's length.
- Lines are judged as they arrive for plain `START`, even if the job will be started with `WHOLE`.

### Windows
- After plain `START`, a cut along the line between two windows belongs to the earlier.
- A piece fits the bed if its greatest x minus its least x is at most the bed's length. After `START WHOLE`, its marks wait for its window too, and a window includes both its ends. Each part or hole of a longer piece is made in the first window that reaches all of it.
- The last window is the last that has a cut, and empty ones before it count.
- A window's number is drawn midway between its far end and the one before.

### The order of cuts
- Apart from `AFTER` notches, each window's marks are made in the order that they were sent, piece by piece, and then the outlines in the same way.
- A notch's edge is found once its start has been moved to the outline and rounded. If rounding leaves the start just off the outline, it's the edge that it was moved to.
- The roll always goes on past the last cut. Strokes along the cloth's edge are still cut.
- A piece can be loose though a scrap still hangs on it. A single point holds nothing, as where a corner touches the cloth's edge, or where rounding brings both sides of a needle-thin corner together at a window's end.

### The table
- The table cuts at 500 mm a second, travels at 1,000 and advances the cloth at 250. A lift or a plunge takes 0.1 s, a hole 0.3 s, and a change of blade no time.
- A lost vacuum leaves the cloth where it was.
- Only the knife's strokes wear the blade, but a dull blade stops the drill and the conveyor too.
- The blade's wear and a lost vacuum carry over to the next job. A job that's started without the vacuum waits for it.
- `CLEAR` lifts the knife before it spreads the new roll, which takes no time.
