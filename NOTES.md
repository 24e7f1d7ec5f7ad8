# Notes

## Open questions
- **Does a thread of cloth that's about 0.01 mm wide hold a piece, if a notch has nicked it?** A notch's start is rounded, so it may touch a neighbor, or the cloth's edge, that's under 0.01 mm from its own edge. Only outlines are counted as parting cloth from the roll, so such a thread is taken to hold until they have. A least gap between cuts would settle it.

## Rules that must always hold
1. Every segment of my outline is cut exactly once, however often the table is stopped.
2. Where a segment is split between windows, its parts meet at the same point.
3. The cloth never advances with the knife down.
4. A piece is never freed before its notches and drill holes are made.
5. The knife is lifted at every sharp corner.
6. Nothing is cut off the bed, without the vacuum, or with a dull blade.
7. The drawing shows as cut just what was cut.
8. A line that I didn't finish is never run, and I'm told so if I'm still listening, unless it's blank or a comment.
9. No hole is drilled twice.
10. An outline, a notch or a hole that was accepted is refused if I send it again for the same job.
11. After `START WHOLE`, the cloth never moves between the first and the last cut of a piece that fits the bed.
12. The windows and the split pieces are just those that `WINDOWS`, or `WINDOWS WHOLE`, gave.
13. Every rule that must hold after `START` holds after `START WHOLE` too.
14. `AFTER` changes only the order of cuts. The same strokes and holes are made, each in the same window, so `WINDOWS` gives the same answer with it or without it.
15. A notch is accepted with `AFTER` just when it would be accepted without it.
16. No notch or hole is made in a piece that has come loose from the roll.
17. If I hang up, each whole line that reached the table is run just as if I had stayed.

## Other rules
- All callers share one table, and any of them may stop or clear another's job.
- Pieces that touch are refused, since a shared edge would be cut twice, or a neighbor's cuts could free a piece.
- There's no least gap between cuts. Where rounding lays the two sides of a needle-thin corner on one stroke, the knife goes over it twice, and each side still counts as cut once. A notch's start is rounded too, and may touch a neighbor that's under 0.01 mm from its piece.
- There's no least radius. A corner is sharp when one edge turns from the last by more than 30 degrees, so a corner that's rounded off by tiny edges is cut without lifting.
- There's no limit on the time to check an outline, or to judge a job again for `START WHOLE`, and other callers wait meanwhile. They don't wait for `WINDOWS`.
- A lost vacuum leaves the cloth where it was.
- The roll is a kilometre long. A job may have 2,000 pieces and 200,000 cuts, a piece 2,000 points and 500 marks, and a line 65,536 bytes.
- A name is up to 64 letters, digits, `-`, `_` and `.`. Commands are in capitals.
- A refused request changes nothing, and later lines still run, so a file with a refused mark is cut without it.
- The connection is closed after a line that isn't a command or is too long, after ten minutes of silence, and when a line takes over 30 seconds to arrive. The table carries on. A caller who finds the server full gets `ERR busy`, and that's all that one gets who is dropped partway through a line to make room.
- A caller who reads nothing for a minute while a reply is waiting is dropped. The rest of that caller's lines are only run if it has hung up, or closed its sending side.
- A line that's still unfinished when the server shuts down gets the same reply as one that takes over 30 seconds. One that's too long gets only `ERR too_big`, even if it's a comment.
- A connection that begins as HTTP, TLS or STUN does is closed with no reply, since a web page could have made it.
- A point that an outline repeats in a row, or repeats to close itself, counts once.
- A notch starts at the outline's nearest point, which has to be within 1 mm of the one given. It can't cross the outline, run along it or meet another notch, since that would free a part of the piece or cut an edge again. Nor can it graze a corner across the piece. If its start is rounded to just outside, it may go in by its own edge, or through or just past a corner that it passes within about 0.01 mm of.
- A hole at the very point where its piece has one gets `ERR mark`, or `ERR too_big` if the piece or the job is full. Points are compared by value. Holes that are 0.01 mm apart are different holes, and a hole may lie on a notch.
- An outline or a notch is refused if it would meet a cut that it's clear of, once they're split between windows. So is a notch that would then meet its own edge at a second point, or that starts beyond where a needle-thin corner closes its piece, and a hole or a notch's tip within 0.005 mm, across the roll, of an edge that's split. Whether such a file is accepted depends on the bed's length.
- `CLEAR` lifts the knife before it spreads the new roll, which takes no time.
- After plain `START`, windows begin at multiples of the bed's length. A cut along the line between two belongs to the earlier.
- A piece is short if its greatest x minus its least x is at most the bed's length. After `START WHOLE`, the first window begins at 0, and the next at this one's far end or at the least x of a short piece that's still uncut, whichever is less. The last window is the last that has a cut, and empty ones before it count.
- After `START WHOLE`, a short piece is cut with all its marks in the first window that holds all of it, ends included. A long piece is split at each window's far end, and each part or hole is made in the first window that reaches all of it.
- Lines are judged as they arrive for plain `START`, even if the job will be started with `WHOLE`. `START WHOLE` and `WINDOWS WHOLE` judge the job again as it would be cut, for rounding and for the limit on cuts. The explanation names the piece, but not which of its marks. A job that they refuse can still be started with plain `START`.
- The status and the drawing have plain `START`'s windows and cuts until a job is started, and then its own. A window's number is drawn midway between its far end and the one before.
- In each window, every piece's marks come before any outline, except for notches that follow their edges. Otherwise cuts are made in the order that they were sent, piece by piece.
- Each part of an `AFTER` notch is cut straight after its edge's part in the same window, and several on one edge in the order sent. It's cut with the window's other marks if there's no such part, or if the piece would be loose by then. The reply is `OK` all the same.
- There's no spare cloth beyond x = 0, y = 0 or the full width, but the roll always goes on past the last cut. Strokes along the cloth's edge are still cut.
- A piece is loose once no uncut cloth joins it to the rest of the roll, whichever piece's cuts did it, and even if a scrap still hangs on it. A single point holds nothing, as where a corner touches the cloth's edge, or where rounding brings both sides of a needle-thin corner together at a window's end. A loose piece only counts as freed once all its strokes are cut.
- A notch's edge is the one that its start is on, once that has been moved to the outline and rounded. At a corner, it's the one that leaves the corner. If rounding leaves the start just off the outline, it's the edge that it was moved to.
- The table cuts at 500 mm a second, travels at 1,000 and advances the cloth at 250. A lift or a plunge takes 0.1 s, a hole 0.3 s, and a change of blade no time. An advance takes time by its length.
- Only the knife's strokes wear the blade, but a dull blade stops the drill and the conveyor too.
- The blade's wear and a lost vacuum carry over to the next job. A job that's started without the vacuum waits for it.
