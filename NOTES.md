# Notes

## Open questions
- **Is there one table for everyone?** The spec speaks of "a table" and of "callers", so all callers share one, and any of them may stop or clear another's job.
- **May two pieces share an edge?** That edge would be cut twice, or a neighbor's cuts could free a piece. So pieces that touch are refused.
- **How sharp is a sharp corner?** Here it's a turn of more than 30 degrees.
- **Does a lost vacuum spoil the cloth?** Here it doesn't. The table stops in time, and the cloth stays where it was.

## Rules that must always hold
1. Every segment of my outline is cut exactly once, however often the table is stopped.
2. Where a segment is split between windows, its parts meet at the same point.
3. The cloth never advances with the knife down.
4. A piece is never freed before its notches and drill holes are made.
5. The knife is lifted at every sharp corner.
6. Nothing is cut off the bed, without the vacuum, or with a dull blade.
7. The drawing shows as cut just what was cut.
