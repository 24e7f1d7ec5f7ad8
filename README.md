# Conveyor Fabric Cutter
A TCP server that plays a conveyor cutting table, so that a pattern designer can check a cutting file before spoiling good cloth. It takes outlines, notches and drill marks along a long roll, cuts them one bed-sized window at a time, and draws what it has cut.

## Running it
    stet build
    tmp/main --listen 127.0.0.1:7000 --speed 100

Then, in another bash, cut the example gown and save its drawing as /tmp/gown.svg:

    exec 3<>/dev/tcp/127.0.0.1/7000
    cat examples/gown.cut >&3
    sleep 2
    printf 'STATUS\nDRAWING\n' >&3
    sed '/<\/svg>/q' <&3 > /tmp/replies
    grep -E '^(ERR|OK state)' /tmp/replies
    sed -n '/<svg/,$p' /tmp/replies > /tmp/gown.svg

| Option | Default | Sets |
|-|-|-|
| `--bed MM` | 2000 | the bed's length, from 100 to 10000 |
| `--width MM` | 1600 | the cloth's width, from 100 to 10000 |
| `--blade METRES` | 500 | how far a blade cuts before it's dull |
| `--speed TIMES` | 1 | how many times faster than a real table it runs |

There's one table, which all callers share with no sign-in. Nothing is saved when the server stops.

## The protocol
A request is one line, and its reply is `OK …` or `ERR code explanation` (src/refusal.stet lists the codes). Blank lines, and those that begin with `#`, get no reply. A point is `x,y` in millimetres, with up to two decimals. x runs along the roll, and y across it.

| Request | What it does |
|-|-|
| `OUTLINE name x,y x,y x,y ...` | Adds a piece. Its outline is closed for you, and can't cross itself or touch another piece. |
| `NOTCH name x,y x,y` | Adds a slit, from a point on the piece's outline to one inside it. |
| `DRILL name x,y` | Adds a hole inside the piece. |
| `START` | Begins cutting. The job can't be changed after this. |
| `STATUS` | Reports progress, as below. |
| `VACUUM OFF`, `VACUUM ON` | Loses the vacuum, which lifts the knife and stops the table, or restores it. |
| `BLADE` | Lifts the knife and fits a new blade. |
| `DRAWING` | Replies `OK n`, and then n bytes of SVG. |
| `CLEAR` | Drops the job, finished or not, and spreads a new roll. |

    OK state=cutting freed=0/1 cuts=3/7 window=1/2 head=0,0 knife=up lifts=3 vacuum=on blade=100%

The state is `loading`, `cutting`, `no_vacuum`, `dull_blade` or `finished`. A stopped table goes on by itself, from the same point, once it has the vacuum and a sharp blade. `freed` counts pieces, `cuts` counts straight strokes and holes, and `blade` is the life that's left.

In the drawing, cut lines are solid and uncut ones dashed, freed pieces are green, and notches and holes are red. An orange dot shows where the knife goes into an outline: at its start, after a sharp corner, or at a window's edge.

## What's proved
- When a segment is split between windows, its parts run from one end to the other and never go back. Each begins at the very point where the last one ends, which is within 0.005 mm of the segment.
- Putting the cuts in order loses none and repeats none. The table makes them in that order, and goes on from just where it stopped, so it skips nothing and cuts nothing again.
- A piece is never freed before its marks are made: after each mark in the plan, some of that piece's outline is still to be cut.
- The cloth never advances with the knife down.
- Nothing is cut off the bed, without the vacuum, or with a dull blade.
- The knife never takes a turn that's judged sharp without lifting, and is never dragged between cuts.

## What's only tested
- That the cuts which are gathered for a job are just the parts of its edges and its marks, and that the table finishes them all. Generated jobs are compared with a plain model, while the vacuum and the blade are interrupted at random.
- That the turns which are judged sharp are those over 30 degrees, how fast a blade wears, and which point of a stroke the knife has reached when it's stopped.
- Refusing outlines that cross or touch, and marks that are outside their piece.
- The protocol, the timing, the status and the drawing.
