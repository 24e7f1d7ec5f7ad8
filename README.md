# Conveyor Fabric Cutter
This is a TCP server that plays a conveyor cutting table, so that a pattern designer can check a cutting file before spoiling good cloth. You send it the pieces of a garment, start it, and fetch a drawing of what it has cut.

- A **piece** is a closed outline that's laid out on a long roll of cloth.
- A **notch** is a short slit that goes into a piece from its outline, to show where seams should meet. Notches and drilled holes are a piece's **marks**.
- A **window** is the stretch of the roll that lies on the table's bed at one time. The table makes the cuts in one window, and then advances the cloth to the next. A piece that lies across a window's end is **split** between the two.
- A **job** is all the pieces and marks that have been sent for one roll.

## Cutting the example
Build the server and start it, a hundred times faster than a real table:

    stet build
    tmp/main --listen 127.0.0.1:7000 --speed 100

It prints `listening on 127.0.0.1:7000`. In another bash, in the same folder, send it the example gown, wait for it to be cut, and ask for the status and the drawing:

    exec 3<>/dev/tcp/127.0.0.1/7000
    cat examples/gown.cut >&3
    sleep 2
    printf 'STATUS\nDRAWING\n' >&3
    sed '/<\/svg>/q' <&3 > tmp/replies
    sed -n '/<svg/,$p' tmp/replies > tmp/gown.svg
    grep -E '^(ERR|OK state)' tmp/replies

No line of the gown is refused, so this prints only the status:

    OK state=finished freed=5/5 cuts=146/146 window=3/3 head=4700,60 knife=up lifts=40 vacuum=on blade=96%

The drawing is in tmp/gown.svg. Its outlines are dashed until they're cut, and then solid. Pieces that have been cut out are green, and marks are red. An orange dot shows each place where the knife goes into an outline.

| Option | Default | What it sets |
|-|-|-|
| `--bed MM` | 2000 | The bed's length, from 100 to 10000 |
| `--width MM` | 1600 | The cloth's width, from 100 to 10000 |
| `--blade METRES` | 500 | How far a blade cuts before it's dull |
| `--speed TIMES` | 1 | How many times faster than a real table it runs |

All callers share one table, with no sign-in, so any of them may stop or clear another's job. Nothing is saved when the server stops.

## Commands
A request is one line, and its reply is `OK …` or `ERR code explanation`. The codes are listed in src/refusal.stet. A refused request changes nothing, and later lines still run, so a file with a refused mark is cut without it. A point is `x,y` in millimetres, with up to two decimals, where x runs along the roll and y across it.

| Request | What it does |
|-|-|
| `OUTLINE name x,y x,y x,y ...` | Adds a piece. Its outline is closed for you, and can't cross itself or touch another piece. |
| `NOTCH name x,y x,y` | Adds a notch, from a point on the piece's outline to one inside it. |
| `NOTCH name x,y x,y AFTER` | Adds the same notch, but cuts it after its edge. |
| `DRILL name x,y` | Adds a hole inside the piece, unless it already has one at that very point. |
| `START` | Begins cutting. The job can't be changed after this. |
| `START WHOLE` | Begins cutting, and splits no piece that fits the bed. |
| `WINDOWS`, `WINDOWS WHOLE` | Says where the windows of `START` or `START WHOLE` begin, and which pieces it splits. |
| `STATUS` | Reports progress. |
| `VACUUM OFF`, `VACUUM ON` | Loses the vacuum that holds the cloth down, which lifts the knife and stops the table, or restores it. |
| `BLADE` | Lifts the knife and fits a new blade. |
| `DRAWING` | Replies `OK n`, and then sends n bytes of SVG. |
| `CLEAR` | Drops the job, finished or not, and spreads a new roll. |

In the status, the state is `loading`, `cutting`, `no_vacuum`, `dull_blade` or `finished`. `freed` counts the pieces whose whole outline has been cut, `cuts` counts straight strokes and holes, and `blade` is the life that's left. A stopped table goes on by itself, from the same point, once it has the vacuum and a sharp blade.

### Keeping pieces whole
The first window begins at x = 0, and `START` always advances the cloth by a full bed. `START WHOLE` advances no further than the start of the first uncut piece that fits the bed, and cuts each such piece in the first window that spans all of it. Its windows may therefore overlap. A piece that's longer than the bed is cut as far as each window reaches.

You can ask about either before, during or after cutting, and it changes nothing. These are the replies for the gown:

    WINDOWS
    OK at=0,2000,4000 split=back,front,sash,cape
    WINDOWS WHOLE
    OK at=0,700,2700,4700 split=back,sash

`at` lists where each window begins, and `split` lists the pieces that have cuts in more than one. The status and the drawing show plain `START`'s windows and cuts until the job is started, and then its own.

The point where a cut is split is rounded to 0.01 mm, and other windows split it at other points. So `START WHOLE` and `WINDOWS WHOLE` judge the job again. If cuts would then meet, or a mark would be too near a split edge, they reply `ERR outline`, `ERR overlap` or `ERR mark`, and name the piece. If there would be over 200,000 cuts, they reply `ERR too_big`. Plain `START` still works after that.

### Cutting a notch after its edge
Each window begins with its marks. In fine cloth a notch can gape, and the knife then catches its lip on the way past. If you end a `NOTCH` with `AFTER`, it's cut straight after its edge instead, and nothing else changes. Its edge is the one that it starts on, or the one that leaves the corner that it starts at. Several on one edge are cut in the order sent. Each part of a split notch follows its edge's part in the same window, or is cut with that window's other marks if the edge has no part there.

A piece is **loose** once no uncut cloth joins it to the rest of the roll. Any part of an `AFTER` notch that would be cut in a loose piece is cut with its window's other marks instead, and the reply is still `OK`.
- A piece that's cut in one window is loose after its last edge, back to the first point. Begin the outline at another point if that edge has such a notch.
- There's no spare cloth beyond x = 0, y = 0 or the full width, so a piece that touches the cloth's edge may be loose before it counts as `freed`.
- A piece that lies in another's bay at the cloth's edge is loose as soon as the outer piece's cuts part that bay from the roll. So is one that lies before a piece that goes from side to side. Send the inner piece first, so that it's cut while the roll still holds it.

### Sending a file
Blank lines, and those that begin with `#`, get no reply. One byte-order mark (the bytes EF BB BF) is ignored at the very beginning of any line, though it counts toward the line's size.

End every line with a newline, including the last. If you close your sending side partway through a line, or take over 30 seconds to send it, it isn't run, and the connection is closed. Unless it's blank or a comment, you first get this reply:

    ERR syntax the line has no newline at its end, so it wasn't run

You needn't read the replies. If you hang up, as `cat file > /dev/tcp/HOST/PORT` does, every whole line that reached the server is still run, in order, up to one that's too long or isn't a command. This needs the server's system to keep what has arrived when a connection is reset, as Linux does. But **your own system may drop the end of a very large file, or stall, unless you read the replies.** With Linux's default settings, that can begin at about 100 KB.

## Limits that you may meet
- There's no least gap between cuts. Rounding can lay the two sides of a needle-thin corner on one stroke. The knife then goes over it twice, and each side still counts as cut once.
- Only outlines part the cloth. A notch's start is rounded, so it may touch a neighbor, or the cloth's edge, that's under 0.01 mm from its piece. A thread of cloth that it has nicked is still taken to hold.
- There's no least radius. The knife lifts at a sharp corner, where one edge turns from the last by more than 30 degrees, so a corner that's rounded off by tiny edges is cut without lifting.
- There's no limit on the time to check an outline, so intricate pieces that nest closely can keep every caller waiting for seconds a piece. `START WHOLE` checks them all again in one go, which took two minutes for the worst job that was tried. `WINDOWS WHOLE` takes as long, but other callers don't wait for `WINDOWS`.

## What's proved
`stet prove` shows that these hold for every input, after `START` and `START WHOLE` alike. Apart from the first, they're about a request that has already been parsed. Most don't rule out a panic, which would end that one connection and change nothing.
- Only a line that has been read up to its newline is run.
- The job has just the outlines and marks that were accepted since the last `CLEAR`, and each is refused if it's sent again. Once the job is started, only `CLEAR` can change it.
- Before they're split, no outline meets itself or another, and no two notches of a piece meet.
- Each hole, and each part of each edge and notch, is planned exactly once, and nothing else is. The table makes those cuts in order, and goes on from just where it stopped.
- A segment is only split at the far ends of windows. Its parts meet at the same point, which is within 0.005 mm of the segment.
- A piece's last cut is on its outline, so it never counts as freed before its marks are made. A job is only `finished` when every piece is freed.
- In each window, the marks come before the outlines, except for `AFTER` notches. `AFTER` doesn't change whether its notch is accepted. If a job starts both with it and without, it has the same windows and cuts.
- The windows begin where this page says. After `START WHOLE`, the cloth never moves between the first and the last cut of a piece that fits the bed.
- The cloth never advances with the knife down, and the knife never turns by more than 30 degrees while it's in the cloth.
- Nothing is cut off the bed or the side of the cloth, without the vacuum, or with a dull blade.
- The cuts that the drawing is made from are just the strokes and holes that have been made, and the stroke in hand as far as the knife has gone.

## What's only tested
`stet test --scripts` tries these on examples, and most of them on generated shapes or jobs too, against slow, plain models.
- No mark is made in a piece that has come loose.
- Marks lie inside their piece, a notch starts on its outline and meets it only once, and no piece lies inside another. Fair outlines and marks are accepted.
- Cuts that would only meet once they're split and rounded are refused, by `START WHOLE` too, except as the limits above say.
- An outline is cut edge by edge, and an `AFTER` notch follows the right edge whenever it can. A file gets the same replies to its notches and to `WINDOWS` with `AFTER` as without.
- The reply to `WINDOWS`, the status and the text of the SVG agree with what the table does.
- An unfinished line is reported, and a file does the same whether its sender stays or hangs up.
- Options and requests are read as described, the quotas and the table's timing are right, and callers may act at the same time.

Nothing tests how the drawing looks in a browser. The script slow/intricate.py starts a job that takes a long time to judge again, and has to be run by hand.
