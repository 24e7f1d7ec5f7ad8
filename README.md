# Conveyor Fabric Cutter
A TCP server that plays a conveyor cutting table, so that a pattern designer can check a cutting file before spoiling good cloth. It takes outlines, notches and drill marks along a long roll, cuts them one bed-sized window at a time, and draws what it has cut.

## Running it
    stet build
    tmp/main --listen 127.0.0.1:7000 --speed 100

Then, in another bash, cut the example gown and save its drawing as /tmp/gown.svg:

    exec 3<>/dev/tcp/127.0.0.1/7000
    cat examples/gown.cut >&3
    sleep 2
    printf 'STATUS\nDRAWING\n' >&3
    sed '/<\/svg>/q' <&3 > /tmp/replies
    grep -E '^(ERR|OK state)' /tmp/replies
    sed -n '/<svg/,$p' /tmp/replies > /tmp/gown.svg

| Option | Default | Sets |
|-|-|-|
| `--bed MM` | 2000 | the bed's length, from 100 to 10000 |
| `--width MM` | 1600 | the cloth's width, from 100 to 10000 |
| `--blade METRES` | 500 | how far a blade cuts before it's dull |
| `--speed TIMES` | 1 | how many times faster than a real table it runs |

There's one table, which all callers share with no sign-in, so any of them may stop or clear another's job. Nothing is saved when the server stops.

## The protocol
A request is one line that ends with a newline, and its reply is `OK …` or `ERR code explanation` (src/refusal.stet lists the codes). Blank lines, and those that begin with `#`, get no reply. One byte-order mark (the bytes EF BB BF) is ignored at the very beginning of any line, though it counts toward the line's size. A point is `x,y` in millimetres, with up to two decimals. x runs along the roll, and y across it.

End the last line of a file too. If you close your sending side partway through a line, or take over 30 seconds to send it, it isn't run. Unless it's blank or a comment, this follows the replies to your earlier lines, and the connection is closed:

    ERR syntax the line has no newline at its end, so it wasn't run

You needn't read the replies. If you hang up, as `cat file > /dev/tcp/HOST/PORT` does, every whole line that reached the server is still run, in order, up to one that's too long or isn't a command. But **your own system may drop the end of a very large file, or stall, unless you read the replies.** With Linux's default settings, that can begin at about 100 KB.

| Request | What it does |
|-|-|
| `OUTLINE name x,y x,y x,y ...` | Adds a piece. Its outline is closed for you, and can't cross itself or touch another piece. |
| `NOTCH name x,y x,y` | Adds a slit, from a point on the piece's outline to one inside it. |
| `NOTCH name x,y x,y AFTER` | Adds the same slit, but cuts it after its edge, as below. |
| `DRILL name x,y` | Adds a hole inside the piece, unless it already has one at that very point. |
| `START` | Begins cutting. The job can't be changed after this. |
| `START WHOLE` | Begins cutting, and cuts each piece whole if it fits the bed, as below. |
| `WINDOWS`, `WINDOWS WHOLE` | Says where the windows of `START` or `START WHOLE` begin, and which pieces it splits. |
| `STATUS` | Reports progress, as below. |
| `VACUUM OFF`, `VACUUM ON` | Loses the vacuum, which lifts the knife and stops the table, or restores it. |
| `BLADE` | Lifts the knife and fits a new blade. |
| `DRAWING` | Replies `OK n`, and then n bytes of SVG. |
| `CLEAR` | Drops the job, finished or not, and spreads a new roll. |

    OK state=cutting freed=0/1 cuts=3/7 window=1/2 head=0,0 knife=up lifts=3 vacuum=on blade=100%

The state is `loading`, `cutting`, `no_vacuum`, `dull_blade` or `finished`. A stopped table goes on by itself, from the same point, once it has the vacuum and a sharp blade. `freed` counts pieces, `cuts` counts straight strokes and holes, and `blade` is the life that's left.

In the drawing, outlines are dashed until they're cut, and then solid. Freed pieces are green, and notches and holes appear in red as they're made. An orange dot shows where the knife goes into an outline: at its start, after a sharp corner or an `AFTER` notch, or at a window's edge.

### Cutting a notch after its edge
Each window begins with its notches and holes. In fine cloth a slit can gape, and the knife then catches its lip on the way past. End a `NOTCH` with `AFTER`, and it's cut straight after its edge instead, before the outline goes on. Its edge is the one that it starts on, or the one that leaves the point that it starts at. Several on one edge are cut in the order sent.

`AFTER` changes only the order of cuts, after `START` and `START WHOLE` alike. The notch is judged as any other is. If it or its edge is split between windows, each part follows the edge's part in the same window, or is cut with that window's other marks if the edge has no part there.

**A notch is never cut in a piece that has come loose,** which is when no uncut cloth joins it to the rest of the roll. Any part of an `AFTER` notch that would be is cut with its window's other marks instead, and the reply is still `OK`.
- A piece that's cut in one window is loose after its last edge, back to the first point. Begin the outline at another point if that edge has such a notch.
- There's no spare cloth beyond x = 0, y = 0 or the full width, so a piece that touches the cloth's edge may be loose sooner. It still only counts as `freed` once its whole outline is cut.
- A piece that lies in another's bay at the cloth's edge is loose as soon as the outer piece's cuts part that bay from the roll. So is one that lies before a piece that goes from side to side. **Send the inner piece first,** so that it's cut while the roll still holds it.

### Keeping pieces whole
`START` always advances the cloth by a full bed, so it splits any piece that lies across a window's end. `START WHOLE` advances only as far as the first piece that fits the bed and is still uncut, and cuts each such piece in the first window that holds all of it. So its windows may overlap. A piece that's longer than the bed is cut as far as each window reaches.

You can ask about either before, during or after cutting, and it changes nothing. For the example gown:

    WINDOWS
    OK at=0,2000,4000 split=back,front,sash,cape
    WINDOWS WHOLE
    OK at=0,700,2700,4700 split=back,sash

`at` lists where each window begins, and `split` the pieces that have cuts in more than one. The status and the drawing have plain `START`'s windows and cuts until the job is started, and then its own.

Other windows split long pieces at other points, so `START WHOLE` and `WINDOWS WHOLE` judge the job again. They reply `ERR outline`, `ERR overlap` or `ERR mark`, and name the piece, if rounding would then make cuts meet or leave a mark too near a split edge, and `ERR too_big` if there would be over 200,000 cuts. Plain `START` still works after that.

## Limits that you may meet
- There's no least gap between cuts, so rounding to 0.01 mm can lay the two sides of a needle-thin corner on one stroke, and each side still counts as cut once.
- Only outlines part the cloth. A notch's start is rounded, so it may touch a neighbor, or the cloth's edge, that's under 0.01 mm from its piece. A thread of cloth that it has nicked is still taken to hold.
- There's no least radius: a corner is sharp when one edge turns from the last by more than 30 degrees, so one that's rounded off by tiny edges is cut without lifting.
- There's no limit on the time to check an outline, so intricate pieces that nest closely can keep every caller waiting for seconds a piece. `START WHOLE` checks them all again in one go, which took two minutes for the worst job that was tried. `WINDOWS WHOLE` takes as long, but other callers don't wait for it.

## What's proved
Only a line that has been read up to its newline is run. Telling the caller of an unfinished one is only tested, and so is running every whole line after a hang-up.

The other proofs cover what the table does with a request. Reading the options and the requests, and writing the replies and the SVG, are only tested. The proofs hold after `START` and `START WHOLE` alike. Most don't rule out a panic, which would end that one connection and change nothing.

**The job**
- The job holds just the outlines and marks that were accepted since the last `CLEAR`, and a refused request leaves it as it was. A piece's edges go through its points in order, and back to the first. Once it's started, only `CLEAR` can change it.
- An outline, a notch or a hole that was accepted is refused if it's sent again before `CLEAR`, and no piece has two holes at one point. That fair holes are accepted is only tested.
- As they were sent, no outline crosses, touches or goes back over itself, and no two pieces' outlines have a point in common.
- A job accepts a notch with `AFTER` just when it would accept it without. That the reply is the same, and that it doesn't matter which earlier notches had `AFTER`, is only tested.
- No two notches of a piece meet. A notch meets two of its piece's edges only if it goes through the corner between them. That it starts on the outline is only tested.
- Holes and the tips of notches are inside their piece, and no piece's first point is inside another. Working out what's inside an outline is only tested.

**The plan**
- The plan that's being cut has each hole, and each part of each edge and notch of the job, exactly once, and nothing else.
- When a segment is split between windows, its parts run from one end to the other and never go back. Each begins at the very point where the last one ends, which is within 0.005 mm of the segment.
- A piece is never freed before its marks are made. What's proved is that its last cut is on its outline, and not that it's held until then. That it isn't loose before its marks is only tested.
- In each window, all the marks come before any piece's outline, except for `AFTER` notches. One of those either comes with the marks, or follows its edge's part with no other outline cut between. Finding its edge, and that it follows it whenever it can, are only tested. So is the rest of the order within a window, such as going around an outline edge by edge.
- Two jobs whose pieces differ only in which notches have `AFTER` have the same windows, and the same strokes and holes in each. That `START WHOLE` accepts both or neither is only tested.
- A piece counts as freed just when none of its cuts is left, and a job is only `finished` when all its pieces are.

**The windows**
- The first begins at 0. After `START`, each of the others begins at the last one's far end. After `START WHOLE`, it begins there or at the least x of a piece that fits the bed and goes past that end, whichever is less.
- After `START WHOLE`, no cut of a piece that fits the bed is split, and the cloth never moves between its first cut and its last.
- A segment is only split at windows' far ends. Unless its piece is kept whole, each part is cut in the first window that reaches all of that part.
- The same job always gets the same plan from `START`, and the same from `START WHOLE`.
- `WINDOWS` lists where each window of a plan begins, up to the last that has a cut, and just the pieces with cuts in more than one, in the order sent. It's given the current job, but that it reads the plan that would be cut is only tested.
- A job that isn't started has plain `START`'s windows, whatever was cut before it.

**The table**
- It makes the cuts in the plan's order, and goes on from just where it stopped, so it skips nothing and cuts nothing again. Given the vacuum, a sharp blade and time, each motion brings it closer to finishing. Handing it that time is only tested.
- The cloth never advances with the knife down, and the knife is up before `START` or `CLEAR` spreads a new roll.
- The knife is lifted wherever one edge turns from the last by more than 30 degrees, however they're split. Where an `AFTER` notch is cut between the two, that's only tested. In the cloth it never turns by more than that, and is never dragged between cuts. Partway along a stroke, it's within 0.005 mm each way of where the length that it has cut would put it.
- Nothing is cut off the bed or the side of the cloth, without the vacuum, or with a dull blade. The vacuum is as a caller last set it, a blade wears by the length that it cuts, and only `BLADE` can renew it. That the new blade has its full life is only tested.

**The drawing**
- It shows as cut just the strokes and holes that have been made, each once, and the stroke in hand as far as the knife has gone.

## What's only tested
Except for the last, these are compared with plain models on generated shapes or jobs, as well as tried on examples.
- That no notch or hole is made in a piece that has come loose, whether by its own cuts, another piece's, the cloth's edge or rounding.
- Which points are inside an outline, and so that no piece lies inside another, or has a hole in another.
- That a notch meets its outline at one point at most, and that fair notches, holes and neighbors are accepted.
- Refusing cuts that would only meet once they're split between windows and rounded, and notches that would then meet their outline twice. The limits above have two cases that aren't refused.
- Which jobs `START WHOLE` refuses for rounding, and that it accepts the rest. Its limit on cuts is tried on examples.
- The order of cuts within a window after `START WHOLE`, and where `AFTER` moves a notch. The rest of plain `START`'s order is tried on examples.
- That the text of a reply to `WINDOWS` is what a watcher then sees.
- That a file gets the same cuts and the same reply to `WINDOWS` with `AFTER` or without it.
- The drawing's text, green pieces and orange dots. The SVG is read back at each stop, and compared with what a watcher saw the knife do.
- The totals of cuts and windows in the status, and that polling doesn't change how far the table gets.
- The reply to an unfinished line, for files that are cut short at any byte by a hang-up, silence or a shutdown.
- That a file does the same whether its sender stays or hangs up. This needs the server's system to keep what has arrived when a connection is reset, as Linux does.
- The protocol, the quotas, the timing, the status's text, and callers who act at the same time.

slow/intricate.py starts a job that takes a long time to judge again. The gate doesn't run it.

Nothing tests how the drawing looks in a browser.
