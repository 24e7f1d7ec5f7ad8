// Draws the cloth as an SVG picture, in millimetres, with what has been cut so far.
import markup
import ./cut { Cut, Work }
import ./geometry { in_mm, millimetre, Point, Segment }
import ./job { Job }
import ./machine { Machine }
import ./path_data { PathData }
import ./piece { Piece }

const margin = 60 * millimetre

const style: Html = embed "drawing_style.html"

// The table at one moment. It shares the pieces and the plan, so it's quick to take.
pub data Snapshot { job: Job, machine: Machine }

fn Snapshot.window_count(self) -> Int { @job.window_count(@machine.plan.windows) }

// The most memory that `svg` needs.
pub fn Snapshot.memory_to_draw(self) -> Int {
  500 * @job.total_cuts(@machine.plan.value) + 1_000 * (@job.pieces.size + @window_count())
}

pub fn Snapshot.svg(self) -> Text {
  length = @machine.plan.windows.end_of(@window_count() - 1)
  (wide, high) = (length + 2 * margin, @job.width + 2 * margin)
  view = [-margin, -margin, wide, high].map(in_mm).join(" ")
  traces = Traces.of(@machine)

  // An SVG's y goes down, so the group is flipped, and the labels are outside it.
  picture: Html = """
    <svg xmlns="http://www.w3.org/2000/svg" viewBox="{view}">
    {style}
    <rect class="cloth" width="{in_mm(length)}" height="{in_mm(@job.width)}"/>
    {@windows()}<g transform="translate(0 {in_mm(@job.width)}) scale(1 -1)">
    {@shapes()}<path class="outlines" d="{traces.outlines.text}"/>
    <path class="plunges" d="{traces.plunges.text}"/>
    <path class="notches" d="{traces.notches.text}"/>
    <path class="holes" d="{traces.holes.text}"/>
    </g>
    {@job.pieces.map(piece => @label(piece.value))}</svg>
    """
  picture.xml()
}

fn Snapshot.windows(self) -> List<Html> {
  windows = @machine.plan.windows
  List.filled_by(@window_count(), window => {
    last_end = if window == 0 { 0 } else { windows.end_of(window - 1) }
    end = in_mm(windows.end_of(window))
    middle = in_mm((last_end + windows.end_of(window)) / 2)
    """
      <line class="window" x1="{end}" x2="{end}" y2="{in_mm(@job.width)}"/>
      <text x="{middle}" y="-16">{window + 1}</text>

      """
  })
}

fn Snapshot.shapes(self) -> List<Html> {
  List.filled_by(@job.pieces.size, index => {
    class = if @machine.has_freed(index) { "freed" } else { "held" }
    points = @job.pieces[index].edges.map(edge => edge.from.in_mm()).join(" ")
    "<polygon class=\"{class}\" points=\"{points}\"/>\n"
  })
}

fn Snapshot.label(self, piece: Piece) -> Html {
  x = (piece.bounds.left + piece.bounds.right) / 2
  y = @job.width - (piece.bounds.low + piece.bounds.high) / 2
  "<text x=\"{in_mm(x)}\" y=\"{in_mm(y)}\" dy=\"11\">{piece.name}</text>\n"
}

// ## What has been cut

// A run of strokes that the knife follows without lifting begins with one M.
data Traces {
  outlines: PathData = PathData(),
  notches: PathData = PathData(),
  holes: PathData = PathData(),
  plunges: PathData = PathData(),
}

// Each kind of work is drawn in its own path, once, and nothing else is drawn there.
spec fn Traces.shows(self, made: [Work]) -> Bool {
  @outlines.lines == made.filter(work => work is :edge(_)).map(work => work.path())
    and @notches.lines == made.filter(work => work is :notch(_)).map(work => work.path())
    and @holes.lines == made.filter(work => work is :drill(_)).map(work => work.path())
}

fn Traces.of(machine: Machine) -> Traces {
  claim result.shows(machine.work_done())

  var traces = Traces {}, previous: Cut? = none
  for at, cut in machine.plan.cuts[..machine.done] {
    invariant traces.shows(machine.plan.cuts[..at].map(each => each.work))
    invariant traces.has_pen_after(previous)

    traces.add(cut, cut.path().to, previous)
    previous = cut
  }

  if machine.reached > 0 and machine.next_cut() is some(cut) {
    traces.add(cut, cut.path().point_after(machine.reached), previous)
  }

  traces
}

spec fn Traces.has_pen_after(self, previous: Cut?) -> Bool {
  if previous?.work is some(:edge(path)) { @outlines.pen == path.to } else { true }
}

// Adds a cut, as far as `end`.
fn Traces.add(edit self, cut: Cut, end: Point, previous: Cut?) {
  proved require @has_pen_after(previous)

  line = Segment { from: cut.path().from, to: end }
  match cut.work {
    :drill(point) => @holes.add_dot(point)
    :notch(_) => {
      @notches.move_to(line.from)
      @notches.draw(line)
    }
    :edge(_) => {
      if not (previous is some(last) and flows_into(last, cut)) {
        @outlines.move_to(line.from)
        @plunges.add_dot(line.from)
      }

      @outlines.draw(line)
    }
  }
}

fn flows_into(cut: Cut, next: Cut) -> Bool {
  cut.work is :edge(path)
    and cut.window == next.window
    and path.to == next.path().from
    and not cut.turns_sharply_to(next)
}
