import ./helpers { at, in_any_order, rectangle }
import ./plain_cuts { parts_of }
import ./plain_whole { whole_parts, whole_starts }
import ./sketches { job_of_any_lengths, job_of_long_pieces, Sketch, SmallBed, Squeezed }
import ./svg_reader { lines_in, path_data }
import ./watcher { Event, machine_for, Watcher }
import ./windows { Mode }

fn about_to_cut(take job: Job, mode: Mode = :plain) -> Snapshot {
  Snapshot { machine: machine_for(job, mode), job }
}

fn marked_strip() -> Snapshot {
  var job = Job(5_000, 10_000)
  job.add_piece(rectangle("strip", 5_000, 0, 15_000, 2_000))
  job.add_notch("strip", at(6_000, 0), at(6_000, 550))
  job.add_drill("strip", at(14_000, 1_000))
  about_to_cut(job)
}

test "nothing shows as cut before it is" {
  svg = marked_strip().svg()
  for class in ["outlines", "notches", "holes", "plunges"] { expect path_data(svg, class) == "" }
  expect svg.contains(`<polygon class="held" points="50,0 150,0 150,20 50,20"/>`)
}

test "a stroke shows as far as the knife has gone" {
  var table = marked_strip()
  while table.machine.done < 1 or table.machine.next_motion() != :slice {
    _ = table.machine.step(1h)
  }

  _ = table.machine.step(25ms)
  svg = table.svg()
  expect path_data(svg, "outlines") == "M50,0L62.5,0"
  expect path_data(svg, "notches") == "M60,0L60,5.5"
  expect path_data(svg, "holes") == ""
}

test "a piece shows as freed from its last cut" {
  var table = marked_strip()
  while table.machine.next_cut() is not none {
    expect not table.svg().contains(`class="freed"`)
    _ = table.machine.step(1h)
  }

  svg = table.svg()
  expect svg.contains(`<polygon class="freed"`)
  expect path_data(svg, "holes") == "M140,10h0"
  expect path_data(svg, "outlines")
    == "M50,0L100,0M100,20L50,20M50,20L50,0M100,0L150,0M150,0L150,20M150,20L100,20"
}

test "a sharp corner that's just beside a window's end has a dot" {
  var job = Job(5_000, 10_000)
  job.add_piece(Piece("a", [at(0, 0), at(10_001, 4_800), at(20_000, 0)]))
  var table = about_to_cut(job)
  while table.machine.step(1h) is not none {}
  expect path_data(table.svg(), "plunges").contains("M100,48h0M100.01,48h0")
}

test "the drawing's outlines and dots follow the knife after START" (
  sketches: [Sketch; 2],
  bed: SmallBed,
) {
  expect_to_follow_knife(about_to_cut(job_of_long_pieces(sketches, bed)))
}

test "the drawing's outlines and dots follow the knife after START WHOLE" (
  sketches: [Squeezed; 3],
  bed: SmallBed,
) {
  expect_to_follow_knife(about_to_cut(job_of_any_lengths(sketches, bed), :whole))
}

fn expect_to_follow_knife(take ready: Snapshot) {
  var table = ready, outlines = "", plunges = ""
  while table.machine.next_motion() is some(motion) {
    is_outline = table.machine.next_cut()?.work is some(:edge(_))
    _ = table.machine.step(1h)
    head = table.machine.head.in_mm()
    if is_outline and motion is :slice { outlines.add("L{head}") }
    if is_outline and motion is :plunge {
      outlines.add("M{head}")
      plunges.add("M{head}h0")
    }
  }

  svg = table.svg()
  expect path_data(svg, "outlines") == outlines
  expect path_data(svg, "plunges") == plunges
}

// ## Reading a drawing back

fn expect_to_show(table: Snapshot, watcher: Watcher) {
  var seen = copy watcher.paths
  if watcher.unfinished is some(part) { seen.push(part) }
  var holes = List<Segment>(), notches = List<Segment>(), outlines = List<Segment>()
  for i, path in seen {
    match table.machine.plan.cuts[i].work {
      :drill(_) => holes.push(path)
      :notch(_) => notches.push(path)
      :edge(_) => outlines.push(path)
    }
  }

  svg = table.svg()
  expect lines_in(svg, "holes") == in_any_order(holes)
  expect lines_in(svg, "notches") == in_any_order(notches)
  expect lines_in(svg, "outlines") == in_any_order(outlines)

  finished = outlines.filter(path => path != watcher.unfinished)
  shapes = table.job.pieces.map(piece => {
    parts = piece.edges.flat_map(edge => match table.machine.plan.windows.mode {
      :plain => parts_of(edge, table.job.bed)
      :whole => whole_parts(table.job, piece.value, edge)
    })

    is_free = parts.all(part => finished.has(part))
    corners = piece.edges.map(edge => edge.from.in_mm()).join(" ")
    "<polygon class=\"{if is_free { "freed" } else { "held" }}\" points=\"{corners}\"/>"
  })

  expect svg.lines().filter(line => line.starts_with("<polygon")).join("") == shapes.join("")
}

test "at every stop after START, the drawing shows just what a watcher saw being cut" (
  sketches: [Sketch; 2],
  bed: SmallBed,
  events: [Event; 12],
) {
  expect_each_stop_to_show(about_to_cut(job_of_long_pieces(sketches, bed)), events)
}

test "at every stop after START WHOLE, the drawing shows just what was cut, and its own windows" (
  sketches: [Squeezed; 3],
  bed: SmallBed,
  events: [Event; 12],
) {
  job = job_of_any_lengths(sketches, bed)
  if job.pieces.is_empty() { return }
  table = about_to_cut(job, :whole)
  expect_each_stop_to_show(table, events)

  ends = whole_starts(job).map(start => in_mm(start + bed))
  svg = table.svg()
  expect svg.lines().filter(line => line.starts_with("<line")).join("")
    == ends.map(end => "<line class=\"window\" x1=\"{end}\" x2=\"{end}\" y2=\"10000\"/>").join("")
  expect svg.contains("<rect class=\"cloth\" width=\"{ends[ends.size - 1]}\"")
}

fn expect_each_stop_to_show(ready: Snapshot, events: [Event]) {
  var machine = copy ready.machine, watcher = Watcher()
  for event in events {
    watcher.watch(edit machine, event)
    expect_to_show(Snapshot { ..ready, machine }, watcher)
  }

  // Then blades that only last three units stop it partway along many strokes.
  machine.change_blade(3)
  watcher.watch_to_end(edit machine, 3, (stopped, seen) => {
    expect_to_show(Snapshot { ..ready, machine: stopped }, seen)
  })
}
