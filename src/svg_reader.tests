// Reads a drawing back. Each of its elements is on a line of its own.

// One attribute of each of the elements that begin with `tag`.
pub fn attributes(svg: Str, tag: Str, attribute: Str) -> List<Text> {
  svg.lines().filter(line => line.starts_with(tag)).map(line => {
    (line.cut_text(" {attribute}=\"").1 else panic("it has no such attribute")).cut('"').0
  })
}

pub fn path_data(svg: Str, class: Str) -> Text {
  attributes(svg, "<path class=\"{class}\"", "d")[0]
}

// The lines and dots in one of the drawing's paths, written as `Segment.in_mm` does.
pub fn lines_in(svg: Str, class: Str) -> List<Text> {
  var lines = List<Text>()
  for run in path_data(svg, class).split('M') {
    if run.strip_suffix("h0") is some(place) { lines.push("{place} to {place}") }
    points = run.split('L').list()
    for i in 1..points.size { lines.push("{points[i - 1]} to {points[i]}") }
  }

  lines.sorted()
}
