// Parses a line into a request. README.md lists the commands.
import ./geometry { Millimetres, Point, X, Y }
import ./piece { Name, Timing }
import ./refusal { Refusal }
import ./windows { Mode }

pub type Request =
  | outline(name: Name, points: List<Point>)
  | notch(name: Name, near: Point, tip: Point, timing: Timing)
  | drill(name: Name, point: Point)
  | start(Mode)
  | windows(Mode)
  | clear
  | vacuum(is_on: Bool)
  | blade
  | status
  | drawing

// Some editors begin a file with a byte-order mark, and a file may begin at any line.
fn without_byte_order_mark(line: [u8]) -> [u8] { line.strip_prefix("\u{feff}") else line }

pub fn is_blank_or_comment(line: [u8]) -> Bool {
  content = without_byte_order_mark(line).trim()
  content.is_empty() or content.starts_with("#")
}

// Returns none for a blank line or a comment, which a cutting file may have.
pub fn parse(line: [u8]) -> Request? {
  if is_blank_or_comment(line) { return none }
  text = without_byte_order_mark(line).utf8() else fail unknown_command()
  words = text.words().list()
  match words[..] {
    ["OUTLINE", name, ..] => :outline(parse_name(name), words[2..].map(parse_point))
    ["NOTCH", name, near, tip] => parse_notch(name, near, tip, :with_marks)
    ["NOTCH", name, near, tip, "AFTER"] => parse_notch(name, near, tip, :after_edge)
    ["DRILL", name, point] => :drill(parse_name(name), parse_point(point))
    ["START"] => :start(:plain)
    ["START", "WHOLE"] => :start(:whole)
    ["WINDOWS"] => :windows(:plain)
    ["WINDOWS", "WHOLE"] => :windows(:whole)
    ["CLEAR"] => :clear
    ["VACUUM", "ON"] => :vacuum(true)
    ["VACUUM", "OFF"] => :vacuum(false)
    ["BLADE"] => :blade
    ["STATUS"] => :status
    ["DRAWING"] => :drawing
    else => fail Refusal(:syntax, "write {usage(words[0]) else fail unknown_command()}")
  }
}

table usage(command: Str) -> Str? {
  "OUTLINE" => "OUTLINE name x,y x,y x,y ..."
  "NOTCH"   => "NOTCH name x,y x,y or NOTCH name x,y x,y AFTER"
  "DRILL"   => "DRILL name x,y"
  "START"   => "START or START WHOLE"
  "WINDOWS" => "WINDOWS or WINDOWS WHOLE"
  "CLEAR"   => "CLEAR"
  "VACUUM"  => "VACUUM ON or VACUUM OFF"
  "BLADE"   => "BLADE"
  "STATUS"  => "STATUS"
  "DRAWING" => "DRAWING"
  else      => none
}

fn unknown_command() -> Refusal { Refusal(:unknown, "that isn't a command") }

fn parse_notch(name: Str, near: Str, tip: Str, timing: Timing) -> Request {
  :notch(parse_name(name), parse_point(near), parse_point(tip), timing)
}

fn parse_name(word: Str) -> Name {
  Name.of(word) else fail Refusal(:syntax, "a name is up to 64 letters, digits and - _ .")
}

fn parse_point(word: Str) -> Point {
  (along, across) = word.cut(',')
  (some(x), some(y)) = (Millimetres.read(along), Millimetres.read(across else ""))
    else fail Refusal(:syntax, "a point is x,y in millimetres, with up to two decimals")

  (some(x_on_roll), some(y_on_roll)) = (X.of(x.units), Y.of(y.units))
    else fail Refusal(:off_cloth, "{x.text()},{y.text()} is off the cloth")

  Point { x: x_on_roll, y: y_on_roll }
}
