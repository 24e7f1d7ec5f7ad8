// Why a request was refused. A caller's program can act on the code, and its user reads the rest.

pub type Code =
  | unknown    // There's no such command.
  | syntax     // An argument is missing, extra or malformed, or the line has no newline.
  | off_cloth  // A point isn't on the roll.
  | exists     // A piece already has that name.
  | missing    // No piece has that name.
  | outline    // The outline doesn't enclose one piece of cloth.
  | overlap    // The piece touches another.
  | mark       // The notch or the drill hole isn't where it can be made.
  | started    // The job can't be changed, or started again.
  | empty      // There's no piece to cut.
  | too_big    // The line, the piece or the job is over a quota.
  | busy       // The server has no room for this caller.

pub data Refusal { code: Code, explanation: Text }

pub fn Refusal.new(code: Code, take explanation: Text) -> Refusal { Refusal { code, explanation } }

pub fn Refusal.reply(self) -> Text { "ERR {@code.name} {@explanation}" }
