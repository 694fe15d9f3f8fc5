// What each key asks for.
import ./walk { Move }

pub type Command = make(Move) | pause | mute

// `typed` is what the key types on this keyboard, and `place` is its name on a US one.
pub fn command_for(typed: Str, place: Str) -> Command? {
  // A player who's told to press M or P looks for that letter, wherever their keyboard has it.
  claim if typed is "m" | "M" { result == some(Command.mute) }
  claim if typed is "p" | "P" { result == some(Command.pause) }

  // Any other key does what its place does, so the moves stay together on every keyboard.
  claim typed is "m" | "M" | "p" | "P" or result == command_at(place)

  match typed {
    "m" | "M" => :mute
    "p" | "P" => :pause
    else => command_at(place)
  }
}

table command_at(place: Str) -> Command? {
  "ArrowUp" or "KeyW" or "Space" => :make(:spring)
  "ArrowDown" or "KeyS"          => :make(:drop)
  "ArrowRight" or "KeyD"         => :make(:hop)
  "Escape" or "KeyP"             => :pause
  "KeyM"                         => :mute
  else                           => none
}

// On a French keyboard, the key that's in M's place types a comma, and the one in W's a Z.
expect command_for(",", "KeyM") == some(Command.mute)
expect command_for("z", "KeyW") == some(Command.make(:spring))
expect command_for("з", "KeyP") == some(Command.pause)
expect command_for(";", "Semicolon") is none
