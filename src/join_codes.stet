// The code that a teacher writes on the board, such as K7QM-2X9D.
import sha256

// There's no I, O, 0 or 1, since those are easy to confuse.
const alphabet = "ABCDEFGHJKLMNPQRSTUVWXYZ23456789"

// Makes a code, as it's saved, from a seed that nobody can guess.
pub fn from_seed(seed: Str) -> Text {
  var code = ""
  for byte in sha256.sha256(seed)[..8] { code.push(alphabet[Int(byte) % alphabet.size]) }
  code
}

pub fn shown(code: Str) -> Text { "{code[..4]}-{code[4..]}" }

// Turns what a student typed into a code as it's saved.
pub fn from_typed(typed: Str) -> Text {
  typed.trim().replace("-", "").replace(" ", "").upper_ascii()
}

expect from_typed(" k7qm - 2x9d\n") == "K7QM2X9D"

test "a code can be typed as it's shown" (seed: Text) {
  expect from_typed(shown(from_seed(seed))) == from_seed(seed)
}
