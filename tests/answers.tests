// Makes answers whose sizes are all that matters.

import /src/layout { Answer }

// Each code's value starts at its own place in these bytes, so a mix-up or a slip shows.
const noise: List<u8> = List.filled_by(70_000, i => u8((i * 7 + i / 256) % 256))

pub fn optional(code: u8, size: Size) -> Answer {
  Answer { code, value: noise[code..Int(code) + size] }
}

pub fn required(code: u8, size: Size) -> Answer {
  Answer { ..optional(code, size), is_required: true }
}
