// Helpers for the tests that need a reading.
import ./judging { Sample }
import ./readings { Reading }

pub fn reading(text: Str) -> Reading { Reading.read(text) else panic("it's a reading") }

pub fn sample(torque: Str, angle: Str) -> Sample {
  Sample { torque: reading(torque), angle: reading(angle) }
}
