// A moment in a loop. Anything that moves by a Beat is back where it began after `length` frames.
import math { tau }

pub const length = 16

pub data Beat { step: Int }

pub const first = Beat { step: 0 }

pub fn all() -> List<Beat> { List.filled_by(length, step => Beat { step }) }

// The same loop, some frames ahead.
pub fn Beat.plus(self, steps: Int) -> Beat { Beat { step: @step + steps } }

// Climbs from 0 toward 1, `times` in each loop.
pub fn Beat.ramp(self, times: Int = 1) -> F64 {
  F64((@step * times).floor_mod(length)) / F64(length)
}

// Swings between -1 and 1, starting from 0.
pub fn Beat.wave(self, times: Int = 1) -> F64 { (tau * @ramp(times)).sin() }

// Bounces from 0 to 1 and back.
pub fn Beat.hop(self, times: Int = 1) -> F64 { (tau * @ramp(times) / 2).sin() }

// True from frame `from` of the loop up to, but not including, frame `to`.
pub fn Beat.is_in(self, from: Int, to: Int) -> Bool { from <= @step.floor_mod(length) < to }

// Plays back one value for each frame.
pub fn Beat.keyed(self, values: [F64; length]) -> F64 { values[@step.floor_mod(length)] }

test "every motion repeats with the loop" (step: i16, times: u8) {
  now = Beat { step }
  expect now.plus(length).wave(times) == now.wave(times)
  expect now.plus(length).hop(times) == now.hop(times)
  expect now.plus(length).is_in(3, 9) == now.is_in(3, 9)
  expect 0 <= now.ramp(times) < 1
}
