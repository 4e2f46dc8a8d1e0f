// A horn from a scribble that nobody drew, which also serves those who can't use a pointer.
import math { pi }
import random
import ./horn { Horn }
import ./point { Point }
import ./sketch { Sketch }

const samples = 400

// The pen drifts from left to right on two circling arms, which shrink to nothing at each end.
pub fn tangle(base: Horn, seed: Int) -> Horn {
  var dice = random.new(seed)
  from = Point { x: 90.0, y: 220.0 + 80.0 * dice.float() }
  to = Point { x: 900.0, y: 190.0 + 80.0 * dice.float() }
  long_arm = Arm {
    length: 90.0 + 40.0 * dice.float(),
    turns: 3.5 + 3.0 * dice.float(),
    start: dice.float(),
  }

  short_arm = Arm {
    length: 25.0 + 30.0 * dice.float(),
    turns: 1.5 + 2.0 * dice.float(),
    start: dice.float(),
  }

  var sketch = Sketch.new_horn(base, from)
  for i in 1..=samples {
    time = F64(i) / F64(samples)
    swing = ease(time / 0.16) * ease((1.0 - time) / 0.3)
    sketch.follow(from + (to - from) * time + (long_arm.tip(time) + short_arm.tip(time)) * swing)
  }

  sketch.horn() else panic("a stroke across the picture is long enough for a horn")
}

// Goes smoothly from 0 to 1 as `time` does, and stays there.
fn ease(time: F64) -> F64 { (min(time, 1.0) * pi / 2.0).sin().powi(2) }

data Arm { length: F64, turns: F64, start: F64 }

fn Arm.tip(self, time: F64) -> Point { Point.toward(-360.0 * (@start + @turns * time)) * @length }
