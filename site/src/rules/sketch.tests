import ./helpers { Stroke, followed }
import ./samples { Sample }

type Station = Int where 0 <= it < 320

test "any stroke that's out of brass gives a horn, and the same one wherever the pen goes next" (
  at: Station,
  scribble: Stroke,
  afterward: Stroke,
) {
  base = Sample.trombone.horn()
  for begun in [
    Sketch.new_horn(base, Point {}),
    Sketch.longer(base, base.tube.end(base.mouthpiece), 0),
    Sketch.detour(base, Layout.of(base, 250), at),
  ] {
    var sketch = copy begun
    while not sketch.is_out_of_brass() {
      sketch = followed(followed(sketch, [(0, 0), (1000, 680)]), scribble)
    }

    horn = sketch.horn()
    expect horn is not none and followed(sketch, afterward).horn() == horn
  }
}

// Each horn that's shown on the way counts, since it can be played.
test "all through a pull of the bell, a slide only gives way when it's in, to one with more travel" (
  sample: Sample,
  stroke: Stroke,
  is_out: [Bool; 24],
) {
  var last = sample.horn()
  var sketch = Sketch.longer(last, last.tube.end(last.mouthpiece), 0)
  for i, place in stroke {
    sketch.set_slide_out(if is_out[i] { 30 } else { 0 })
    sketch = followed(sketch, [place])
    next = sketch.horn() else panic("the horn was lost")
    if next.tube.steps() >= last.tube.steps() and last.slide is some(slide) {
      expect next.slide == slide
        or (not is_out[i] and (next.slide?.travel() else 0) > slide.travel())
    }

    last = next
  }
}
