// Why the search along the slide misses no note. None of this runs.
part of compass

// Played like this, the chart names the note as `key`, and has it within 30 cents.
pub spec fn sounds(horn: Horn, fingering: Fingering, partial: Partial, key: Int) -> Bool {
  pitch = Pitch.of(horn.note(fingering, partial))
  pitch.key == key and -30 <= pitch.cents <= 30
}

pub spec fn can_play(horn: Horn, key: Int) -> Bool {
  any fingering: Fingering {
    any partial: Partial { sounds(horn, fingering, partial, key) }
  }
}

// If there's a way, it sounds the key. If there's none, nothing does.
pub spec fn is_answer(horn: Horn, key: Int, answer: Way?) -> Bool {
  way = answer else return not can_play(horn, key)
  sounds(horn, way.fingering, way.partial, key)
}

spec fn is_sweep_of(horn: Horn, sweep: Sweep) -> Bool {
  sweep.top == height(horn, sweep.valves, sweep.partial, 0)
    and sweep.bottom == height(horn, sweep.valves, sweep.partial, travel_of(horn))
}

spec fn has_sweep(sweeps: [Sweep], valves: [Bool; most_valves], partial: Partial) -> Bool {
  any sweep in sweeps { sweep.valves == valves and sweep.partial == partial }
}

// No place of the slide brings it within 30 cents of the key.
spec fn never_sounds(horn: Horn, sweep: Sweep, key: Int) -> Bool {
  every slide: Size {
    (height(horn, sweep.valves, sweep.partial, slide) - 100 * key).abs() > 30
  }
}

proof fn sweep_falls(horn: Horn, sweep: Sweep, less: Size, more: Size) {
  require less <= more or travel_of(horn) <= more
  claim height(horn, sweep.valves, sweep.partial, more)
    <= height(horn, sweep.valves, sweep.partial, less)

  (higher, lower) = (
    Fingering { valves: sweep.valves, slide: less },
    Fingering { valves: sweep.valves, slide: more },
  )
  if less <= more {
    more_tubing_is_never_higher(horn, higher, lower, sweep.partial)
  } else {
    what_it_lacks_is_ignored(horn, higher, lower, sweep.partial)
  }

  heights_keep_order(horn.note(lower, sweep.partial), horn.note(higher, sweep.partial))
}

proof fn only_passing_sweeps_sound(horn: Horn, sweep: Sweep, key: Int) {
  require is_sweep_of(horn, sweep)
  claim sweep.passes(key) or never_sounds(horn, sweep, key)

  prove every slide: Size {
    sweep.bottom <= height(horn, sweep.valves, sweep.partial, slide) <= sweep.top
  } by {
    sweep_falls(horn, sweep, 0, slide)
    sweep_falls(horn, sweep, slide, travel_of(horn))
  }
}

// If it's too sharp just before `flat`, and too flat from there on, it has jumped over the key.
proof fn jump_misses(horn: Horn, sweep: Sweep, key: Int, flat: Size) {
  require flat == 0 or height(horn, sweep.valves, sweep.partial, flat - 1) > 100 * key + 30
  require height(horn, sweep.valves, sweep.partial, flat) < 100 * key - 30
  claim never_sounds(horn, sweep, key)

  prove every slide: Size {
    (height(horn, sweep.valves, sweep.partial, slide) - 100 * key).abs() > 30
  } by {
    if slide < flat {
      sweep_falls(horn, sweep, slide, flat - 1)
    } else {
      sweep_falls(horn, sweep, flat, slide)
    }
  }
}

proof fn sweeps_cover_the_horn(compass: Compass, key: Int) {
  require every sweep in compass.sweeps { never_sounds(compass.horn, sweep, key) }
  claim not can_play(compass.horn, key)

  prove every fingering: Fingering {
    every partial: Partial { not sounds(compass.horn, fingering, partial, key) }
  } by {
    sweeps_cover(compass, key, fingering, partial)
  }
}

proof fn sweeps_cover(compass: Compass, key: Int, fingering: Fingering, partial: Partial) {
  require every sweep in compass.sweeps { never_sounds(compass.horn, sweep, key) }
  claim not sounds(compass.horn, fingering, partial, key)

  (count, asked) = (compass.horn.valves.size, fingering.valves)
  valves = [asked[0] and count > 0, asked[1] and count > 1, asked[2] and count > 2]
  what_it_lacks_is_ignored(
    compass.horn,
    fingering,
    Fingering { valves, slide: fingering.slide },
    partial,
  )
  prove has_sweep(compass.sweeps, valves, partial)
}
