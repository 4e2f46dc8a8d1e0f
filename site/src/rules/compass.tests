import ./helpers { Plan, try_every_way }
import ./samples { Sample }

fn expect_best_ways(horn: Horn) {
  (compass, model) = (Compass.of(horn), try_every_way(horn))
  for key in -20..130 {
    expect compass.way_to(key).map(it => (it.fingering, Int(it.partial), it.cents))
      == model.get(key).map(it => (it.fingering, it.partial, it.cents))
  }
}

test "each ready-made horn has the ways that trying every millimeter finds" {
  expect_best_ways(each(Sample.all).horn())
}

test "any horn has the ways to play its notes that trying every millimeter finds" (plan: Plan) {
  set_time_limit(120s)
  expect_best_ways(plan.horn())
}

test "of two valves that give the same note, the chart's leftmost is used" {
  horn = Plan { steps: 506, flare: 80, hairpin: none, loops: [(30, 68), (30, 68)] }.horn()
  expect Compass.of(horn).way_to(58)?.fingering == Fingering { valves: [true, false, false] }
}

// Curly's fifth note is E4, 30 cents flat. The Hunting horn's seventh is F4, 31 cents flat.
test "a note that's thirty cents off is playable, and one that's thirty-one off isn't" {
  expect Compass.of(Sample.curly.horn()).way_to(64)
    == Way { fingering: Fingering {}, partial: 5, cents: -30 }
  expect Compass.of(Sample.hunting_horn.horn()).way_to(65) is none
}
