import ./helpers { DetourSteps, Percent, Plan, straight, try_every_move, try_every_way }
import ./point { Point }
import ./samples { Sample }
import ./tangle { tangle }

fn offer_for(horn: Horn, tune: Tune) -> Offer {
  :offer(offer) = advise(Fit.of(horn, tune)) else panic("nothing is offered")
  offer
}

test "the Hunting horn is offered about 660 mm for Twinkle, which leaves nothing missing" {
  horn = Sample.hunting_horn.horn()
  offer = offer_for(horn, :twinkle)
  expect (offer.length - 660).abs() <= 25 and offer.missing == 0
  after = offer.accept(horn, :twinkle) else panic("it was refused")
  expect after.length(Fingering { valves: [true, false, false] }) == 3370 + offer.length
  expect after.notes(Fingering {}) == horn.notes(Fingering {})
}

test "an offer can't be accepted for another horn or tune" {
  var horn = Sample.hunting_horn.horn()
  offer = offer_for(horn, :twinkle)
  expect offer.accept(horn, :taps) is none
  horn.set_flare(81)
  expect offer.accept(horn, :twinkle) is none
}

// The slow model tries every loop, with every millimeter of the slide and every move.
fn expect_best_advice(edit horn: Horn, tune: Tune) {
  missing_now = try_every_move(try_every_way(horn), tune).1.size
  at = find_berth(horn) else panic("there's no place")
  var best = (Int.max_value(), 0, 0)
  for length in 80..=1000 by 5 {
    var tried = copy horn
    expect tried.add_valve(at, straight(length / 5))
    (_, missing, cents) = try_every_move(try_every_way(tried), tune)
    if (missing.size, cents, length) < best { best = (missing.size, cents, length) }
  }

  advice = advise(Fit.of(horn, tune))
  expect (advice is :none_helps) == (best.0 >= missing_now)
  :offer(offer) = advice else return
  expect (offer.missing, offer.length) == (best.0, best.2)
  horn = offer.accept(horn, tune) else panic("it was refused")
  expect horn.valves.last()?.at == at
  expect try_every_move(try_every_way(horn), tune).1.size == offer.missing
}

test "each valve for a surprise is the one that trying every loop finds" (seed: u16, tune: Tune) {
  set_time_limit(120s)
  var horn = tangle(Sample.curly.horn(), seed)
  if horn.slide is not none { return }
  for _ in 0..2 { expect_best_advice(edit horn, tune) }
}

test "the valve for a horn with a slide is the one that trying every loop finds" {
  set_time_limit(120s)
  tube = Pipe(0).then(60, 90).then(14).then(12, 180).then(14).then(560, 1900)
  var horn = Horn.of(Point { x: 200.0, y: 200.0 }, tube) else panic("the tube doesn't fit")
  expect horn.slide?.travel() == 90
  expect_best_advice(edit horn, :happy_birthday)
  expect horn.valves.size == 1
}

test "no valve is offered for a horn with three valves, or no clear place" {
  loops: List<(Percent, DetourSteps)> = [(10, 20), (30, 20), (50, 20)]
  full = Plan { steps: 2000, flare: 80, hairpin: none, loops }.horn()
  expect advise(Fit.of(full, :happy_birthday)) is :all_valves_used
  hairpin = Horn.of(Point { x: 300.0, y: 300.0 }, Pipe(0).then(33).then(12, 180).then(49))
    else panic("it's too short")
  expect advise(Fit.of(hairpin, :happy_birthday)) is :no_clear_place
}

test "no valve is offered if no loop helps" {
  var horn = Horn.of(Point { x: 100.0, y: 60.0 }, straight(1820), flare: 87) else panic("too long")
  expect Fit.of(horn, :taps).missing().size == 1 and advise(Fit.of(horn, :taps)) is :none_helps
  expect_best_advice(edit horn, :taps)
}
