// The herd, as it listens to the horn.
import ../rules/herd { Cow, Milliseconds, Name }
import ../rules/pitch { Pitch }
import ./breath
import ./speaker

pub var cows: List<Cow> = Name.all.map(name => Cow(name))

pub live home_count = @cows.count(cow => cow.doing() == :home)
pub live is_all_home = @home_count == @cows.size
live uncalled = @cows.filter(cow => not cow.is_called).map(cow => cow.name)
live is_at_rest = @cows.all(cow => cow.doing() is :grazing | :home)

// The cow who's still waiting for this note, if there is one.
pub fn waiting_for(pitch: Pitch) -> Name? {
  @uncalled.first_where(name => name.degree == pitch.degree())
}

pub fn let_out() {
  for edit cow in @cows { cow.let_out() }
}

task wander {
  run while breath.pitch is not none or not @is_at_rest

  var last_frame = await Window.next_frame()
  loop {
    now = await Window.next_frame()

    // A hidden tab gets no frames, so a long gap counts as a short one.
    advance((now.round() - last_frame.round()).to_int_clamped(0, 250))
    last_frame = now
  }
}

fn advance(milliseconds: Milliseconds) {
  heard = breath.pitch?.degree()
  for i in 0..@cows.size {
    before = @cows[i].doing()
    @cows[i].advance(milliseconds, heard)
    after = @cows[i].doing()
    if after != before and after == :trotting { speaker.cue(:cowbell(@cows[i].name.degree)) }
    if after != before and after == :home { speaker.cue(:moo(@cows[i].name.degree)) }
  }
}
