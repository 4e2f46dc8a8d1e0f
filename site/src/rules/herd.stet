// The cattle. Any note draws them closer, and each comes all the way home to a note of her own.

// A distance is 0 at the front of the field and `far_side` at the back.
pub const far_side = 50_000
pub type Distance = Int where 0 <= it <= far_side

// A cow who's only curious stops here.
const shy_distance = 22_000

// `degree` is her note, in semitones above C. `pace` is how far she ambles in a millisecond.
pub table Name | title: Str | degree: Int | grazes_at: Distance | pace: Int {
  clover       | "Clover"   | 0           | 38_000              | 4
  daisy        | "Daisy"    | 2           | 48_000              | 3
  elsie        | "Elsie"    | 4           | 41_000              | 3
  fern         | "Fern"     | 5           | 50_000              | 4
  greta        | "Greta"    | 7           | 36_000              | 2
  annie        | "Annie"    | 9           | 46_000              | 3
  bella        | "Bella"    | 11          | 40_000              | 2
}

// Her name begins with her note.
pub fn Name.letter(self) -> Text { @title.first_bytes(1) }

const trot = 11

// These are milliseconds. She has to hear her note held, so sliding past it isn't enough.
const time_to_recognize = 450
const time_to_stop = 700
const time_to_lose_interest = 9000

pub type Milliseconds = Int where 0 <= it <= 1000
pub type Doing = grazing | approaching | listening | leaving | trotting | home

pub type Cow {
  pub readonly name: Name,
  pub readonly distance: Distance,
  pub readonly is_called: Bool,
  heard_for: Int,
  quiet_for: Int,
}
  claim 0 <= @heard_for <= time_to_recognize and 0 <= @quiet_for <= time_to_lose_interest
  claim @distance <= @name.grazes_at

// Every cow grazes well beyond where she dares to come, so there's room for her to come closer.
claim every name: Name { name.grazes_at >= shy_distance + 10_000 }

pub fn Cow.new(name: Name) -> Cow {
  Cow {
    name,
    distance: name.grazes_at,
    is_called: false,
    heard_for: 0,
    quiet_for: time_to_lose_interest,
  }
}

// `heard` is the degree of the note that's playing, in any octave.
pub fn Cow.advance(edit self, time: Milliseconds, heard: Int?) {
  // While the horn plays, she comes closer until she's as near as she dares, and never moves off.
  claim if heard is not none { @distance <= old @distance }
  claim if heard is not none and time > 0 and old @distance > shy_distance {
    @distance < old @distance
  }

  // Only her own note calls her, and nothing else brings her past where she dares.
  claim if old @is_called { @is_called } else if @is_called { heard == @name.degree }
  claim @is_called or @distance >= min(old @distance, shy_distance)
  claim @name == old @name

  // Her note, held for 450 ms on end, calls her. Then she comes closer until she's home, and stays.
  claim @heard_for == if heard == @name.degree { min(old @heard_for + time, 450) } else { 0 }
  claim @is_called == (old @is_called or @heard_for == 450)
  claim if @is_called { @distance <= max(0, old @distance - time) }

  @quiet_for = if heard is none { min(@quiet_for + time, time_to_lose_interest) } else { 0 }
  @heard_for = if heard == @name.degree { min(@heard_for + time, time_to_recognize) } else { 0 }
  if @heard_for == time_to_recognize { @is_called = true }

  match @doing() {
    :trotting => @distance = max(0, @distance - trot * time)
    :approaching => @distance = max(shy_distance, @distance - @name.pace * time)
    :leaving => @distance = min(@name.grazes_at, @distance + @leaving_pace() * time)
    :grazing | :listening | :home => {}
  }
}

// She hurries off when she's let out, and dawdles when she has only lost interest.
fn Cow.leaving_pace(self) -> Int {
  if @distance < shy_distance { trot } else { @name.pace }
}

pub fn Cow.doing(self) -> Doing {
  if @is_called {
    return if @distance == 0 { :home } else { :trotting }
  }

  if @quiet_for < time_to_stop and @distance > shy_distance { return :approaching }
  if @quiet_for < time_to_lose_interest { return :listening }
  if @distance < @name.grazes_at { :leaving } else { :grazing }
}

pub fn Cow.let_out(edit self) {
  (@is_called, @heard_for, @quiet_for) = (false, 0, time_to_lose_interest)
}
