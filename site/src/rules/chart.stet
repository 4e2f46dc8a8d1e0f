// Every note that a horn can play, with its slide where it is.
import ./horn { Fingering, Horn, most_valves }
import ./pitch { Pitch }

// One way to hold the valves. Its length is in millimeters, and its pitches go from the lowest up.
pub data Column { valves: [Bool; most_valves], length: Int, pitches: List<Pitch> }

// The shortest comes first, so the notes tend to fall from left to right.
pub fn columns_of(horn: Horn, slide: Size) -> List<Column> {
  columns = List.filled_by(1 << horn.valves.size, bits => {
    fingering = Fingering { valves: [(bits & 1) != 0, (bits & 2) != 0, (bits & 4) != 0], slide }
    Column {
      valves: fingering.valves,
      length: horn.length(fingering),
      pitches: horn.notes(fingering).map(note => Pitch.of(note)),
    }
  })

  columns.sorted_by(column => column.length)
}

// The numbers of the valves that are down, from 1.
pub fn Column.numbers(self) -> List<Int> { [1, 2, 3].filter(number => @valves[number - 1]) }
