// Every note that a horn can play, with its slide where it is.
import ./horn { Fingering, Horn, most_valves }
import ./pitch { Pitch }

// One way to hold the valves. Its length is in millimeters, and its pitches go from the lowest up.
pub data Column { valves: [Bool; most_valves], length: Int, pitches: List<Pitch> }

// The shortest comes first, so the notes tend to fall from left to right.
pub fn columns_of(horn: Horn, slide: Size) -> List<Column> {
  claim every column in result { is_true_to(horn, slide, column) }
  claim every i in 1..result.size { result[i - 1].length <= result[i].length }

  // Each way to hold the horn's valves is there once, and there's no other.
  claim every valves: [Bool; most_valves] {
    result.any(column => column.valves == valves) == can_hold(horn, valves)
  }

  claim every later in 0..result.size {
    every earlier in 0..later { result[earlier].valves != result[later].valves }
  }

  columns = List.filled_by(1 << horn.valves.size, bits => {
    column_of(horn, Fingering {
      valves: [(bits & 1) != 0, (bits & 2) != 0, (bits & 4) != 0],
      slide,
    })
  })

  // A fingering's place before the sort is its valves, read as a binary number.
  prove every valves: [Bool; most_valves] {
    if can_hold(horn, valves) { columns[number_of(valves)].valves == valves }
  }

  columns.sorted_by(column => column.length)
}

fn column_of(horn: Horn, fingering: Fingering) -> Column {
  claim result.valves == fingering.valves and is_true_to(horn, fingering.slide, result)

  Column {
    valves: fingering.valves,
    length: horn.length(fingering),
    pitches: horn.notes(fingering).map(note => Pitch.of(note)),
  }
}

// It has the length and the notes that horn_proofs.stet is about.
pub spec fn is_true_to(horn: Horn, slide: Size, column: Column) -> Bool {
  fingering = Fingering { valves: column.valves, slide }
  column.length == horn.length(fingering) and column.pitches.size == 10 and every i in 0..10 {
    identical(column.pitches[i], Pitch.of(horn.note(fingering, i + 1)))
  }
}

spec fn number_of(valves: [Bool; most_valves]) -> Int {
  (if valves[0] { 1 } else { 0 })
    + (if valves[1] { 2 } else { 0 })
    + (if valves[2] { 4 } else { 0 })
}

pub spec fn can_hold(horn: Horn, valves: [Bool; most_valves]) -> Bool {
  every i in horn.valves.size..most_valves { not valves[i] }
}

// The numbers of the valves that are down, from 1.
pub fn Column.numbers(self) -> List<Int> {
  claim every number: Int {
    result.has(number) == (1 <= number <= 3 and @valves[number - 1])
  }

  [1, 2, 3].filter(number => @valves[number - 1])
}
