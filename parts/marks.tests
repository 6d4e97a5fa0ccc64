import tasks

// These are at the edges of the words, on each level.
const numbers: List<Int> = [0, 1, 63, 64, 127, 4095, 4096, 4160, 8191, 20_000]

type Pick = Int where 0 <= it < 10
type Step = add(Pick) | remove(Pick)

test "it finds the next and previous members, as a search of a plain Set does" (steps: List<Step>) {
  var marks = Marks.new(20_001), model = Set<Int>()
  for step in steps {
    match step {
      :add(at) => {
        marks.add(numbers[at])
        _ = model.add(numbers[at])
      }
      :remove(at) => {
        marks.remove(numbers[at])
        _ = model.swap_remove(numbers[at])
      }
    }

    for from in numbers + numbers.map(n => n + 1) + [Int.max_value()] {
      expect marks.next(from) == model.keys().filter(n => n >= from).min()
    }

    for from in numbers + numbers.map(n => n - 1) + [Int.min_value()] {
      expect marks.previous(from) == model.keys().filter(n => n <= from).max()
    }
  }
}

// That's as many as there are blocks in an array of 67 million keys.
test "a member is found across a million numbers in a few microseconds" {
  var marks = Marks.new(1 << 20)
  for n in 0..1 << 20 { marks.add(n) }
  for n in 0..(1 << 20) - 1 { marks.remove(n) }
  tasks.isolated(limits: tasks.Limits { cpu: :total(10ms) }, () => {
    for from in 0..1000 { expect marks.next(from) == (1 << 20) - 1 }
  })
}

// That's an array of a billion keys, nearly all of which have been removed.
test "the time to find a member doesn't grow with the distance to it" {
  room = 1 << each(12, 18, 24)
  var marks = Marks.new(room)
  marks.add(room - 1)
  tasks.isolated(limits: tasks.Limits { cpu: :total(1ms) }, () => {
    for from in 0..1000 { expect marks.next(from) == room - 1 }
  })
}

test "nor does the time to find the previous member" {
  room = 1 << each(12, 18, 24)
  var marks = Marks.new(room)
  marks.add(0)
  tasks.isolated(limits: tasks.Limits { cpu: :total(1ms) }, () => {
    for from in room - 1000..room { expect marks.previous(from) == 0 }
  })
}
