// The scripted predators, and the lookout fish's warning.

pub type Predator = shark | grouper | barracuda

// A story's clock starts at 0, and a script's times are within its first day.
pub type Seconds = Int where 0 <= it < 24 * 3600

pub data Visit { predator: Predator, arrives: Seconds, stays: Seconds, is_from_left: Bool }

// The lookout spots a predator this many seconds before it swims into the picture.
const head_start = 20

pub fn Visit.leaves(self) -> Int { @arrives + @stays }

pub fn Visit.is_in_view(self, time: Int) -> Bool { @arrives <= time <= @leaves() }

pub fn Visit.is_halfway(self, time: Int) -> Bool { time == @arrives + @stays.ceil_div(2) }

// Whether this is the first second of its own warning. A story's first second is 0:01.
pub fn Visit.is_spotted(self, time: Int) -> Bool { time == max(@arrives - head_start, 1) }

pub fn is_warning(visits: [Visit], time: Int) -> Bool {
  // The warning is on from 20 seconds before any predator arrives until it has gone, and only then.
  claim result == visits.any(visit => visit.arrives - 20 <= time <= visit.arrives + visit.stays)

  visits.any(visit => visit.arrives - head_start <= time <= visit.leaves())
}

test "visits may overlap, and needn't be in order" {
  visits = [
    Visit { predator: :shark, arrives: 130, stays: 30, is_from_left: true },
    Visit { predator: :grouper, arrives: 100, stays: 40, is_from_left: true },
  ]
  expect [79, 80, 141, 160, 161].map(time => is_warning(visits, time))
    == [false, true, true, true, false]
}
