// Says what the steps between any two times add up to, without following them.
import ./model { Step }
import ./times { Time }

// What a run of steps adds up to. Joining three runs has to give the same, whichever two come
// first.
pub trait Summary { then(self, later: Self) -> Self }

// This is a segment tree. Its second half has a node for each step, and an earlier node `i` joins
// the nodes `2 * i` and `2 * i + 1`.
pub type Timeline<T: Summary + Plain> { times: List<Time>, empty: T, nodes: List<T> }

// The steps have to be in order of time. `empty` is the summary of no steps.
pub fn of<T: Summary + Plain>(steps: [Step], empty: T, summarize: fn(Step) -> T) -> Timeline<T> {
  var nodes = List.filled(steps.size, empty) + steps.map(step => summarize(step))
  for i in reverse 1..steps.size { nodes[i] = nodes[2 * i].then(nodes[2 * i + 1]) }

  Timeline { times: steps.map(step => step.at), empty, nodes }
}

// Covers the steps from `start` up to, but not including, `end`.
pub fn Timeline.between(self, start: Int, end: Int) -> T {
  var low = @times.size + @times.partition_point(at => at < start)
  var high = @times.size + @times.partition_point(at => at < end)
  var earlier = @empty, later = @empty
  while low < high {
    if low % 2 == 1 { earlier = earlier.then(@nodes[low]) }
    if high % 2 == 1 { later = @nodes[high - 1].then(later) }
    low = (low + 1) / 2
    high /= 2
  }

  earlier.then(later)
}

pub fn Timeline.onward(self, start: Int) -> T { @between(start, times.end_of_time) }
