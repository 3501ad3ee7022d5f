// A breadth-first search from several lots at once, which remembers the way back from each lot that
// it reaches. It doesn't recurse or visit a lot twice, so deep pedigrees and loops are safe.
import ./pedigree { LotId, is_linked }

// How a lot was reached. A start has no previous lot.
pub data Step { previous: LotId?, depth: Int }

pub type Trails { pub readonly steps: List<Step?> }
  claim leads_back(@steps)

// `links` has the lots that can be reached directly from each one.
pub fn search(links: [List<LotId>], is_start: [Bool]) -> Trails {
  proved require is_linked(links) and is_start.size == links.size
  claim is_sound(result.steps, links, is_start)
  claim every id in 0..links.size {
    if result.reaches(id) {
      every next in links[id] { result.reaches(next) }
    }
  }

  var steps: List<Step?> =
    is_start.map(starts => if starts { Step { previous: none, depth: 0 } } else { none })
  var queue = List<LotId>()
  for id, starts in is_start {
    invariant every earlier in 0..id {
      if is_start[earlier] { queue.has(earlier) }
    }

    if starts { queue.push(id) }
  }

  var done = 0
  while done < queue.size {
    invariant 0 <= done <= queue.size and is_sound(steps, links, is_start) and leads_back(steps)
    invariant is_queue_of(steps, queue)

    // No link from a finished lot is missed, and in the end every lot that was reached is finished.
    invariant every at in 0..done {
      every next in links[queue[at]] { steps[next] is not none }
    }

    current = queue[done]
    depth = (steps[current] else panic("a queued lot has been reached")).depth
    for seen, next in links[current] {
      invariant is_sound(steps, links, is_start) and leads_back(steps) and is_queue_of(steps, queue)
      invariant steps[current] is some(step) and step.depth == depth
      invariant every at in 0..done {
        every later in links[queue[at]] { steps[later] is not none }
      }

      invariant every later in links[current][..seen] { steps[later] is not none }

      if steps[next] is none {
        steps[next] = Step { previous: current, depth: depth + 1 }
        queue.push(next)
      }
    }

    done += 1
  }

  Trails { steps }
}

pub fn Trails.reaches(self, id: LotId) -> Bool { @steps[id] is not none }

// Returns the lots that were reached, beginning with the starts.
pub fn Trails.nearest_first(self) -> List<LotId> {
  claim every id in result { id < @steps.size and @steps[id] is not none }
  claim every id, slot in @steps {
    if slot is not none { result.has(id) }
  }

  var reached = List<(Int, LotId)>()
  for id, slot in @steps {
    invariant every earlier in 0..id {
      if @steps[earlier] is some(step) { reached.has((step.depth, earlier)) }
    }

    if slot is some(step) { reached.push((step.depth, id)) }
  }

  reached.sorted().map(((_, id)) => id)
}

// Returns a shortest way from this lot back to a start, including both ends.
pub fn Trails.way_back(self, id: LotId) -> List<LotId> {
  require id < @steps.size and @reaches(id)
  claim is_way_back(@steps, result) and result[0] == id
  claim @steps[result[result.size - 1]] is some(last) and last.previous is none
  claim terminates

  var way: List<LotId> = [id], current = id
  while @steps[current] is some(step) and step.previous is some(previous) {
    invariant is_way_back(@steps, way) and way[0] == id and way[way.size - 1] == current
    decreases @steps[current]?.depth else 0

    way.push(previous)
    current = previous
  }

  way
}

// Just the starts have no previous lot, and every other step follows a link.
pub spec fn is_sound(steps: [Step?], links: [List<LotId>], is_start: [Bool]) -> Bool {
  steps.size == links.size and is_start.size == links.size and every id, slot in steps {
    is_start[id] == (slot is some(step) and step.previous is none)
      and if slot is some(step) and step.previous is some(previous) {
        previous < links.size and links[previous].has(id)
      }
  }
}

pub spec fn is_way_back(steps: [Step?], way: [LotId]) -> Bool {
  way.size > 0
    and (every id in way { id < steps.size and steps[id] is not none })
    and every at in 1..way.size {
      steps[way[at - 1]] is some(step) and step.previous == way[at]
    }
}

// The previous lot is always nearer to a start, so the way back can't go in a circle.
spec fn leads_back(steps: [Step?]) -> Bool {
  every slot in steps {
    if slot is some(step) {
      step.depth >= 0
        and if step.previous is some(previous) {
          previous < steps.size and steps[previous] is some(before) and before.depth < step.depth
        }
    }
  }
}

// The queue has exactly the lots that have been reached.
spec fn is_queue_of(steps: [Step?], queue: [LotId]) -> Bool {
  (every id in queue { id < steps.size and steps[id] is not none }) and every id, slot in steps {
    if slot is not none { queue.has(id) }
  }
}
