// Places monitors at given distances along an expanded line, and splits drifts to make room.
import ./elements { Element, element, total_length }
import ./units { Micrometers, meters_text }

// A monitor that's wanted at some distance from the start of the line.
pub data Request { name: Text, at: Micrometers }

pub type Misplaced =
  | inside(Request, magnet: Element, start: Micrometers)
  | past_end(Request, end: Micrometers)

pub fn Misplaced.message(self) -> Text {
  match self {
    :inside(request, magnet, start) => "{request.text()} is inside {magnet.name}, which runs from "
      + "{meters_text(start)} to {meters_text(start + magnet.length)} m and can't be split"
    :past_end(request, end) => "{request.text()} is past the line's end at {meters_text(end)} m"
  }
}

fn Request.text(self) -> Text { "monitor {@name} at {meters_text(@at)} m" }

// The line's magnets, in order, each with the distance at which it starts.
spec fn magnet_sites(line: [Element]) -> [(Int, Element)] {
  last = line.last() else return []
  before = line[..line.size - 1]
  magnet_sites(before) + if is_magnet(last) { [(total_length(before), last)] } else { [] }
}

spec fn is_magnet(item: Element) -> Bool { item.kind is :fixed(_) | :adjustable(_) }

// How many monitors of this name the line has at this distance.
spec fn monitors_at(line: [Element], site: Request) -> Int {
  last = line.last() else return 0
  before = line[..line.size - 1]
  is_match = last.kind is :monitor and last.name == site.name and total_length(before) == site.at
  monitors_at(before, site) + if is_match { 1 } else { 0 }
}

// The distance is on the line, and not strictly inside an element other than a drift.
pub spec fn has_room(line: [Element], at: Int) -> Bool {
  at <= total_length(line) and not is_blocked(line, at)
}

spec fn is_blocked(line: [Element], at: Int) -> Bool {
  claim if result { at < total_length(line) }

  last = line.last() else return false
  before = line[..line.size - 1]
  is_blocked(before, at)
    or (last.kind is not :drift and total_length(before) < at < total_length(line))
}

proof fn stays_blocked(line: [Element], size: Int, at: Int) {
  require 0 <= size <= line.size

  claim if is_blocked(line[..size], at) { is_blocked(line, at) }
}

// `placed` is `line` with the requested monitors added, and nothing else changed but its drifts.
pub spec fn is_placement(placed: [Element], line: [Element], requests: [Request]) -> Bool {
  // No magnet is moved, cut, lost or added.
  keeps_magnets = identical(magnet_sites(placed), magnet_sites(line))

  // The line's own monitors stay where they are, and each request adds exactly one.
  keeps_magnets and every site: Request {
    monitors_at(placed, site) == monitors_at(line, site) + requests.count_of(site)
  }
}

// The names of the elements of no length at this distance, in the order that the beam meets them.
spec fn thin_at(line: [Element], at: Int) -> [Text] {
  last = line.last() else return []
  before = line[..line.size - 1]
  thin_at(before, at)
    + if last.length == 0 and total_length(before) == at { [last.name] } else { [] }
}

// Distances can't order things that are at the same one. There the line's own elements keep their
// order, and the requested monitors follow in theirs.
pub spec fn keeps_order(placed: [Element], line: [Element], requests: [Request]) -> Bool {
  every at: Micrometers {
    thin_at(placed, at)
      == thin_at(line, at)
        + requests.filter(request => request.at == at).map(request => request.name)
  }
}

// The name of the element that covers the micrometer after this distance.
spec fn name_at(line: [Element], at: Int) -> Text? {
  last = try line.last()
  before = line[..line.size - 1]
  if total_length(before) <= at < total_length(line) { last.name } else { name_at(before, at) }
}

// An element of some length starts at this distance.
spec fn starts_at(line: [Element], at: Int) -> Bool {
  claim if result { at < total_length(line) }

  last = line.last() else return false
  before = line[..line.size - 1]
  starts_at(before, at) or (last.length > 0 and total_length(before) == at)
}

// A drift is split only where a monitor is wanted, its pieces keep its name, and none are joined.
pub spec fn keeps_drifts(placed: [Element], line: [Element], requests: [Request]) -> Bool {
  every at in 0..total_length(placed) {
    name_at(placed, at) == name_at(line, at)
      and starts_at(placed, at)
        == (starts_at(line, at) or requests.any(request => request.at == at))
  }
}

pub fn by_distance(requests: [Request]) -> List<Request> {
  claim is_permutation(result, requests)

  // Two at one distance stay in the order that they were asked for.
  claim every j in 0..result.size {
    every i in 0..j {
      if result[i].at == result[j].at { appears_before(requests, result[i], result[j]) }
    }
  }

  requests.sorted_by(request => request.at)
}

// A monitor goes after any elements of no length that are at the same distance.
pub fn place(line: [Element], requests: [Request]) -> List<Element> {
  claim succeeds == every request in requests { has_room(line, request.at) }
  claim if succeeds { total_length(result) == total_length(line) }
  claim if succeeds { is_placement(result, line, requests) }
  claim if succeeds { keeps_drifts(result, line, requests) }
  claim if succeeds { keeps_order(result, line, by_distance(requests)) }

  queue = by_distance(requests)
  var placed = List<Element>(), next: Size = 0, reached: Micrometers = 0
  placed.reserve(line.size + 2 * queue.size)
  for index, item in line {
    invariant next <= queue.size
    invariant reached == total_length(line[..index]) and reached == total_length(placed)
    invariant every i in next..queue.size { queue[i].at >= reached }
    invariant every i in 0..next { has_room(line[..index], queue[i].at) }
    invariant is_placement(placed, line[..index], queue[..next])
    invariant every i in 0..next { queue[i].at < reached }
    invariant keeps_order(placed, line[..index], queue[..next])
    invariant keeps_drifts(placed, line[..index], queue[..next])

    start = reached
    end = start + item.length
    while next < queue.size and queue[next].at < end {
      invariant next <= queue.size
      invariant start <= reached <= end and reached == total_length(placed)
      invariant reached == start or item.kind is :drift
      invariant every i in next..queue.size { queue[i].at >= reached }
      invariant every i in 0..next { has_room(line[..index + 1], queue[i].at) }
      invariant is_placement(placed, line[..index], queue[..next])
      invariant reached == start or reached < end
      invariant every i in 0..next { queue[i].at < end }
      invariant keeps_order(placed, line[..index], queue[..next])
      invariant every i in 0..next { queue[i].at <= reached }
      invariant reached == start or (next > 0 and queue[next - 1].at == reached)
      invariant keeps_drifts(placed, line[..index + 1], queue[..next])

      request = queue[next]
      if request.at > reached {
        proof stays_blocked(line, index + 1, request.at)
        if item.kind is not :drift { fail Misplaced.inside(request, item, start) }
        placed.push(element(item.name, request.at - reached, :drift))
        reached = request.at
      }

      placed.push(element(request.name, 0, :monitor))
      next += 1
    }

    placed.push(if reached == start { item } else { element(item.name, end - reached, :drift) })
    reached = end
  }

  for index in next..queue.size {
    invariant reached == total_length(placed)
    invariant every i in 0..index { has_room(line, queue[i].at) }
    invariant is_placement(placed, line, queue[..index])
    invariant keeps_order(placed, line, queue[..index])
    invariant keeps_drifts(placed, line, queue[..index])

    request = queue[index]
    if request.at > reached { fail Misplaced.past_end(request, reached) }
    placed.push(element(request.name, 0, :monitor))
  }

  placed
}
