// Nested, repeated and reversed sections, and their expansion into a flat list of elements.
import ./elements { Element, total_length }
import ./units { Micrometers }

// The most elements that may be expanded. A section that's only defined can have more.
pub const max_elements = 20_000_000

// A section knows its length without being expanded. Parts are shared, so a section is cheap to
// use many times.
pub type Section { shape: Shape, pub readonly length: Micrometers, pub readonly count: Count }
  claim @length == total_length(beam_order(@shape))
  claim @count == beam_order(@shape).size

// The functions that build a section leave out a group of one, a single repeat and a double
// reversal. So expanding it takes only a few visits for each element.
type Shape =
  | single(Element)
  | sequence(Frozen<List<Section>>)
  | repeated(Times, Frozen<Section>)
  | reversed(Frozen<Section>)

pub type Times = Int where it >= 1
type Count = Int where 0 <= it <= 1 << 48  // This is as many items as a List can hold.

pub table TooLarge | message: Str {
  length           | "this section is too long to count in micrometers"
  count            | "this section has too many elements to expand"
}

// What a section means: its elements, in the order that the beam meets them.
spec fn beam_order(shape: Shape) -> [Element] {
  match shape {
    :single(element) => [element]
    :sequence(parts) => parts.value.flat_map(part => beam_order(part.shape))
    :repeated(times, body) => copies(beam_order(body.shape), times)
    :reversed(body) => beam_order(body.shape).reversed()
  }
}

spec fn copies(elements: [Element], times: Int) -> [Element] {
  claim total_length(result) == max(times, 0) * total_length(elements)
  claim result.size == max(times, 0) * elements.size

  if times <= 0 { [] } else { copies(elements, times - 1) + elements }
}

proof fn first_copy(elements: [Element], times: Int) {
  require times > 0

  claim identical(copies(elements, times), elements + copies(elements, times - 1))
}

proof fn reversed_copies(elements: [Element], times: Int) {
  claim identical(copies(elements, times).reversed(), copies(elements.reversed(), times))

  if times > 0 {
    reversed_copies(elements, times - 1)
    first_copy(elements.reversed(), times)
  }
}

// An Int can hold the elements' length, and a List can hold them all.
spec fn fits(elements: [Element]) -> Bool {
  total_length(elements) <= Int.max_value() and elements.size <= Size.max_items()
}

pub fn single(element: Element) -> Section {
  claim identical(beam_order(result.shape), [element])

  Section { shape: :single(element), length: element.length, count: 1 }
}

pub fn sequence(take parts: List<Section>) -> Section {
  claim succeeds == fits((old parts).flat_map(part => beam_order(part.shape)))
  claim if succeeds {
    identical(beam_order(result.shape), (old parts).flat_map(part => beam_order(part.shape)))
  }

  if parts is [only] { return only }

  var length: Micrometers = 0, count: Count = 0
  for part in parts {
    length = length.checked_add(part.length) else fail TooLarge.length
    count = Count.of(count + part.count) else fail TooLarge.count
  }

  Section { shape: :sequence(Frozen.of(parts)), length, count }
}

pub fn Section.repeated(self, times: Times) -> Section {
  claim succeeds == fits(copies(beam_order(@shape), times))
  claim if succeeds {
    identical(beam_order(result.shape), copies(beam_order(@shape), times))
  }

  if times == 1 { return self }

  length = @length.checked_mul(times) else fail TooLarge.length
  product = @count.checked_mul(times) else fail TooLarge.count
  count = Count.of(product) else fail TooLarge.count
  Section { shape: :repeated(times, Frozen.of(self)), length, count }
}

pub fn Section.reversed(self) -> Section {
  claim identical(beam_order(result.shape), beam_order(@shape).reversed())

  if @shape is :reversed(body) { return body.value }
  Section { shape: :reversed(Frozen.of(self)), length: @length, count: @count }
}

pub spec fn Section.is_within_limit(self) -> Bool { beam_order(@shape).size <= 20_000_000 }

pub fn Section.can_expand(self) -> Bool {
  claim result == @is_within_limit()

  @count <= max_elements
}

pub fn Section.expand(self) -> List<Element> {
  proved require @is_within_limit()

  claim identical(result, beam_order(@shape))
  claim total_length(result) == @length

  var elements = List<Element>()
  elements.reserve(@count)

  // Names let sections nest deeper than calls can, so this keeps a stack of its own.
  var stack: List<Visit> = [Visit { shape: @shape, is_backward: false }]
  while stack.pop() is some(visit) {
    invariant identical(elements + still_to_come(stack), beam_order(@shape))

    unfold(visit, edit elements, edit stack)
  }

  elements
}

// A section that the beam has yet to go through, some number of times in a row.
data Visit { shape: Shape, is_backward: Bool, times: Times = 1 }

spec fn facing(elements: [Element], is_backward: Bool) -> [Element] {
  if is_backward { elements.reversed() } else { elements }
}

spec fn met_on(visit: Visit) -> [Element] {
  copies(facing(beam_order(visit.shape), visit.is_backward), visit.times)
}

// The elements of a stack of visits, whose last is made first.
spec fn still_to_come(stack: [Visit]) -> [Element] {
  top = stack.last() else return []
  met_on(top) + still_to_come(stack[..stack.size - 1])
}

// Turns a visit into an element, or into visits to its parts.
fn unfold(visit: Visit, edit elements: List<Element>, edit stack: List<Visit>) {
  claim identical(
    elements + still_to_come(stack),
    old elements + met_on(visit) + still_to_come(old stack),
  )

  is_backward = visit.is_backward
  proof first_copy(facing(beam_order(visit.shape), is_backward), visit.times)
  if visit.times > 1 { stack.push(Visit { ..visit, times: visit.times - 1 }) }
  match visit.shape {
    :single(element) => elements.push(element)
    :sequence(parts) => push_parts(parts.value, is_backward, edit stack)
    :repeated(times, body) => {
      proof reversed_copies(beam_order(body.shape), times)
      stack.push(Visit { shape: body.shape, is_backward, times })
    }
    :reversed(body) => stack.push(Visit { shape: body.shape, is_backward: not is_backward })
  }
}

// The part that the beam meets first goes on top.
fn push_parts(parts: [Section], is_backward: Bool, edit stack: List<Visit>) {
  claim identical(
    still_to_come(stack),
    facing(parts.flat_map(part => beam_order(part.shape)), is_backward) + still_to_come(old stack),
  )

  if is_backward {
    for part in parts { stack.push(Visit { shape: part.shape, is_backward }) }
  } else {
    for part in reverse parts { stack.push(Visit { shape: part.shape, is_backward }) }
  }
}
