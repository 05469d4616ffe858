// Nested, repeated and reversed sections, and their expansion into a flat list of elements.
import ./elements { Element, total_length }
import ./units { Micrometers }

// A section knows its length without being expanded. Parts are shared, so a section is cheap to
// use many times.
pub type Section { shape: Shape, pub readonly length: Micrometers, count: Count }
  claim @length == total_length(beam_order(@shape))
  claim @count == beam_order(@shape).size

type Shape =
  | single(Element)
  | sequence(Frozen<List<Section>>)
  | repeated(Times, Frozen<Section>)
  | reversed(Frozen<Section>)

pub type Times = Int where it >= 1
type Count = Int where 0 <= it <= 1 << 48  // This is as many items as a List can hold.

pub table TooLarge | message: Str {
  length           | "this section is too long to count in micrometers"
  count            | "this section has too many elements to expand"
}

// What a section means: its elements, in the order that the beam meets them.
spec fn beam_order(shape: Shape) -> [Element] {
  match shape {
    :single(element) => [element]
    :sequence(parts) => parts.value.flat_map(part => beam_order(part.shape))
    :repeated(times, body) => copies(beam_order(body.shape), times)
    :reversed(body) => beam_order(body.shape).reversed()
  }
}

spec fn copies(elements: [Element], times: Int) -> [Element] {
  claim total_length(result) == max(times, 0) * total_length(elements)
  claim result.size == max(times, 0) * elements.size

  if times <= 0 { [] } else { copies(elements, times - 1) + elements }
}

pub fn single(element: Element) -> Section {
  claim identical(beam_order(result.shape), [element])

  Section { shape: :single(element), length: element.length, count: 1 }
}

pub fn sequence(take parts: List<Section>) -> Section {
  claim if succeeds {
    identical(beam_order(result.shape), (old parts).flat_map(part => beam_order(part.shape)))
  }

  var length: Micrometers = 0, count: Count = 0
  for part in parts {
    length = length.checked_add(part.length) else fail TooLarge.length
    count = Count.of(count + part.count) else fail TooLarge.count
  }

  Section { shape: :sequence(Frozen.of(parts)), length, count }
}

pub fn Section.repeated(self, times: Times) -> Section {
  claim if succeeds {
    identical(beam_order(result.shape), copies(beam_order(@shape), times))
  }

  length = @length.checked_mul(times) else fail TooLarge.length
  product = @count.checked_mul(times) else fail TooLarge.count
  count = Count.of(product) else fail TooLarge.count
  Section { shape: :repeated(times, Frozen.of(self)), length, count }
}

pub fn Section.reversed(self) -> Section {
  claim identical(beam_order(result.shape), beam_order(@shape).reversed())

  Section { shape: :reversed(Frozen.of(self)), length: @length, count: @count }
}

pub fn Section.expand(self) -> List<Element> {
  claim identical(result, beam_order(@shape))
  claim total_length(result) == @length

  var elements = List<Element>()
  elements.reserve(@count)  // A line that's far too large for memory fails at once.
  @append_to(edit elements)
  elements
}

fn Section.append_to(self, edit elements: List<Element>) {
  claim identical(elements, old elements + beam_order(@shape))

  match @shape {
    :single(element) => elements.push(element)
    :sequence(parts) => for part in parts.value { part.append_to(edit elements) }
    :repeated(times, body) => for _ in 0..times { body.value.append_to(edit elements) }
    :reversed(body) => {
      start = elements.size
      body.value.append_to(edit elements)
      elements[start..].reverse()
    }
  }
}
