// What the commands print.
import ./elements { Element, Kind }
import ./units { Micrometers, meters_text }

// Lists every element, in the order that the beam meets them.
pub fn layout(name: Str, line: [Element]) -> Text {
  listing(
    "{name}: {line.size.with_noun("element", "elements")}",
    line,
    item => item.length,
    item => "{role(item.kind).pad_end(10)}  {item.name}",
  )
}

table role(kind: Kind) -> Str {
  :drift         => "drift"
  :monitor       => "monitor"
  :fixed(_)      => "fixed"
  :adjustable(_) => "adjustable"
}

// Prints a row for each of some items that lie end to end, with where it starts and ends.
fn listing<T>(
  title: Str,
  items: [T],
  length_of: fn(T) -> Micrometers,
  describe: fn(T) -> Text,
) -> Text {
  total = meters_text(items.sum(item => Int(length_of(item))))
  width = total.size
  var text = "{title}, {total} m\n{"from (m)".pad_start(width)}  {"to (m)".pad_start(width)}\n"
  var start: Micrometers = 0
  for item in items {
    end = start + length_of(item)
    text.add("{meters_text(start).pad_start(width)}  {meters_text(end).pad_start(width)}")
    text.add("  {describe(item)}\n")
    start = end
  }

  text
}
