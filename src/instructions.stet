// Reduces an expanded line to a short program, by premultiplying each fixed stretch.
import ./elements { Element, Knob }
import ./optics { Transfer }
import ./units { Micrometers }

pub type Action = map(Transfer) | adjust(Knob) | read

// One row of the program, and the run of elements that it stands for. `compile` counts these as
// "steps", but in the code that word is kept for what a power supply moves by.
pub type Instruction { pub readonly elements: List<Element>, pub readonly action: Action }
  claim stands_for(@action, @elements)

// A map is the product of fixed elements only. An adjustable magnet or a monitor is always alone.
spec fn stands_for(action: Action, run: [Element]) -> Bool {
  match action {
    :map(transfer) => run.size > 0
      and identical(transfer, product(run))
      and every item in run { item.kind is not :monitor | :adjustable(_) }
    :adjust(knob) => run.size == 1 and run[0].kind is :adjustable(own) and identical(own, knob)
    :read => run.size == 1 and run[0].kind is :monitor
  }
}

// The matrices of a fixed stretch, applied in the order that the beam meets them.
spec fn product(run: [Element]) -> Transfer {
  last = run.last() else return Transfer {}
  own = if last.kind is :fixed(design) {
    design.transfer(last.length)
  } else {
    optics.drift(units.in_meters(last.length))
  }

  if run.size == 1 { own } else { product(run[..run.size - 1]).then(own) }
}

pub spec fn covered(program: [Instruction]) -> [Element] {
  program.flat_map(instruction => instruction.elements)
}

// No two neighbors could be combined.
pub spec fn is_shortest(program: [Instruction]) -> Bool {
  every i in 1..program.size {
    not (program[i - 1].action is :map(_) and program[i].action is :map(_))
  }
}

pub fn reduce(line: [Element]) -> List<Instruction> {
  claim identical(covered(result), line)
  claim is_shortest(result)

  var program = List<Instruction>()
  for item in line { append(edit program, item) }
  program
}

fn append(edit program: List<Instruction>, item: Element) {
  claim identical(covered(program), covered(old program) + [item])
  claim if is_shortest(old program) { is_shortest(program) }

  action = action_of(item)
  if action is :map(next) and program.last()?.action is some(:map(so_far)) {
    combined = so_far.then(next)
    Instruction { elements: run, .. } = take program.remove(program.size - 1)
    program.push(Instruction { elements: run + [item], action: :map(combined) })
  } else {
    program.push(Instruction { elements: [item], action })
  }
}

fn action_of(item: Element) -> Action {
  match item.kind {
    :drift | :fixed(_) => :map(item.transfer)
    :adjustable(knob) => :adjust(knob)
    :monitor => :read
  }
}

pub fn Instruction.length(self) -> Micrometers { @elements.sum(item => Int(item.length)) }

// Returns the name of the instruction's first element, which is its only one unless the instruction
// is a map.
pub fn Instruction.name(self) -> Str { @elements[0].name }
