// The bytecode that rules are written in, and the instructions that it's compiled to.
import ./commands { Coil, Command, Lamp, Light }

pub type Op = lamp(Lamp, Light) | pulse(Coil, u16) | hold(Coil) | release(Coil)

pub type Instruction = send(Command)

// A run of items in one of a chart's tables. `end` isn't included.
pub data Span { start: u32 = 0, end: u32 = 0 }

pub fn Span.is_empty(self) -> Bool { @start == @end }

// Collects all of a chart's instructions in one list.
pub type Compiler { pub readonly code: List<Instruction> = [] }

pub fn Compiler.new() -> Compiler { Compiler {} }

pub fn Compiler.action(edit self, ops: [Op]) -> Span {
  start = u32(@code.size)
  for op in ops {
    match op {
      :lamp(lamp, light) => @code.push(:send(:lamp(lamp, light)))
      :pulse(coil, ms) => @code.push(:send(:pulse(coil, ms)))
      :hold(coil) => @code.push(:send(:hold(coil)))
      :release(coil) => @code.push(:send(:release(coil)))
    }
  }

  Span { start, end: u32(@code.size) }
}
