// What can stop a machine, and the arithmetic that can.
import ./bytecode { Operator }
import ./meaning

// Why a machine has stopped. The call that meets a fault gives no commands, and leaves no state
// active. Each later hit or step fails with `not_running`, as one before `start` does.
pub type Fault =
  | not_running
  | overflow
  | division_by_zero
  | too_many_raised
  | no_such_player(Int)
  | too_many_firings
  | too_many_events

Fault is Shown {
  fn text(self) -> Text {
    match self {
      :not_running => "the machine isn't running"
      :overflow => "a number in the rules doesn't fit in 64 bits"
      :division_by_zero => "the rules divided by zero"
      :too_many_raised => "the rules raised more than max_raised events for one hit or timer"
      :no_such_player(number) => "the rules chose player {number}, who has no place at this table"
      :too_many_firings => "timers made each other due more than max_raised times in 1 ms"
      :too_many_events => "one step needed more than max_step_events events"
    }
  }
}

// A fault that the rules ran into. It's kept apart from a refused call, which changes nothing.
pub data Stop { fault: Fault } where fault is not :not_running

pub inline fn calculated(a: Int, operator: Operator, b: Int) -> Int {
  claim fails == meaning.is_fault(a, operator, b)
  claim if succeeds { result == meaning.exact(a, operator, b) }

  match operator {
    :add => fitted(a.checked_add(b))
    :subtract => fitted(a.checked_sub(b))
    :multiply => fitted(a.checked_mul(b))
    :divide => quotient(a, b)
    :remainder => remainder(a, b)
    :equal => Int(a == b)
    :less => Int(a < b)
    :at_least => Int(a >= b)
    :both => Int(a != 0 and b != 0)
    :either => Int(a != 0 or b != 0)
  }
}

pub fn fitted(number: Int?) -> Int { number else fail Stop { fault: :overflow } }

fn quotient(a: Int, b: Int) -> Int {
  claim never panics
  claim fails == (b == 0 or a / b > Int.max_value())
  claim if succeeds { result == a / b }

  if b == 0 { fail Stop { fault: :division_by_zero } }
  fitted(a.checked_div(b))
}

pub fn remainder(a: Int, b: Int) -> Int {
  claim never panics
  claim fails == (b == 0)
  claim if succeeds { result == a % b }

  if b == 0 { fail Stop { fault: :division_by_zero } }

  // The processor would trap on the lowest Int over -1, though that remainder is 0 like any other.
  if b == -1 { 0 } else { a % b }
}
