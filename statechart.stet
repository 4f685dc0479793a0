// Nested and parallel state machines for the rules of a pinball table.
//
// Write the rules with calls on a `Rules`, and compile them into a `Machine`. Then give the machine
// each switch hit and the time that passes, and carry out the commands that it returns.

pub module

import ./bytecode
import ./commands
import ./draft
import ./faults
import ./machine
import ./rules
import ./tree

pub type Rules = rules.Rules
pub type State = rules.State
pub type Memory = tree.Memory
pub type Variable = rules.Variable
pub type Timer = rules.Timer
pub type Op = bytecode.Op

pub type Machine = machine.Machine
pub type Options = machine.Options
pub type PlayerCount = machine.PlayerCount
pub type Fault = faults.Fault
pub type BadRule = draft.BadRule
pub type Part = draft.Part
pub type Flaw = bytecode.Flaw

pub type Event = commands.Event
pub type Command = commands.Command
pub type Lamp = commands.Lamp
pub type Light = commands.Light
pub type Player = commands.Player
pub type Coil = commands.Coil
