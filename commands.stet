// What passes between the rules and the table. The numbers are the table's own wiring.

// A switch's number. Give an event that the rules raise a number that no switch has.
pub type Event = distinct u16

pub type Lamp = distinct u16
pub type Coil = distinct u16
pub type Player = u8
pub type Light = off | on | flashing

// Something for the host to do to the table.
pub type Command =
  | lamp(Lamp, Light)
  // Fires a coil for that many milliseconds.
  | pulse(Coil, u16)
  // Keeps a coil on until it's released.
  | hold(Coil)
  | release(Coil)
  // Gives a player some points. The first player is 0.
  | score(Player, Int)
