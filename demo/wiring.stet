// The numbers of the demo table's switches, lamps and coils, which are their rows here.
import statechart

// `second` comes from the host's clock, and the rules raise the last two themselves.
pub type Switch =
  | start
  | drain
  | tilt
  | bumper
  | scoop
  | lane_a
  | lane_b
  | lane_c
  | second
  | lane_lit
  | turn_over

pub type Lamp =
  | press_start
  | shoot_again
  | tilted
  | lane_a
  | lane_b
  | lane_c
  | shaft
  | seam
  | jackpot

pub type Coil = trough | flippers | bumper | scoop | knocker

pub fn event(switch: Switch) -> statechart.Event { statechart.Event(Int(switch)) }
pub fn lamp(name: Lamp) -> statechart.Lamp { statechart.Lamp(Int(name)) }
pub fn coil(name: Coil) -> statechart.Coil { statechart.Coil(Int(name)) }
