// What a caller can rely on. `start`, `hit` and `step` lend their commands, and a function that
// lends a place can't have claims, so these make the real calls and carry the claims for them.
import ./blocks { are_releases }
import ./commands { Command, Event }
import ./faults { Fault }
import ./game { Game }
import ./machine { Machine }

pub fn start(edit machine: Machine) -> List<Command> fails Fault {
  // It always comes to an end, and never panics.
  claim never panics
  claim terminates

  // It leaves the table in a state that makes sense.
  claim if succeeds { machine.makes_sense() }

  // No timer that has run out of time is left waiting for a later call.
  claim machine.has_none_due()

  // The machine runs afterward unless there was a fault, which leaves no state active.
  claim machine.is_running == succeeds
  claim if fails { machine.is_idle() }
  claim never fails Fault.not_running

  // It goes back to the beginning, even in the middle of a game.
  claim Game.start(_, _, _, _) called

  // Each coil that it holds is among the releases, which stay the same even after a fault.
  claim if succeeds { lets_go(machine.releases(), result) }
  claim machine.releases() == (old machine).releases()

  machine.start().list()
}

pub fn hit(edit machine: Machine, event: Event) -> List<Command> fails Fault {
  // It always comes to an end, and never panics.
  claim never panics
  claim terminates

  // It leaves the table in a state that makes sense.
  claim if succeeds { machine.makes_sense() }

  // No timer that has run out of time is left waiting for a later call.
  claim machine.has_none_due()

  // A stopped machine refuses hits and doesn't change, and a running one refuses none.
  claim (fails Fault.not_running) == not old machine.is_running
  claim if not old machine.is_running { identical(machine, old machine) }

  // A running one handles that very event, once, and doesn't start again.
  claim before Game.hit(_, _, _, given, _) { given == event }
  claim Game.hit.calls.size == Int(old machine.is_running)
  claim Game.start never called

  // Any other fault stops the machine, and leaves no state active.
  claim machine.is_running == succeeds
  claim if fails and old machine.is_running { machine.is_idle() }

  // Each coil that it holds is among the releases, which stay the same even after a fault.
  claim if succeeds { lets_go(machine.releases(), result) }
  claim machine.releases() == (old machine).releases()

  machine.hit(event).list()
}

pub fn step(edit machine: Machine, ms: u16) -> List<Command> fails Fault {
  // It always comes to an end, and never panics.
  claim never panics
  claim terminates

  // It leaves the table in a state that makes sense.
  claim if succeeds { machine.makes_sense() }

  // No timer that has run out of time is left waiting for a later call.
  claim machine.has_none_due()

  // A stopped machine refuses steps and doesn't change, and a running one refuses none.
  claim (fails Fault.not_running) == not old machine.is_running
  claim if not old machine.is_running { identical(machine, old machine) }

  // A running one lets that very time pass, once.
  claim before Game.step(_, _, _, given, _, _) { given == ms }
  claim Game.step.calls.size == Int(old machine.is_running)

  // Whether or not it faults, it handles no more events than the host's limit.
  claim Game.fire.calls.size + Game.handle.calls.size <= (old machine).options.max_step_events

  // Any other fault stops the machine, and leaves no state active and no timer running.
  claim machine.is_running == succeeds
  claim if fails and old machine.is_running { machine.is_idle() }

  // Each coil that it holds is among the releases, which stay the same even after a fault.
  claim if succeeds { lets_go(machine.releases(), result) }
  claim machine.releases() == (old machine).releases()

  machine.step(ms).list()
}

pub fn releases(machine: Machine) -> [Command] {
  claim never panics
  claim terminates

  // Each coil comes once, lowest number first.
  claim are_releases(result)

  machine.releases()
}

spec fn lets_go(releases: [Command], commands: [Command]) -> Bool {
  every command in commands {
    if command is :hold(coil) { releases.has(:release(coil)) }
  }
}
