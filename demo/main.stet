// Four radios share a hall. Two are there from the start, a third fits beside them, and a fourth
// has to wait until its neighbor leaves.

import loudenough { Controller, Decibels, Round, Settings }
import ./room { Pair, Point, Room }

const target: Decibels = 10

// Adds a radio whose receiver is 5 m east of its transmitter, with levels from -30 to 10 dBm.
fn arrive(edit control: Controller, edit room: Room, name: Str, x: F64, y: F64) {
  room.pairs[name] = Pair { transmitter: Point { x, y }, receiver: Point { x: x + 5.0, y } }
  control.join(name, List.filled_by(41, i => Decibels(i - 30)), target)
  announce(control.round, "{name} arrives")
}

fn announce(round: Int, event: Str) { Console.print("round {"{round}".pad_start(3)}: {event}") }

fn print_levels(round: Round, room: Room) {
  for name, power in round.powers {
    if power is some(level) and room.measure(name, round.powers) is some(ratio) {
      Console.print("           {name} sends at {level} dBm, and has a ratio of {ratio} dB")
    }
  }
}

fn run_rounds(edit control: Controller, room: Room, count: Int) {
  for i in 1..=count {
    round = control.advance()
    for name in round.admitted { announce(round.number, "{name} is admitted") }
    for each in round.withdrawn {
      announce(round.number, "{each.name} withdraws until round {each.retry_round}")
    }

    // A real program would set round.powers here, and then wait for its receivers.
    for name, _ in round.powers {
      ratio = room.measure(name, round.powers) else continue
      _ = control.report(name, round.number, ratio)
    }

    if i == count { print_levels(round, room) }
  }
}

fn main() {
  var control = Controller.new(Settings { margin: 2, must_have_margin: true }), room = Room {}
  arrive(edit control, edit room, "door", 0.0, 0.0)
  arrive(edit control, edit room, "roof", 0.0, 40.0)
  run_rounds(edit control, room, 30)

  arrive(edit control, edit room, "gate", 0.0, 18.0)
  run_rounds(edit control, room, 30)

  arrive(edit control, edit room, "bell", 0.0, -9.0)
  run_rounds(edit control, room, 60)

  control.leave("door")
  announce(control.round, "door leaves")
  run_rounds(edit control, room, 60)
}
