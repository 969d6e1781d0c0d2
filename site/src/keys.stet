// The keyboard's shortcuts.
import widgets/shortcuts { Command, Listener }
import ./logbook
import ./rules/light { Lamp }
import ./voyage

const step = 60.0

pub type Order = sink | rise | left | right | lamp(Lamp) | toggle_clock | open_logbook

// If this were a const, the claims in app.stet would get stuck on the `where` of each shortcut.
pub live commands: List<Command<Order>> = [
  Command { id: :sink, label: "Sink", keys: "down" },
  Command { id: :rise, label: "Rise", keys: "up" },
  Command { id: :left, label: "Steer left", keys: "left" },
  Command { id: :right, label: "Steer right", keys: "right" },
  Command { id: :lamp(:white), label: "White lamp", keys: "w" },
  Command { id: :lamp(:red), label: "Red lamp", keys: "r" },
  Command { id: :lamp(:off), label: "No lamp", keys: "n" },
  Command { id: :toggle_clock, label: "Stop or start the clock", keys: "c" },
  Command { id: :open_logbook, label: "Open the logbook", keys: "l" },
]

var listener = Listener()

pub fn press(event: KeyEvent) {
  order = @listener.press(event, @commands) else return
  match order {
    :sink => voyage.sink_by(step)
    :rise => voyage.sink_by(-step)
    :left => voyage.steer_by(-step)
    :right => voyage.steer_by(step)
    :lamp(lamp) => voyage.set_lamp(lamp)
    :toggle_clock => voyage.toggle_clock()
    :open_logbook => logbook.open(none)
  }
}
