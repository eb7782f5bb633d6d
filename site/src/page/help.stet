// The keyboard's shortcuts, and the page of help that lists them.
import widgets/dialog
import widgets/shortcuts { Command }
import ../rules/wagon { Good, tare }
import ./clock
import ./desk
import ./moves
import ./new_line

type Shortcut = pause | hurry | buy_wagon | let_go | show_help

const commands: List<Command<Shortcut>> = [
  Command { id: :pause, label: "Pause or play", keys: "p" },
  Command { id: :hurry, label: "Run fast, or at the usual speed", keys: "f" },
  Command { id: :buy_wagon, label: "Buy a wagon", keys: "w" },
  Command { id: :let_go, label: "Drop the line being drawn, and close the panel", keys: "escape" },
  Command { id: :show_help, label: "Show this help", keys: "?" },
]

var listener = shortcuts.Listener()
var is_open = false

pub fn open() { @is_open = true }

pub fn press(event: KeyEvent) {
  if event.repeat { return }
  shortcut = @listener.press(event, commands) else return
  match shortcut {
    :pause => clock.set_speed(if clock.speed is :paused { :normal } else { :paused })
    :hurry => clock.set_speed(if clock.speed is :fast { :normal } else { :fast })
    :buy_wagon => moves.buy_wagon()
    :let_go => {
      new_line.drop()
      desk.close_panel()
    }
    :show_help => open()
  }
}

fn laden(good: Good) -> Int { tare + Int(good.weight) }

pub view Help() {
  if not @is_open { return }
  <dialog.Dialog class="help" aria-label="How it works" on.close={@is_open = false}>
    // With the focus on its button, a phone would open it scrolled to the end.
    <h2 tabindex="-1" autofocus>"How it works"</h2>
    <p>
      "There are no engines on this mountain. Each incline has one rope, and the wagons going down "
      "pull the others up, if they're heavier by more than its friction and the rope can bear them."
    </p>
    <p>
      "An empty wagon weighs {tare} hundredweight (cwt), and {laden(:bread)} with bread, "
      "{laden(:timber)} with timber or {laden(:slate)} with slate. "
      "The brakeman always lifts the one that has waited longest. If he can't, water from the tarn "
      "will make up the weight, but it's slow to refill between showers. "
      "If he keeps a wagon waiting for a minute with the sluice shut, the incline is blocked, "
      "and others go round it if they can. Where there are two ways, wagons take the quicker, "
      "counting the queues."
    </p>
    <p>
      "An incline's panel has a free switch, “Make up sets of three”. While it's on, the brakeman holds "
      "one or two wagons at the head until there are three, or until the first has waited a minute. "
      "Empties count too. He still lifts a wagon from the foot as soon as he has the weight."
    </p>
    <p>
      "A quarry's panel takes orders, which are free. Favor one, and free empties go there first, "
      "however far it is, though bread and timber still come before it. Only one can be favored. "
      "Rest one, and it's sent no more empties. Wagons finish the errands that they have."
    </p>
    <p>
      "Returns shows the last five whole minutes: what each quarry cut, and each line's runs, wagons "
      "and water, with the thirstiest first. Its chart goes back half an hour. The figures change as "
      "each minute ends. Choose a row to pick that line or quarry."
    </p>
    <p>
      "Drag from any ledge to lay a line. One that stays level is a tramway, which ponies work. "
      "Tap a line or a place to hear how it's doing. Drag elsewhere to pan, and scroll or pinch to zoom."
    </p>
    <p>
      "Without a mouse, Tab to a place and press Enter. Its panel can draw a line with the arrow keys."
    </p>
    <shortcuts.Sheet commands={commands}/>
    <footer>
      <button class="primary" on.click={@is_open = false}>"Back to the quarry"</button>
    </footer>
  </dialog.Dialog>
}
