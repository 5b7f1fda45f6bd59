// The bar along the counter's front, the keys that do the same as its buttons, and the help.
import icons { Icon }
import widgets/dialog
import widgets/shortcuts { Command }
import ./labels { Totals }
import ./pig_list { PigList }
import ./readout { Readout }
import ./saving
import ./session { send }
import ./sound

type Action = knife | put_back | pigs | watch | mute | help

const commands = [
  Command { id: Action.knife, label: "Poke the knife in, or take it out", keys: "k" },
  Command { id: Action.put_back, label: "Put back the spare coins", keys: "b" },
  Command { id: Action.pigs, label: "Choose a pig", keys: "p" },
  Command { id: Action.watch, label: "Watch a grown-up play", keys: "w" },
  Command { id: Action.mute, label: "Turn the sound off or on", keys: "m" },
  Command { id: Action.help, label: "Show this help", keys: "?" },
]

var listener = shortcuts.Listener()
var shows_help = false
var shows_pigs = false

pub fn hear_shortcut(event: KeyEvent) {
  if @listener.press(event, commands) is some(action) { run(action) }
}

fn run(action: Action) {
  match action {
    :knife => send(:toggle_knife)
    :put_back => send(:put_back_spares)
    :pigs => {
      send(:let_go)
      @shows_pigs = true
    }
    :watch => session.toggle_watching()
    :mute => sound.toggle()
    :help => {
      send(:let_go)
      @shows_help = true
    }
  }
}

pub view Toolbar(readout: Readout) {
  <footer>
    <h1>"Shake Out Exact Change"</h1>
    <Totals readout={readout}/>
    <div class="row">
      <button aria-pressed={readout.has_knife} on.click={run(:knife)}>
        <Icon name={icons.utensils}/>
        "Knife"
      </button>
      <button on.click={run(:pigs)}>
        <Icon name={icons.piggy_bank}/>
        "Pigs"
      </button>
      <button aria-pressed={session.player.is_watching} on.click={run(:watch)}>
        <Icon name={icons.eye}/>
        "Watch"
      </button>
      <button
        class="icon"
        aria-label={if sound.is_on { "Mute" } else { "Unmute" }}
        on.click={run(:mute)}
      >
        <Icon name={if sound.is_on { icons.volume_2 } else { icons.volume_x }}/>
      </button>
      <button class="icon" aria-label="Help" on.click={run(:help)}>
        <Icon name={icons.circle_question_mark}/>
      </button>
    </div>
  </footer>
  if @shows_help { <Help on.close={@shows_help = false}/> }
  if @shows_pigs and saving.latest?.progress is some(progress) {
    <PigList progress={progress} on.close={@shows_pigs = false}/>
  }
}

view Help(on.close) {
  <dialog.Dialog aria-label="How to play" class="light" on.close={on.close()}>
    // The focus would otherwise start on the button at the end, and scroll there.
    <h2 tabindex="-1" autofocus>"How to play"</h2>
    <ul>
      <li>
        "Drag the pig sideways to tip it, and up and down to shake it. Or use ← and → to tip, ↑ to shake and ↓ to let go."
      </li>
      <li>"Tap the knife, or carry it to the slot. Coins slide out along its blade."</li>
      <li>
        "In Pink and Blue, a dim coin would spoil the sum, and a glowing one would finish it."
      </li>
      <li>
        "If a coin turns red in the slot, let go! The pig gulps it back. That clears a jam, too."
      </li>
      <li>
        "In Green and Gold, you do the sums. Time slows for every coin, so let go if it’s wrong."
      </li>
      <li>"Tap a column to put a coin back. Put none back for three stars."</li>
      <li>"Fill the shelf and earn 12 stars to open the next pig."</li>
      <li>
        "When the shelf is full and the counter is empty, tap a toy to try it again at the price you last paid. Or use Tab and Enter."
      </li>
    </ul>
    <shortcuts.Sheet commands={commands}/>
    <button class="primary" on.click={on.close()}>"Play"</button>
  </dialog.Dialog>
}
