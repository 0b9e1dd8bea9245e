// The inks and the buttons at the foot of the page, and their keys.
import icons { Drawing, Icon }
import shading { Rgb }
import widgets/shortcuts { Command }
import ./chimes
import ./desk { Input }
import ./palette { InkId, ink_count }
import ./studio { send }

const pour = Command { id: Input.pour_somewhere, label: "Pour a hill", keys: "p" }

const replay = Command {
  id: Input.replay_next,
  label: "Replay a fall, the luckiest first",
  keys: "r",
}

const compose = Command { id: Input.toggle_composing, label: "Paint by itself", keys: "a" }
const hurry = Command { id: Input.toggle_hurrying, label: "Hurry", keys: "h" }
const clear = Command { id: Input.clear, label: "Fresh sheet", keys: "n" }
const sound = Command { id: Input.toggle_sound, label: "Sound", keys: "m" }
const save = Command { id: Input.save, label: "Save the picture", keys: "s" }
const end_replay = Command { id: Input.end_replay, label: "End the replay", keys: "escape" }

pub const commands = [pour, replay, compose, hurry, clear, sound, save, end_replay]

pub view Tray() {
  status = studio.status

  <footer class="tray">
    <div role="group" aria-label="Your next ink">
      for ink in 0..ink_count {
        <Inkwell ink={ink} color={status.season.palette().inks[ink]}/>
      }
    </div>
    <div>
      <Tool command={pour} icon={icons.funnel} disabled={status.is_full}/>
      <Tool command={replay} icon={icons.flower_2} disabled={status.flowers == 0}/>
      <Tool command={compose} icon={icons.brush} aria-pressed={status.is_composing}/>
      <Tool command={hurry} icon={icons.fast_forward} aria-pressed={status.is_hurrying}/>
      <Tool command={clear} icon={icons.scroll}/>
      <Tool command={sound} icon={icons.music} aria-pressed={chimes.is_on}/>
      <Tool command={save} icon={icons.download}/>
    </div>
  </footer>
}

view Inkwell(ink: InkId, color: Rgb) {
  shown = color.to_srgb() * 255

  <button
    class="plain inkwell"
    aria-label="Ink {ink + 1}"
    aria-pressed={studio.status.ink == ink}
    on.click={send(:choose_ink(ink))}
  >
    <span style.background-color="rgb({shown.r} {shown.g} {shown.b})"></span>
  </button>
}

view Tool(command: Command<Input>, icon: Drawing, ...button) {
  <button
    class="ghost icon"
    aria-label={command.label}
    data-tip={command.label}
    data-tip-keys={command.keys.upper_ascii()}
    on.click={send(command.id)}
    ...
  >
    <Icon name={icon}/>
  </button>
}
