// The inks and the buttons at the foot of the page, and their keys.
import icons { Drawing, Icon }
import shading { Rgb }
import widgets/shortcuts { Command }
import ./chimes
import ./desk { Input, Showing }
import ./palette { InkId, ink_count }
import ./studio { Order, obey, send }

fn for_desk(input: Input, label: Str, keys: Str) -> Command<Order> {
  Command { id: Order.tell_desk(input), label, keys }
}

const pour = for_desk(:pour_somewhere, "Pour a hill", "p")
const take_back = for_desk(:take_back, "Take back a hill", "z")
const replay = for_desk(:replay_next, "Replay a fall, the luckiest first", "r")
const paint_by_itself = for_desk(:toggle_painting_by_itself, "Paint by itself", "a")
const hurry = for_desk(:toggle_hurrying, "Hurry", "h")
const clear = for_desk(:clear, "Fresh sheet", "n")
const end_replay = for_desk(:end_replay, "End the replay", "escape")
const album = for_desk(:toggle_album, "Album", "b")
const sound = Command { id: Order.toggle_sound, label: "Sound", keys: "m" }
const save = Command { id: Order.save, label: "Save the picture", keys: "s" }

pub const commands = [
  pour,
  take_back,
  replay,
  paint_by_itself,
  hurry,
  clear,
  sound,
  save,
  end_replay,
  album,
]

// Album keeps its place and its focus, so pressing it again closes what it opened.
pub view Tray() {
  status = studio.status
  is_in_album = status.showing != :easel

  <footer class="tray">
    if is_in_album {
      <Leafing showing={status.showing}/>
    } else {
      <div role="group" aria-label="Your next ink">
        for ink in 0..ink_count {
          <Inkwell ink={ink} color={status.season.palette().inks[ink]}/>
        }
      </div>
    }
    <div class="tools">
      if is_in_album {
        <Word input={:paint_on} is_on={status.showing is :page(_)}>"Paint on"</Word>
        <Word input={:ask_to_remove} is_on={status.showing is :page(_)}>"Remove"</Word>
      } else {
        <Tool command={pour} icon={icons.funnel} disabled={status.is_full}/>
        <Tool command={take_back} icon={icons.undo_2} disabled={not status.can_take_back}/>
      }
      <Tool command={replay} icon={icons.flower_2} disabled={status.flowers == 0}/>
      if not is_in_album {
        <Tool command={paint_by_itself} icon={icons.brush} aria-pressed={status.paints_by_itself}/>
        <Tool command={hurry} icon={icons.fast_forward} aria-pressed={status.is_hurrying}/>
        <Tool command={clear} icon={icons.scroll}/>
        <Tool command={sound} icon={icons.music} aria-pressed={chimes.is_on}/>
      }
      <Tool command={save} icon={icons.download} disabled={not status.showing.has_picture()}/>
      <Tool command={album} icon={icons.book_open} aria-pressed={is_in_album}/>
    </div>
  </footer>
}

view Leafing(showing: Showing) {
  <div role="group" aria-label="Pages">
    <Word input={:newer} is_on={showing is :page(label) and label.place > 1}>"Newer"</Word>
    <Word input={:older} is_on={showing is :page(label) and label.place < label.count}>
      "Older"
    </Word>
  </div>
}

// One that's off isn't `disabled`, or the keyboard would lose its place at the album's end.
view Word(input: Input, is_on: Bool, children: view()) {
  <button class="ghost word" aria-disabled={not is_on} on.click={send(input)}>children()</button>
}

view Inkwell(ink: InkId, color: Rgb) {
  shown = color.to_srgb() * 255

  <button
    class="plain inkwell"
    aria-label="Ink {ink + 1}"
    aria-pressed={studio.status.ink == ink}
    on.click={send(:choose_ink(ink))}
  >
    <span style.background-color="rgb({shown.r} {shown.g} {shown.b})"></span>
  </button>
}

view Tool(command: Command<Order>, icon: Drawing, ...button) {
  <button
    class="ghost icon"
    aria-label={command.label}
    data-tip={command.label}
    data-tip-keys={command.keys.upper_ascii()}
    on.click={obey(command.id)}
    ...
  >
    <Icon name={icon}/>
  </button>
}
