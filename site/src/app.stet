// The page: the picture, a few words on top of it, and a tray of tools.
import widgets/dialog { Dialog }
import widgets/shortcuts
import widgets/toasts { ToastList }
import widgets/tooltips { Tooltips }
import ./desk { Desk, Question }
import ./easel { Easel }
import ./heading { Heading }
import ./keeping
import ./rules/route { Route }
import ./sheet { Sheet }
import ./shelf
import ./sight { Sight }
import ./story { Caption }
import ./studio
import ./tray { Tray }
import ./world { World }

// Nothing is rigged: no part of the page tosses a pea or takes a sheet but by these, whose claims
// leave no room for a second try.
claim never uses Route.toss except [Sheet.pour, Sheet.from_tracing]
claim never uses Sheet.new except [World.new, World.advance]
claim never uses World.new except [World.opening]
claim never uses World.opening except [studio.play]

// Nothing answers the question on the viewer's behalf.
claim never uses World.give_up_picture except [Desk.apply]
claim never uses World.paint_on except [Desk.paint_on]

// Nothing takes a hill back on their behalf either, from the easel or from a page.
claim never uses Sheet.take_back except [World.take_back]
claim never uses World.take_back except [Desk.apply_to_easel]

// A page of the viewer's is erased only when the desk says that they've agreed to that.
claim never uses Storage.set except [shelf.store, shelf.erase_mine, shelf.erase_other]
claim never uses shelf.erase_mine except [keeping.remove]
claim never uses keeping.remove except [studio.pass_on]

// Nothing stores a page without first looking whether the viewer has removed it.
claim never uses shelf.store except [keeping.try_to_store]

// No file is made but of a picture that has been painted afresh without the pointer's preview.
claim never uses Files.download except [studio.download]
claim never uses studio.download except [studio.save]

var keyboard = shortcuts.Listener()

// A key acts once when it's held. A browser would have Enter go on pressing its button.
fn hear(event: KeyEvent) {
  if event.repeat {
    if event.key == "Enter" { event.prevent_default() }
  } else if @keyboard.press(event, tray.commands) is some(order) {
    studio.obey(order)
  }
}

view Page() {
  <main
    class={if studio.status.season == :night { "dark" } else { "light" }}
    on.keydown={
      sight.steer(event)
      hear(event)
    }
  >
    <Easel/>
    if studio.has_gpu == false {
      <p class="notice">"This page needs WebGPU."</p>
    } else {
      if studio.status.story is some(story) {
        <Caption story={story}/>
      } else {
        <Heading status={studio.status}/>
      }
      <Sight/>
      <Tray/>

      // No answer would be heard while the GPU is away, so the question waits for it.
      if studio.has_gpu == true and studio.status.question is some(question) {
        <Asking key={question} question={question}/>
      }
    }
    <Tooltips/>
    <ToastList/>
  </main>
}

// The shortcuts go on working, so the picture can be saved first. Escape only closes the question.
view Asking(question: Question) {
  (words, answer) = match question {
    :clear_picture => ("Clear your picture?", "Clear it")
    :remove_page => ("Remove this picture?", "Remove it")
  }

  <Dialog
    class="question"
    aria-labelledby="question"
    on.close={studio.send(:decline)}
    on.keydown={if event.key != "Escape" { hear(event) }}
  >
    <h2 id="question">{words}</h2>
    <div class="row">
      <button autofocus on.click={studio.send(:decline)}>"Keep it"</button>
      <button on.click={studio.send(:agree(question))}>{answer}</button>
    </div>
  </Dialog>
}
