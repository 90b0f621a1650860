import site
import widgets/dialog
import widgets/shortcuts
import ./commands
import ./game
import ./map/map { ValleyMap }
import ./panels/books { Books }
import ./panels/charter { Charter }
import ./panels/inspector { Inspector }
import ./panels/merit_order { MeritOrder }
import ./panels/notes { EngineersNotes }
import ./panels/plan { Plan }
import ./panels/timeline { Timeline }
import ./panels/top_bar { TopBar }
import ./save

// A preview can take over 200 dispatches, which are several times faster as Wasm.
const config = site.Config { wasm: ["site/src/power/dispatch"] }

// Starting over erases the game, so the only way to do it is the one that asks the player first.
claim never uses game.start_over except [top_bar.ask_to_start_over]
claim never uses save.erase except [game.start_over]

view Page() {
  var listener = shortcuts.Listener()

  <main
    on.keydown={
      chosen = @listener.press(event, commands.all()) else return

      // A key that's held counts once, since nothing brings back what Undo takes.
      if not event.repeat { commands.perform(chosen) }
    }
  >
    <TopBar/>
    <ValleyMap/>
    <aside tabindex="-1">
      if game.selection is some(subject) { <Inspector subject={subject}/> }
      if game.preview is some(preview) {
        <Plan preview={preview}/>
      } else {
        if not game.company.is_finished() { <EngineersNotes/> }
        <Charter/>
        if game.selection is none { <MeritOrder/> }
      }
    </aside>
    <Timeline/>
    <Books/>
    <dialog.ConfirmDialog/>
  </main>
}
