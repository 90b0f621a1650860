import icons { Icon }
import ../advice/engineer { about_network }
import ../advice/note { Note }
import ../game

pub view Notes(notes: List<Note>) {
  <ul class="notes">
    for note in notes {
      <li class="tone-{note.tone.name}">
        match note.tone {
          :good => <Icon name={icons.check}/>
          :warning => <Icon name={icons.hourglass}/>
          :bad => <Icon name={icons.triangle_alert}/>
          :plain => <Icon name={icons.lightbulb}/>
        }
        <span>{note.text}</span>
      </li>
    }
  </ul>
}

pub view EngineersNotes() {
  live notes = about_network(game.outlook, game.report.year, game.period, game.in_storm)

  <section class="panel engineer" aria-label="Engineer’s notes">
    <h2>"Engineer’s notes"</h2>
    if @notes.is_empty() {
      <p class="muted">"All’s well along the wires."</p>
    } else {
      <Notes notes={@notes}/>
    }
  </section>
}
