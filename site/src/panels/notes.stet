import icons { Icon }
import ../advice { Note }

pub view Notes(notes: List<Note>) {
  <ul class="notes">
    for note in notes {
      <li class="tone-{note.tone.name}">
        match note.tone {
          :good => <Icon name={icons.check}/>
          :warning => <Icon name={icons.hourglass}/>
          :bad => <Icon name={icons.triangle_alert}/>
          :plain => <Icon name={icons.lightbulb}/>
        }
        <span>{note.text}</span>
      </li>
    }
  </ul>
}
