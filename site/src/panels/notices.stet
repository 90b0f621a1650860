// Tells the player of a save that was unreadable, or has purchases that the rules refuse.
import icons { Icon }
import ../save

pub view Notices() {
  if save.was_unreadable {
    <Notice on.dismiss={save.dismiss_unreadable()}>
      "Your saved game couldn’t be read, so a new game has begun."
    </Notice>
  }
  if save.refusals_to_report.first() is some(first) {
    count = save.refusals_to_report.size
    <Notice on.dismiss={save.dismiss_refusals()}>
      if count == 1 {
        "1 purchase in your saved game, in year {first.year}, was left out because the rules refuse it."
      } else {
        "{count} purchases in your saved game, the first in year {first.year}, were left out because the rules refuse them."
      }
    </Notice>
  }
}

view Notice(children: view(), on.dismiss) {
  <div class="notice alert warning" role="alert">
    <p>children()</p>
    <button class="ghost icon small" aria-label="Dismiss" on.click={on.dismiss()}>
      <Icon name={icons.x}/>
    </button>
  </div>
}
