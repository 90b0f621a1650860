// How to play.
import widgets/dialog
import widgets/shortcuts
import ../commands
import ../rules/billing { compensation_per_unit, tariff }
import ../rules/catalog { days_down }
import ../rules/works { upkeep_percent }
import ./lesson { Lesson }

pub view Help(on.close) {
  <dialog.Dialog class="help" aria-label="How it works" on.close={on.close()}>
    <div class="stack">
      <h2>"Power takes every path"</h2>
      <p>
        "You can’t tell electricity where to go. It divides among all your lines, and the path with the least resistance gets the most."
      </p>
      <Lesson/>
      <ul>
        <li>
          <b>"Build."</b>
          " Press a + to plan a line, or select a place to add generators. The preview is free."
        </li>
        <li>
          <b>"Trade in."</b>
          " Change a line’s wire, and a quarter of the old wire’s full price comes off the new one’s, down to $0."
          " Just taking something down brings nothing."
        </li>
        <li>
          <b>"Earn."</b>
          " Towns pay ${tariff} for each unit (MWh) they get. Upkeep is {upkeep_percent}% a year of each thing’s full price."
        </li>
        <li>
          <b>"Grow."</b>
          " Towns grow when they have light in the evening, which is when they use the most."
        </li>
        <li>
          <b>"Share."</b>
          " In a shortage, a town has first call on its own diesel. Every town on a network gets at least a quarter of its demand, or else the largest fraction that all can get at once. Within those rules, cheaper power is used first, and the rest goes wherever the most can get through."
        </li>
        <li>
          <b>"Watch the wires."</b>
          " They sag as they fill, and turn red when full. Their tags are in megawatts."
        </li>
        <li>
          <b>"Weather the storms."</b>
          " In years 9, 13, 20 and 29, a storm fells the line whose loss would leave towns the least power that evening, or the longest if it’s a tie."
          " Timber is down for {days_down(:timber)} days and steel for {days_down(:steel)}, and great pylons never fall."
          " You pay a tenth of the fallen line’s full price for the repair, and ${compensation_per_unit} for each unit that a town loses."
          " A town only grows by the people who keep their light, so give it a second path or its own diesel."
        </li>
      </ul>
      <details class="wide-only">
        <summary>"Keys"</summary><shortcuts.Sheet commands={commands.all()}/>
      </details>
      <button class="primary" on.click={on.close()}>"Back to the valley"</button>
    </div>
  </dialog.Dialog>
}
