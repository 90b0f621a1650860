import ./map/map { ValleyMap }
import ./rules/calendar { Period }

var period = Period.evening

view Page() {
  <main class="time-{@period.name}">
    for choice in Period.all {
      <button aria-pressed={choice == @period} on.click={@period = choice}>{choice.title}</button>
    }
    <ValleyMap/>
  </main>
}
