import ./map/map { ValleyMap }
import ./panels/top_bar { TopBar }

view Page() {
  <main>
    <TopBar/>
    <ValleyMap/>
  </main>
}
