// The picture of the valley.
import ./scenery { Scenery }

pub view ValleyMap() {
  <div class="map"><Scenery/></div>
}
