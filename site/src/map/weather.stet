// Clouds and rain, between the landscape and the network.
import ./layout { height, scatter, width }

pub view StormWeather() {
  <div class="weather" aria-hidden="true">
    <svg viewBox="0 0 {width} {height}">
      <path class="lightning" d="M 300 40 l -16 42 h 15 l -20 52 l 44 -66 h -17 l 16 -28 z"/>
      <path class="lightning" d="M 820 40 l -12 36 h 12 l -14 44 l 34 -56 h -14 l 12 -24 z"/>
      for i in 0..40 {
        <ellipse
          class="cloud"
          class.near={i >= 20}
          cx={F64(i % 20) * 62.0 + 30.0 * scatter(i + 700)}
          cy={(if i < 20 { 30.0 } else { 0.0 }) + 24.0 * scatter(i + 800)}
          rx={55.0 + 30.0 * scatter(i + 900)}
          ry="26"
        />
      }
    </svg>
    // The rain has its own <svg>, so that the browser can slide it without painting it again.
    <svg class="rain" viewBox="0 0 {width} {2.0 * height}"><path d={raindrops()}/></svg>
  </div>
}

// The same drops twice, one picture above the other, so that the rain can loop.
fn raindrops() -> Text {
  var path = ""
  for i in 0..320 {
    (x, y) = (scatter(i + 2000) * width, scatter(i + 3000) * height)
    for top in [y, y + height] { path.add("M {layout.Point(x, top).svg()} l -5 20 ") }
  }

  path
}
