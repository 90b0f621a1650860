// A network of three places, in which one new line makes things worse. The game's own solver runs
// it.
import ../format
import ../map/buildings { Cairn, Generator, Town }
import ../map/layout { Point }
import ../map/wire { FlowTag, PowerLine, Terminal }
import ../power/dispatch { dispatch }
import ../power/grid { Grid, Junction, Line, megawatt }
import ../rules/catalog { Wire }

const dam = 0
const hill = 1
const town = 2
const points: List<Point> = [Point(65.0, 205.0), Point(290.0, 85.0), Point(510.0, 205.0)]
const demand = 20 * megawatt

type Span { from: Size, to: Size, wire: Wire, km: F64 }

const spans: List<Span> = [
  Span { from: dam, to: town, wire: :steel, km: 40.0 },
  Span { from: hill, to: town, wire: :timber, km: 8.0 },
  Span { from: dam, to: hill, wire: :pylons, km: 35.0 },
]

fn grid_of(strung: [Span]) -> Grid {
  Grid {
    junctions: [Junction { capacity: 24 * megawatt }, Junction {}, Junction { demand }],
    lines: strung.map(span => Line {
      from: span.from,
      to: span.to,
      limit: span.wire.megawatts * megawatt,
      ohms: span.km * span.wire.ohms_per_km,
    }),
  }
}

pub view Lesson() {
  var has_pylons = false
  live strung = spans.filter(span => @has_pylons or span.wire != :pylons)
  live flow = dispatch(grid_of(@strung))
  live delivered = @flow.delivered[town]

  <figure class="lesson time-evening">
    <svg
      viewBox="0 0 590 230"
      role="img"
      aria-label="A dam, a hill and a town, with lines between them"
    >
      <path class="paint hill" d="M 0 170 C 150 170 200 78 290 78 S 440 170 590 165 V 230 H 0 Z"/>
      <ellipse class="paint lake" cx="45" cy="187" rx="68" ry="10"/>
      <g transform="translate({points[dam].svg()})">
        <Generator plant={:dam} units={2} is_running={true}/>
      </g>
      <g transform="translate({points[hill].svg()})"><Cairn/></g>
      <g transform="translate({points[town].svg()})">
        <Town people={20_000} supply={F64(@delivered) / F64(demand)}/>
      </g>
      for i, span in @strung key i { <SpanDrawing span={span} watts={@flow.carried[i]}/> }
      for i, point in points key i { <Terminal at={point}/> }
    </svg>
    <label>
      <input type="checkbox" role="switch" checked={edit @has_pylons}/>
      "Add great pylons from the dam to the hill"
    </label>
    <figcaption role="status">
      <b>"The town gets {format.power(@delivered)} of its {format.megawatts(demand)}."</b>
      if @has_pylons {
        " The way over the hill is now the easier one, so the old timber line fills up, and the whole dam is cut back to save it."
      } else {
        " The steel line is working hard to carry it all. Surely a second way round, on the best pylons that money can buy, would help?"
      }
    </figcaption>
  </figure>
}

view SpanDrawing(span: Span, watts: Int) {
  live load = F64(watts.abs()) / F64(span.wire.megawatts * megawatt)

  <PowerLine
    from={points[span.from]}
    to={points[span.to]}
    wire={span.wire}
    watts={watts}
    load={@load}
  />
  <FlowTag from={points[span.from]} to={points[span.to]} watts={watts} load={@load}/>
}
