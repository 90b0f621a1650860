// A saved list of moves, played under today's rules. A move that they refuse is skipped, so any
// list gives a sound company.
import ./calendar { Year }
import ./company { Company, Move }
import ./works { Order }

pub data Refusal { year: Year, orders: List<Order> }

pub type Replay { pub readonly company: Company, pub readonly refusals: List<Refusal> }
  claim works.fits_the_sites(@company.works)

pub fn Replay.new(moves: [Move]) -> Replay {
  var replay = Replay { company: Company(), refusals: [] }
  for move in moves { replay.play(move) }

  replay
}

fn Replay.play(edit self, move: Move) {
  // No purchase vanishes. The company gets what it ordered, or else it's unchanged, and the
  // purchase is listed with its year.
  claim match move {
    :build(orders) => if @refusals == old @refusals {
      works.is_as_ordered(old @company.works, orders, @company.works)
    } else {
      identical(@company, old @company)
        and @refusals
          == old @refusals + [Refusal { year: min(@company.records.size + 1, 30), orders }]
    }
    :run_year => @refusals == old @refusals
  }

  match move {
    :build(orders) => if not @company.build(orders) {
      @refusals.push(Refusal { year: @company.year(), orders })
    }
    :run_year => _ = @company.run_year()
  }
}
