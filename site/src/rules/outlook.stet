// What lies ahead if nothing more is built. A preview is two of these, with and without a plan.
import ./calendar { Period, Year }
import ./company { Company, Record }
import ./readings
import ./report { Report }
import ./valley { Place, Route }
import ./works { Works }

// `reports` run from the company's present year to the last, and `records` cover all thirty.
pub data Outlook { works: Works, reports: List<Report>, records: List<Record> }

pub fn Outlook.new(take company: Company) -> Outlook {
  var reports: List<Report> = [company.run_year()]
  while not company.is_finished() { reports.push(company.run_year()) }

  Outlook { works: company.works, reports, records: company.records }
}

pub fn Outlook.now(self) -> read Report { @reports[0] }
pub fn Outlook.in_year(self, year: Year) -> read Report { @reports[year - @now().year] }
pub fn Outlook.ending(self) -> Record { @records[calendar.last_year - 1] }

// The first year in which a line is full at some time of day.
pub fn Outlook.year_full(self, route: Route) -> Year? {
  @first_year(
    report => Period.all.any(period => readings.is_full(report.flows.during(period), route))
  )
}

// The first year in which a town that the company has reached isn't fully lit.
pub fn Outlook.year_short(self, town: Place) -> Year? {
  if not @works.reaches(town) { return none }
  @first_year(report => report.account(town)?.is_fully_lit() == false)
}

fn Outlook.first_year(self, matches: fn(Report) -> Bool) -> Year? {
  @reports.first_where(matches)?.year
}

// An old line that a plan would fill sooner. `was` is none if it would otherwise never fill.
pub data Overload { route: Route, year: Year, was: Year? }

pub fn overloads(before: Outlook, after: Outlook) -> List<Overload> {
  var found = List<Overload>()
  for route in Route.all {
    if before.works.wire(route) != after.works.wire(route) { continue }
    year = after.year_full(route) else continue
    was = before.year_full(route)
    if was is some(otherwise) and otherwise <= year { continue }
    found.push(Overload { route, year, was })
  }

  found.sorted_by(overload => overload.year)
}

// The year from whose end the company is always at least as rich with the plan as without it.
pub fn payback_year(before: Outlook, after: Outlook) -> Int? {
  var year: Int? = none
  for i in reverse before.now().year - 1..calendar.last_year {
    if after.records[i].cash < before.records[i].cash { break }
    year = after.records[i].year
  }

  year
}
