// What lies ahead if nothing more is built. A preview is two of these, with and without a plan.
import ./calendar { Period, Year }
import ./company { Company, Record }
import ./readings
import ./report { Report }
import ./valley { Place, Route }
import ./works { Order, Works }

// `reports` run from the company's present year to the last, and `records` cover all thirty.
pub type Outlook {
  pub readonly works: Works,
  pub readonly reports: List<Report>,
  pub readonly records: List<Record>,
}
  claim @reports.size >= 1 and @records.size == 30
  claim every i, report in @reports { report.year == 31 - @reports.size + i }

// A claim can't call a method that edits the company, so these two make the real moves on a copy.
pub fn bought(take company: Company, plan: [Order]) -> Company? {
  if company.build(plan) { company } else { none }
}

pub fn played(take company: Company) -> (Company, Report)? {
  report = company.run_year()
  (company, report)
}

// The company after it has really run some years, with its report for the last of them. It's none
// only if one of those would panic.
pub spec fn after_years(company: Company, years: Int) -> (Company, Report)? {
  if years <= 1 { return played(company) }
  played((try after_years(company, years - 1)).0)
}

pub spec fn comes_true(report: Report, company: Company, years: Int) -> Bool {
  after_years(company, years) is some((_, real)) and identical(report, real)
}

// Each of the outlook's years, and its books at the end, are what the company gets by running them.
pub spec fn foretells(outlook: Outlook, company: Company) -> Bool {
  identical(outlook.works, company.works)
    and outlook.reports.size == 31 - company.year()
    and (every i, report in outlook.reports { comes_true(report, company, i + 1) })
    and after_years(company, outlook.reports.size) is some((ended, _))
    and identical(outlook.records, ended.records)
}

pub fn Outlook.with_plan(company: Company, plan: [Order]) -> Outlook {
  // A preview comes true.
  claim if bought(company, plan) is some(buyer) { foretells(result, buyer) }

  Outlook(company.supposing(plan))
}

pub fn Outlook.new(take company: Company) -> Outlook {
  claim foretells(result, old company)

  var reports: List<Report> = [company.run_year()]
  while not company.is_finished() {
    invariant reports.size >= 1 and company.records.size == (old company).year() + reports.size - 1
    invariant after_years(old company, reports.size) is some((real, _)) and identical(company, real)
    invariant every i, report in reports {
      report.year == (old company).year() + i and comes_true(report, old company, i + 1)
    }

    reports.push(company.run_year())
  }

  Outlook { works: company.works, reports, records: company.records }
}

pub fn Outlook.now(self) -> read Report { @reports[0] }

pub fn Outlook.in_year(self, year: Year) -> read Report {
  claim result.year == year

  @reports[year - @now().year]
}

pub fn Outlook.ending(self) -> Record { @records[calendar.last_year - 1] }

// Whether the bank is below zero before a year is run, which is when the company would buy.
pub fn Outlook.is_overdrawn(self, year: Year) -> Bool {
  @records[year - 1].cash - @records[year - 1].profit < 0
}

// Whether a line has been full, at some time of an ordinary day, by the end of a year.
spec fn is_full_by(outlook: Outlook, route: Route, year: Int) -> Bool {
  any report in outlook.reports {
    report.year <= year and any period: Period {
      readings.is_full(report.flows.ordinary.during(period), route)
    }
  }
}

spec fn is_first_full(outlook: Outlook, route: Route, year: Year?) -> Bool {
  match year {
    some(first) => is_full_by(outlook, route, first) and not is_full_by(outlook, route, first - 1)
    none => not is_full_by(outlook, route, 30)
  }
}

// The first year in which a line is full at some time of an ordinary day, or with `counts_storms`,
// of any day.
pub fn Outlook.year_full(self, route: Route, from: Year = 1, counts_storms: Bool = false) -> Year? {
  claim if from == 1 and not counts_storms { is_first_full(self, route, result) }

  @first_year(from, report => Period.all.any(period => {
    readings.is_full(report.flows.ordinary.during(period), route)
      or (counts_storms and readings.is_full(report.flows.during(period, true), route))
  }))
}

// The first year in which a town that the company has reached isn't fully lit.
pub fn Outlook.year_short(self, town: Place, from: Year = 1) -> Year? {
  if not @works.reaches(town) { return none }
  @first_year(from, report => report.account(town)?.is_fully_lit() == false)
}

fn Outlook.first_year(self, from: Year, matches: fn(Report) -> Bool) -> Year? {
  @reports.first_where(report => report.year >= from and matches(report))?.year
}

// A route whose line a plan would fill sooner. `was` is none if it would otherwise never fill.
pub data Overload { route: Route, year: Year, was: Year? }

// By some year, the line has been full with the plan and not without it.
spec fn fills_sooner(before: Outlook, after: Outlook, route: Route) -> Bool {
  any year in 1..=30 {
    is_full_by(after, route, year) and not is_full_by(before, route, year)
  }
}

pub fn overloads(before: Outlook, after: Outlook) -> List<Overload> {
  claim every route: Route {
    result.any(each => each.route == route) == fills_sooner(before, after, route)
  }

  claim every each in result {
    is_first_full(after, each.route, each.year) and is_first_full(before, each.route, each.was)
  }

  claim every i in 1..result.size { result[i - 1].year <= result[i].year }

  found = Route.all.filter_map(route => overload_of(before, after, route))
  prove every route in Route.all {
    if overload_of(before, after, route) is some(one) { found.has(one) and one.route == route }
  }

  found.sorted_by(overload => overload.year)
}

fn overload_of(before: Outlook, after: Outlook, route: Route) -> Overload? {
  claim (result is not none) == fills_sooner(before, after, route)

  year = try after.year_full(route)
  was = before.year_full(route)
  if was is some(otherwise) and otherwise <= year { return none }
  Overload { route, year, was }
}

// The year from whose end the company is always at least as rich with the plan as without it.
pub fn payback_year(before: Outlook, after: Outlook) -> Int? {
  var year: Int? = none
  for i in reverse before.now().year - 1..calendar.last_year {
    if after.records[i].cash < before.records[i].cash { break }
    year = after.records[i].year
  }

  year
}
