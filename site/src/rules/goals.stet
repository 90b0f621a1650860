// What the company is judged on, in its thirtieth year.
import ./report { Report }

pub table Goal | title: Str          | target: Int {
  towns        | "Towns fully lit"   | 8
  people       | "People with light" | 100_000
  fortune      | "In the bank"       | 300_000_000
}

pub fn Goal.progress(self, report: Report, cash: Int) -> Int {
  match self {
    :towns => report.accounts.count(account => account.is_fully_lit())
    :people => report.lit()
    :fortune => cash
  }
}

pub fn Goal.is_met(self, report: Report, cash: Int) -> Bool { @progress(report, cash) >= @target }
