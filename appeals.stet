// Follows a successful property valuation appeal through the later years, to find the tax refund.
//
// This is all that other programs can import. Each type is described in the module that it's from.
pub module

import ./src/amounts
import ./src/benefits
import ./src/bills
import ./src/cases
import ./src/decisions
import ./src/doubts
import ./src/problems
import ./src/reports
import ./src/sums
import ./src/values

// Returns what the appeal and any later decisions are worth. The claims on `reports.rebuild` say
// what's proved of it.
pub fn rebuild(case: Case) -> Report fails Problem | TooLarge { reports.rebuild(case) }

// What goes in.
pub type Case = cases.Case
pub type Rules = cases.Rules
pub type Appeal = cases.Appeal
pub type TaxYear = cases.TaxYear
pub type Sale = cases.Sale
pub type Decision = cases.Decision
pub type Levy = cases.Levy
pub type BodyName = cases.BodyName

// What comes out.
pub type Report = reports.Report
pub type RebuiltYear = reports.RebuiltYear
pub type Values = values.Values
pub type Bill = bills.Bill
pub type Saving = bills.Saving
pub type DecisionShare = decisions.DecisionShare
pub type Benefit = benefits.Benefit
pub type Ending = benefits.Ending
pub type Cause = benefits.Cause
pub type Standing = benefits.Standing
pub type Doubt = doubts.Doubt
pub type SpannedSale = doubts.SpannedSale
pub type SetValue = doubts.SetValue
pub type Payment = doubts.Payment
pub type WholeYear = doubts.WholeYear
pub type MissingBody = doubts.MissingBody

// Why there may be no report.
pub type Problem = problems.Problem
pub type TooLarge = sums.TooLarge

// The units of both.
pub type Year = amounts.Year
pub type YearCount = amounts.YearCount
pub type Dollars = amounts.Dollars
pub type Percent = amounts.Percent
pub type Share = amounts.Share
pub type Change = amounts.Change
pub type Rate = amounts.Rate
pub type Mills = amounts.Mills
pub type Usd = amounts.Usd
pub type Tax = amounts.Tax
