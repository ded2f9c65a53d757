// Reduces early termination fees on leased network links, by moving their remaining commitments to
// new orders. This module has all that a caller needs.
pub module

import json
import ./src/billing
import ./src/plan as plans
import ./src/planner
import ./src/problem
import ./src/report
import ./src/request as requests
import ./src/request_json

pub type Money = billing.Money
pub type MonthlyCharge = billing.MonthlyCharge
pub type Charge = billing.Charge
pub type Percent = billing.Percent
pub type OrderValue = requests.OrderValue
pub type ValuePercent = requests.ValuePercent
pub type Days = requests.Days

pub type Request = requests.Request
pub type Carrier = requests.Carrier
pub type Waiver = requests.Waiver
pub type Notice = requests.Notice
pub type Link = requests.Link
pub type Order = requests.Order

pub type Listing = problem.Listing
pub type Problem = problem.Problem

pub type Plan = plans.Plan
pub type Exit = plans.Exit
pub type Totals = plans.Totals

// Plans how to retire every link in the request, for the least rent and exit fees together, and
// then for the fewest waivers that borrow another route's order.
pub fn plan(request: Request) -> Plan fails Problem {
  // So the planner's claims hold of what callers get.
  claim same as planner.plan

  planner.plan(request)
}

// Lays out a plan as plain-text tables.
pub fn render(chosen: Plan) -> Text { report.render(chosen) }

// Says why `Request.from_json` failed. Unlike the error's own text, this never cuts a name short.
pub fn explain(mistake: json.Error) -> Text { request_json.explain(mistake) }
