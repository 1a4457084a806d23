// Shares indivisible items among recipients who value them differently, so that any envy comes down
// to one item.

pub module

must only panic explicitly

import ./bundles
import ./division
import ./report
import ./valuation

pub type Item = valuation.Item
pub type Valuation = valuation.Valuation
pub type InvalidValues = valuation.InvalidValues
pub type InvalidBundles = bundles.InvalidBundles
pub type Report = report.Report
pub type View = report.View
pub type Envy = report.Envy
pub type Division = division.Division
pub type Unfair = division.Unfair
