// Shares indivisible items among recipients who value them differently, so that any envy comes down
// to one item.
//
// List the recipients and items in a Valuation. Then call `Division.by_turns` or
// `Division.by_envy_cycles` to divide them, or `Report.audit` to judge a division made by hand.
//
// A Division stays fair as it changes. `add` hands out one more item, `withdraw` takes one out
// unless that would be unfair, and `improve` makes gifts and swaps that hurt nobody. `report` shows
// how each recipient sees each bundle, and `report_without` does so for what would remain without
// some items. `Division.from_bundles` carries on from bundles that were saved or mended by hand.

pub module

must only panic explicitly

import ./bundles
import ./division
import ./exchanges
import ./improving
import ./market
import ./remains
import ./report
import ./shares
import ./trades
import ./valuation

pub type Item = valuation.Item
pub type Valuation = valuation.Valuation
pub type Division = division.Division
pub type Withdrawal = division.Withdrawal
pub type Trades = trades.Trades

pub type Report = report.Report
pub type View = report.View
pub type Envy = report.Envy

pub type Exchanges = exchanges.Exchanges
pub type Offer = exchanges.Offer
pub type Exchange = market.Exchange
pub type Block = market.Block

pub type Improvement = improving.Improvement
pub type Step = improving.Step
pub type Taking = shares.Taking

pub type InvalidValues = valuation.InvalidValues
pub type InvalidBundles = bundles.InvalidBundles
pub type Unfair = division.Unfair
pub type RefusedWithdrawal = division.RefusedWithdrawal
pub type InvalidPositions = remains.InvalidPositions
