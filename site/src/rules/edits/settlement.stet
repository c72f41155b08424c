// When an edit settles a downgrade that has begun, and what the new plan then has.
import time { Date }
import ../decision { Entry }
import ../subscription { CheaperPlan, Subscription }
import ./form { Typed, check_plan, highest }

// The `plan` that an edit makes the usual one, and any that's `cheaper` still.
pub data Settlement { plan: CheaperPlan, cheaper: CheaperPlan? }

pub fn settlement_by(entry: Entry, terms: Subscription, typed: Typed, today: Date) -> Settlement? {
  // It leaves alone a downgrade that's still to come, or whose plan is still on offer for less.
  claim if result is some(settlement) {
    entry.effect(today) is :downgraded(from, plan)
      and from <= today
      and settlement.plan.price == (typed.price else terms.cheaper?.price else plan.price)
      and (settlement.plan.keeps_bundles == plan.keeps_bundles or typed.keeps_bundles is not none)
      and (terms.cheaper is none
        or from < terms.schedule.first
        or not typed.later_prices.is_empty()
        or (typed.price is some(price) and price <= plan.price))
  }

  claim if entry.effect(today) is :downgraded(from, plan) and from <= today {
    is_plans_price = typed.price is some(price) and price <= plan.price
    is_left = terms.cheaper is not none and from < terms.schedule.first
    result is not none or not (is_plans_price or is_left)
  }

  :downgraded(from, plan) = entry.effect(today) else return none
  if today < from { return none }

  // Someone may enter what they now pay as the price. That can't be the full price if it's as low
  // as the plan's, or if it has fallen and there's no cheaper plan left.
  is_entered = typed.price is some(paid)
    and (paid <= plan.price
      or (paid < entry.subscription.price_on(today) and terms.cheaper is none))

  // A downgrade would start afresh at a later billing date, and earn its lost discounts until then.
  // It would also hide a later price, since a cheaper plan has none of its own.
  is_outgrown =
    terms.cheaper is not none and (from < terms.schedule.first or not typed.later_prices.is_empty())
  if not is_entered and not is_outgrown { return none }

  // The plan's price and box describe the plan that's being settled, unless both prices are new.
  price = typed.price else try terms.cheaper?.price
  if typed.price is not none and typed.has_plan_price {
    return Settlement { plan: CheaperPlan { ..plan, price }, cheaper: terms.cheaper }
  }

  keeps_bundles = typed.keeps_bundles else plan.keeps_bundles
  Settlement { plan: CheaperPlan { price, keeps_bundles }, cheaper: none }
}

// Refuses a new plan that's only below a price which the same edit drops.
pub fn check_new_plan(entry: Entry, terms: Subscription, typed: Typed, today: Date) {
  settlement = settlement_by(entry, terms, typed, today) else return
  check_plan(settlement.cheaper else return, highest(settlement.plan.price, typed.later_prices))
}

// What's typed in the edit that settles a downgrade belongs to the new plan.
pub fn with_new_offers(
  adopted: Subscription,
  settlement: Settlement,
  typed: Typed,
) -> Subscription {
  Subscription {
    ..adopted,
    later_prices: typed.later_prices,
    discounts: if settlement.plan.keeps_bundles { adopted.discounts } else { typed.discounts },
    cheaper: settlement.cheaper,
  }
}
