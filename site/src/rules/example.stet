// A made-up household that has each kind of catch. Its dates follow today's, so it's never stale.
import time { Date }
import ./dates { days_later, months_later }
import ./household { Household }
import ./notice { Notice }
import ./schedule { Period, Schedule }
import ./subscription { Cents, CheaperPlan, Discount, ExitFee, Subscription }

pub fn add_example(edit home: Household, today: Date) {
  home.is_example = true
  add_bundle(edit home, today)
  _ = home.add(gym(today))
  _ = home.add(Subscription {
    ..plain("Supper Box", 3950, :two_weekly, days_later(today, 3)),
    notice: Notice { length: 2 },
    has_trial: true,
  })

  _ = home.add(Subscription {
    ..plain("Attic Cloud", 11988, :yearly, days_later(today, 47)),
    notice: Notice { length: 7 },
    cheaper: CheaperPlan { price: 3588, keeps_bundles: true },
  })

  _ = home.add(Subscription {
    ..plain("Morning Post", 5400, :quarterly, days_later(today, 26)),
    notice: Notice { length: 1, unit: :months },
  })
}

// The phone plan earns a discount on the TV, which earns one on the music.
fn add_bundle(edit home: Household, today: Date) {
  phone = home.add(Subscription {
    ..plain("Kestrel Mobile", 4500, :monthly, days_later(today, 19)),
    notice: Notice { length: 30 },
    exit_fee: ExitFee { amount: 1000, term_ends: months_later(today, 8), is_per_renewal: true },
    cheaper: CheaperPlan { price: 3900, keeps_bundles: false },
    how_to_cancel: "Phone them, and ask for a transfer code.",
  })

  tv = home.add(Subscription {
    ..plain("Lantern TV", 1799, :monthly, days_later(today, 9)),
    discounts: [Discount { amount: 800, needs: phone }],
  })

  _ = home.add(Subscription {
    ..plain("Cadence Music", 1199, :monthly, days_later(today, 13)),
    discounts: [Discount { amount: 300, needs: tv }],
  })
}

fn gym(today: Date) -> Subscription {
  month_end = today.with_day(31)
  Subscription {
    ..plain("Ironworks Gym", 4900, :monthly, month_end),
    schedule: Schedule { first: month_end, period: :monthly, usual_day: 31 },
    notice: Notice { length: 14 },
    exit_fee: ExitFee {
      amount: 18000,
      term_ends: months_later(month_end, 3),
      is_per_renewal: false,
    },
    how_to_cancel: "Sign the form at the front desk.",
  }
}

fn plain(name: Str, price: Cents, period: Period, first: Date) -> Subscription {
  Subscription { id: 0, name, price, schedule: Schedule { first, period, usual_day: first.day } }
}
