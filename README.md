# Renewal Review

A keep-or-cancel queue for a household's subscriptions. It works out the last day to give notice, and what you'd really save once exit fees and lost bundle discounts are counted. There's no server, and what you enter stays in your browser.

1. **Add** your subscriptions, or try the example household.
2. **Review** them in order of their deadlines. Keep, pause, downgrade or cancel each one, with its saving shown before you choose. The keys are K, P, D and C, with N for the next, A to add and Ctrl+Z (or ⌘Z) to undo.
3. **To do** lists who to tell by when, and the day each service stops. Put it in your calendar, copy it or print it, and tick each one off once you've told the provider.
4. **Charges** has every charge in the year, without and with your changes, so that you can check the sum.

Settings has the currency, backups, and a way to start a new review.

It's written in Stet, whose pages are experimental, and Chromium is the only browser it has been tried in.

    stet run --watch    # serves the page, and needs Node 22.15 or later
    stet test           # runs the tests
    stet prove          # proves the claims
    stet release        # writes the site to site/dist

## Open questions

The brief leaves these open, and a provider's contract may say otherwise. This is what the page does.

- **Can a charge be stopped on its own day?** No. The shortest notice is one day. A month's notice for March 31 is due by the end of February.
- **When does a change start?** At a renewal, with no refunds or part periods. A pause or a downgrade needs the same notice as a cancellation. A pause skips 1 to 12 renewals, and doesn't extend a contract.
- **Who pays an exit fee?** Only a cancellation, on the day that service stops, and not one at the end of a free trial. If the fee lapses, you can choose to wait, and then leave at the first avoidable renewal that's free of it. That's the end of a free trial, while there's still time for it.
- **When is a bundle discount lost?** On each charge that falls while the other service is stopped, paused, or on a cheaper plan that doesn't count in bundles. Discounts add up, but never take a charge below zero.
- **What is the coming year?** It runs from today to the day before the same date next year, so savings move with the days.

## Other things you'll notice

- Deciding isn't giving notice. If a deadline passes before you tick it off, the page says so and takes that charge out of the saving, unless you answer that you told them in time.
- A change's saving is worked out with your other changes in place. Two in one bundle may not add up to the total, so the list shows their overlap.
- A charge at the end of a short month could belong to several billing days, so the form asks which.
- A subscription has one change at a time. Once that's ticked off, it's locked until you untick it or it has run its course.
- An edit drops a decision if it removes the plan or the term's end that was chosen, or moves the billing date past a pause or a stop that has begun, or past all of a pause that's ticked off. Until the new date, the service then counts as running, and earns its bundle discounts. Moving the date past a downgrade that has begun makes the cheaper plan the usual one.
- A household has one currency. Amounts go up to 1,000,000, and years run from 1970 to 2199.

## The rules, and how they're checked

The rules are in site/src/rules, which has no state or views. A proof covers every call that returns. It isn't proved that none panics, as one would with a clock set to the year 9999.

| Rule | Proved | Only tested |
|-|-|-|
| A saving is the difference between the year's charges without and with the change, to the cent. | The saving is that difference, for one change or all of them. Its breakdowns by cause and by month add up to it. | The amount of each charge and exit fee, whether a fee falls in the year, and passing the household's entries to the comparison. |
| An unavoidable charge never counts as saved. | No change, to that subscription or another, lowers a charge whose deadline passed before notice was given. Until it's given, notice is taken to be today. Canceling at once stops every renewal that it's in time for. | Recording the day of notice, how long a pause lasts, and that the other changes start no later than they have to. |
| Month-end billing stays right through short months. | Monthly billing on the last day falls on each month's last day, and the 29th or 30th comes back after February. For any period, the year has each renewal day once. | Which days the other periods renew on, and reading the billing day from the form. |
| The queue goes by the last day to give notice. | It has each subscription once, in that order. Each deadline is today or later, and is exactly the last day that's in time for its charge. Until notice is given, that's the first avoidable charge. | What counts as in time for days' or months' notice, and which charge comes next once notice is given. |

Savings are also compared with a slow model that lives through each day, for generated households (site/src/rules/model.tests). All that the page shows is only tested, against figures worked out by hand. So are saving, undo, two tabs at once, backups and the calendar file, which hasn't been tried in a calendar app.

## Stet's parts

The page uses the look, icons, data_table, undo, uploads' file button, and the dialog, tabs, toasts, tooltips and shortcuts widgets. It leaves out:

- **menus,** since the four choices have to show their savings side by side, and the settings need their explanations;
- **combobox,** since each list to pick from is short enough for a plain select;
- **panes,** since the queue has no need to be resized, and becomes a strip on a phone;
- **data_table for the queue and the to-do list,** which are lists in one fixed order. The charges use it.

The chart and the calendar file are written here, since this copy of Stet has no part for either.
