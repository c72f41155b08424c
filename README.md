# Renewal Review

A keep-or-cancel queue for a household's subscriptions. It works out the last day to give notice, and what you'd really save once exit fees and lost bundle discounts are counted. There's no server, and what you enter stays in your browser.

1. **Add** your subscriptions, or try the example household.
2. **Review** them in order of their deadlines. Keep, pause, downgrade or cancel each one, at once or at a later renewal, with its saving shown before you choose. The keys are K, P, D and C, with N for the next, A to add and Ctrl+Z (or ⌘Z) to undo.
3. **To do** lists who to tell by when, and the day each service stops. Put it in your calendar, copy it or print it, and tick each one off once you've told the provider.
4. **Charges** has every charge in the year, without and with your changes, so that you can check the sum.

Settings has the currency, backups, and a way to start a new review.

It's written in Stet, whose pages are experimental, and Chromium is the only browser it has been tried in.

    stet run --watch    # serves the page, and needs Node 22.15 or later
    stet test           # runs the tests
    stet prove          # proves the claims
    stet release        # writes the site to site/dist

## How it's worked out

A provider's contract may say otherwise.

- **Notice.** The shortest is one day. A month's notice for March 31 is due by the end of February.
- **Changes** start at a renewal, with no refunds or part periods. A pause or a downgrade needs the same notice as a cancellation. A pause skips 1 to 12 renewals, and doesn't extend a contract.
- **An exit fee** is paid only by a cancellation, on the day that service stops, and not at the end of a free trial. If the fee lapses, you can choose to wait, and then leave at the first avoidable renewal that's free of it. That's the end of a free trial, while there's still time for it.
- **While a fee is waited out,** the queue shows the last day to avoid the next charge, though leaving then costs the fee. The card and the to-do list have the later day, which is the one to act on.
- **A bundle discount** is lost on each charge that falls while the other service is stopped, paused, or on a cheaper plan that doesn't count in bundles. Discounts add up, but never take a charge below zero. One can have an end day. Charges from that day on don't get it, so no change can lose it on those.
- **The coming year** runs from today to the day before the same date next year, so savings move with the days. From February 29 it runs through February 28, and has 13 month-end charges.
- **A free trial** needs the usual notice, unless it has its own. One that's shorter than its notice can't be left for free. Until it ends, moving its date extends it. From the day that it ends, the editor opens with its box unticked, and a new date is an ordinary charge unless you tick the box again. Saving with the date untouched keeps the trial, so a cancellation at its end stays free.
- **An edit after notice is a correction,** so the change's dates are worked out again from the day of notice. If that would move the day that a ticked change starts, or that a pause ends, the page shows the old and the new dates and asks first. Declining saves nothing. **If a provider changes its terms after your notice, don't enter them until your change is over,** or a charge that will still be made may count as saved.

### A trial's own notice

- "Notice during the trial" shows while the trial's box is ticked. It takes 0 to 365 days, and 0 counts as one. Left empty, the usual notice applies. Until the trial ends, the card gives both.
- A pause, a downgrade or a cancellation that starts at the trial's end needs this notice in place of the usual one, whether it's shorter or longer. One that starts at a later renewal needs the usual notice, and so does a cancellation behind a pause.
- A change at the trial's end also covers the renewals after it, even those that the usual notice is too late for. So they aren't unavoidable while the trial can still be left, but no change can be planned to start at one.
- It's kept for as long as the trial is, so saving with the date untouched keeps it after the trial has ended. Unticking the box during the trial, or entering an ordinary charge after it, drops both. What's in the field while it's hidden is neither saved nor refused.

### Later prices and rises

- A subscription can have several later prices, each with its own day. A renewal costs the latest one dated on or before it, or else the usual price. Discounts come off that, and exit fees don't change.
- The queue and the card show the next renewal's price, under the changes that you've ticked off. That's the plan's price when a ticked downgrade makes it what the next renewal costs. Once a price's day has come, the editor shows it as the usual price, and retyping it there corrects it from that day.
- A cheaper plan keeps its own price, which need only be below one of the subscription's prices. A past price counts for that only while you leave the plan's price as it is. Settling a downgrade drops the old plan's later prices.
- **A rise** is the first renewal at a higher price, or without a discount that has run out. The card gives each coming rise, and the last day to give notice for it, or says that it's too late. If its usual notice has been missed but the trial can still be left, it isn't too late, and the card gives the trial's deadline. The queue marks a rise in the coming year, and keeps its order.
- Rises follow the changes that you've ticked off, and no others. So there's none once the service has stopped, in the price of a plan that you've left, or for a discount that you'd already lost, and one that falls in a pause comes at its end.

### Editing a downgrade that has begun

- Moving the billing date past it, or adding or changing a later price, settles it, which makes the cheaper plan the usual one. So does entering what you now pay as the price, which is any price as low as the plan's, or a lowered one with the plan cleared. A price that you haven't retyped never counts.
- That edit keeps all that you type in it. A retyped price is what you now pay. A plan's price that's retyped with it is a new cheaper plan, and has to be below that price or a later one that you type. Retyped alone, it's what you now pay. Left alone, it's no longer offered.
- Later prices and discounts that you add or change are the new plan's. The later prices that you leave untouched are dropped. If the plan doesn't count in bundles, so are the untouched discounts, and those that it earned elsewhere.
- "It still counts in bundles" describes the plan that's being settled, even with its price cleared. If you enter a new cheaper plan, it describes that one.
- Clearing the plan without lowering the price doesn't settle it. You're then back on the old plan, with any later prices that you typed.
- Until it begins, later prices are the old plan's. So is a discount that you type in an edit that doesn't settle it, and settling drops that if the plan doesn't count in bundles.

### Planning a change

- A pause, a downgrade or a cancellation starts as soon as it can, unless you pick a later renewal that notice is still in time for, up to two years ahead. For Cancel, and for Downgrade once its price is known, the next rise that can be picked is one press.
- A planned change starts at the first renewal, on or after the day that you picked, that its notice is in time for, and the exit fee is that renewal's. Neither editing prices nor ticking it off early moves it.
- The card, To do, Copy and the calendar have that renewal's deadline, and tell you to ask the provider for that date. The queue keeps the earlier day, as when a fee is waited out.
- Until it's ticked off, you can go back to the soonest date. Choosing a different option forgets the day, and so does waiting out a fee. Changing a pause's length doesn't.
- A new review keeps a planned change while its renewal is still to come, ticked or not.
- If waiting out a fee saves more than leaving at once, Cancel says so before you press it.

### Canceling after a pause

- From when a pause is ticked off until it's over, you can cancel too, or wait out a fee. The pause keeps its dates. The subscription ends at the first renewal, on or after the pause's end, that the cancellation's own notice is in time for, and the exit fee is that day's. The cancellation can be planned for later, but never starts before the pause's end.
- Each of the two has its own deadline, tick and saving, worked out with the other in place on its dates.
- You can take the cancellation back on its card, or with K, after unticking it if need be. Until then, the pause can't be unticked.
- The cancellation outlasts the pause's end, a new review, and an edit that settles the pause. It still waits for the day that the pause was to end, even if you've entered an earlier billing date. To leave sooner then, choose Keep, and Cancel afresh.

### Two tabs that edit one subscription

- Each saves only what it changed. Each later price, discount, amount and box counts separately. A notice goes with its unit, and a billing date with its usual day.
- Where both changed the same one, the later save wins. For a later price or a discount that's the whole row, and removing it counts as a change. One that both add counts once.
- **If the edits can't be combined, the second is refused, and says why.** Its form then has both, to put right and save again. That happens when:
  - together they break one of the form's rules, such as two prices from one day, or a plan that's no longer cheaper;
  - a row that you changed can't be recognized, since the other tab has changed both its amount and its day or service, or has removed it and added another;
  - you'd replace a later price that the other tab has saved, and whose day has already come.
- Removing a row and adding one with the same day, service or amount looks like changing it.
- An editor that's open while another tab restores a backup saves to whichever subscription then has its id.

## Other things you'll notice

- Deciding isn't giving notice. If a deadline passes before you tick it off, the page says so and takes that charge out of the saving, unless you answer that you told them in time. With one missed deadline, that's one press. With more, it asks which day you told them, from the day that you decided to today, and takes that as the day of notice.
- The shortcuts' letters do their usual jobs while a closed list on the card has the focus, and never pick from it. The arrow keys still pick, and so does any letter once the list is open.
- A change's saving is worked out with your other changes in place. Two in one bundle may not add up to the total, so the list shows their overlap.
- A charge at the end of a short month could belong to several billing days, so the form asks which.
- A subscription has one change at a time, apart from a cancellation behind a pause. Once a change is ticked off, it's locked until you untick it or it has run its course. So to cancel a ticked downgrade, untick it, or review it again once it has begun. Its card says so, and keeps its next deadline.
- A ticked pause is in the calendar, marked as done and with no alarm, until the cancellation behind it is ticked off too. Other ticked changes are left out, and Copy has only what's left to do.
- An edit drops a decision if it removes the plan or the term's end that was chosen, or moves the billing date past a pause or a stop that has begun, or past all of a pause that's ticked off. Any edit settles a pause that's over. It asks first only if that ends a ticked pause on another day. Otherwise the page says afterwards that the change is off the list, and Undo brings it back.
- A paused or stopped service that's given a new billing date stays off until then, and earns no bundle discounts. Its card says so, and has a button for when it's already back.
- On a phone the chart is folded away, behind a button in the summary. A card's rises come below its four choices, so that those stay on the first screen.
- A discount that has run out leaves the card, and stays in the editor until you remove it.
- A household has one currency. Amounts go up to 1,000,000, and years run from 1970 to 2199.

## Known limits

- Unticking a change forgets its day of notice, so ticking it again later can move it. Undo brings the day back.
- Pressing a choice that's already chosen decides it afresh. That clears a missed deadline's warning, and "I told them in time" with it.
- Once a change that's planned for later is ticked off, the card no longer gives a trial's deadline, though the queue does. Nothing says that unticking it would let you leave for free.
- Entering the day that a pause ends, with the trial's box still ticked, extends the trial. That waives the exit fee, without asking.
- Some edits forget a ticked change, and only say so afterwards: moving the date past a stop that has happened, clearing the plan of a downgrade that has begun, or clearing a fee that's being waited out.
- Once a downgrade has begun, typing just the plan's price as the price is refused until you clear the plan too. So is any other edit that leaves no price above the plan's.
- To do doesn't tell you to ask for "no sooner" when a cancellation is behind a pause. A provider may stop it at once, and charge a fee that the saving doesn't count on.
- Moving the billing date a day earlier can put a planned change a whole period later. Unless it's ticked off, the page doesn't ask.
- A fee that's being waited out never turns urgent in the queue, even on the last day for notice.
- Discarding a mistyped amount, such as "$45", leaves a false "This page has changed" bar. It can cover Save until you dismiss it.
- With 40 weekly subscriptions whose fees per renewal run until 2199, a tick under To do takes seconds.

## The rules, and how they're checked

The rules are in site/src/rules, which has no state or views. These limits apply to all of them:

- **The page itself is only tested.** That's reading today's date, what it passes to the rules, and all that it shows, copies or puts in the calendar. So are saving, undo, backups, the keys and hearing of another tab's changes. The calendar file hasn't been tried in a calendar app.
- **Reading the form is only tested,** apart from the billing day, an ended trial and whether the price was retyped.
- **The proofs trust the terms and the day of notice.** That's the day you tick a change off, or today until you do. "I told them in time" records the deadline that you missed, or the day that you enter if you missed several. An edit works the dates out again from the new terms, so it can change which charges are unavoidable.
- **It isn't proved that nothing panics.** Deciding would, with a clock set past 2199.

| Rule | What's proved | What isn't |
|-|-|-|
| A saving is the difference between the year's charges without and with the change, to the cent. | This holds for one change, for all of them together, and for an option that you haven't chosen yet. Each charge has its own day's price and discounts, and each exit fee has the amount in its terms. The monthly totals and the breakdown of a saving add up. | Which heading an amount goes under in the breakdown, and that Charges lists each charge just once, are only tested. |
| An unavoidable charge never counts as saved. | A charge is unavoidable just when notice is too late for it, and for any trial's end before it. No change to any subscription lowers it. A cancellation behind a pause goes by its own notice. Ticking a change off keeps its dates, which then stay put as the days pass. | |
| Month-end billing stays right through short months. | Each billed month has one renewal: on the usual day, or on the last if the month is too short. That includes quarters on the 31st and years on February 29. Billing by the week ignores months. The form never guesses a billing day that's in doubt. | |
| Canceling at a trial's end, by the day that's shown, costs nothing. | With notice by the trial's deadline, that subscription has no charge or fee on any day. A trial's own notice counts at its end, whether it's shorter or longer, and at no other renewal. | A cancellation that's planned for later, or is behind a pause, doesn't start at the trial's end, so it may cost something. Other subscriptions can still lose discounts. |
| Without a trial's own notice, every date and figure is as before. | The usual notice alone then decides each deadline, when each change starts, and which charges are unavoidable. | That an empty field, an older household and an older backup have no such notice is only tested. |
| A change starts as soon as it can, unless it's planned for later. | It starts at the first renewal that its notice is in time for, but not before a day that you picked, or the end of a pause that it's behind. A pause skips as many renewals as you chose. Waiting out a fee leaves at the first such renewal that has no fee. You can cancel behind a ticked pause on any day until it's over. | When a picked day is kept or forgotten is only tested. |
| A planned change alters no charge before the day that was picked. | This holds for every subscription's charges and fees. Prices never move its dates or its fee. The days to pick from are the renewals in the next two years that notice is still in time for. | That those days begin at a pause's end is only tested. |
| A rise has its last day for notice. | Each rise that's listed is on a renewal still to come, with the last day to give notice for that renewal. If that day has gone and nothing is ticked off, it points to the trial's end just when leaving then still avoids it. | Finding the rises and their prices is only tested. So is pointing to the trial's end after a tick. |
| The queue goes by the last day to give notice. | It has each subscription once, in that order. Each deadline is today or later, and is the last day for the first charge that you can still avoid and haven't already stopped. | The card works out its own deadline for a planned change, or while a fee is waited out. That's only tested. |
| The result is a dated list. | It has each change once, in order of deadline. Notice on any day up to the deadline has the same effect, and after it the change starts later. An unticked change is marked as missed just when it's too late to start it as you decided. | Only the first missed deadline is named. When a subscription has two changes, giving each row the right tick and saving is only tested. |
| "I told them in time" never guesses which deadline you met. | If it doesn't ask, the day that it records gives the dates and the fee that notice for any passed deadline would have. Charges are unavoidable or not by the day that's recorded, as above. | That it's one press after one deadline, which days are refused, and passing on the day that you enter are only tested. |
| Decisions aren't lost, except by the edits described above. | Deciding and ticking off touch only that subscription. A new review keeps the changes that are under way, and removes only subscriptions that have stopped. A cancellation outlasts the pause that it's behind, and that pause can't be unticked from under it. A change is over only if it's ticked off, and always is once its last date has passed. | Whether it's over on that date itself is only tested. |
| Tidying up changes no charge. | Renaming, settling a change that's over, and starting a new review leave each coming day's total as it was. That holds with all your changes, and with just the ticked ones. | That each single renewal keeps its cost is only tested. Renaming isn't covered if a backup was edited to hold a choice that its terms don't offer. |
| An edit doesn't forget what has happened. | A pause that's over never skips another charge. If an edit drops a ticked pause or stop, no discount comes back before the new billing date. If you retype the price as that of a downgrade that has begun, that price is kept, and the discounts that other subscriptions lost stay lost, unless you tick that it counts in bundles. | Clearing the plan or the fee's date can still drop a change that has happened. |
| An edit saves every price and discount that you type, or is refused. | The terms that the form gives are saved as they are, unless the edit settles a downgrade. Then the retyped price, the retyped plan, and each later price and discount that was added or changed are all kept. A downgrade that has begun never outlasts a later price that's typed. | The way from the fields to those terms is only tested, with drawn edits. So is each refusal. |
| One tab's save doesn't undo another's different edit. | The price, the fee, the fee's box, the plan's price and the plan's box each take the later tab's value if it changed that one, and otherwise keep what's saved. | Combining later prices and discounts is only tested, with drawn edits against making them all in one tab. So are the other fields, the refusals, and a box whose amount the other tab has cleared. |
| No edit moves a ticked change's dates without your agreeing. | This is checked on every save. It's proved that the check misses no move, in any subscription, and that a refused edit saves nothing. | An edit can drop a ticked change without asking, unless that ends a pause on another day. |
| A trial that has ended stays ended. | Its box opens unticked. Saving keeps the trial just if you tick the box again or leave the date alone. With the box unticked, a trial that's kept keeps its own notice. | This isn't proved if another tab edits it while the form is open. |

Savings are proved against charges that are written out separately, in bill.stet. Savings and rises are also compared with a slow model that lives through each day, for generated households (site/src/rules/model.tests). The page's tests use figures that were worked out by hand.

### Saved households and backups

Each is checked as it's read: amounts and years have to be in range, ids distinct, and any second change a cancellation behind a ticked pause. A backup that's edited by hand can still hold what the form would refuse. A downgrade with no plan does nothing, and editing the subscription clears it. Of two prices on one day, the first counts.

Older households and backups still open. But going back to an older release would drop a trial's own notice, so the usual one would apply. Still older ones would drop later prices, the ends of discounts and the days that were picked, so a planned change would start at once. The oldest would also drop a cancellation that's behind a pause, or start it too soon.

## Stet's parts

The page uses the look, icons, data_table, undo, uploads' file button, and the dialog, tabs, toasts, tooltips and shortcuts widgets. It leaves out:

- **menus,** since the four choices have to show their savings side by side, and the settings need their explanations;
- **combobox,** since each list to pick from is short enough for a plain select, or is a run of dates in order;
- **panes,** since the queue has no need to be resized, and becomes a strip on a phone;
- **data_table for the queue and the to-do list,** which are lists in one fixed order. The charges use it.

The chart and the calendar file are written here, since this copy of Stet has no part for either.
