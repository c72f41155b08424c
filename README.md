# Renewal Review

This page helps a household decide which subscriptions to keep. For each one, it works out the last day to give notice, and what you'd really save in the coming year once exit fees and lost bundle discounts are counted. You end up with a dated list of the providers to tell. The page can't cancel anything for you. It has no server, so what you enter stays in your browser.

## Starting it

You need Stet, and Node 22.15 or later. Run `stet run --watch` in this folder, and open the address that it prints. Stet's pages are experimental, and Chromium is the only browser that this one has been tried in.

## Doing a review

Add your subscriptions, or press "Try an example household". The **Review** screen puts them in a queue, with the nearest deadline first, and shows one at a time on a card. There you keep, pause, downgrade or cancel it, and you see what each would save before you choose. **To do** then lists who to tell by when, and the day that each service stops. You can put that list in your calendar, copy it or print it. **Charges** has every charge in the year, without and with your changes, so that you can check the sum. Settings has the currency, backups, and a way to start a new review.

Here's a small review, done on March 1, 2027. The page counts from today, so another day can give other dates and figures.

1. Press "Add a subscription". Enter Phone at 30 every month, with its next charge on March 20, 2027, 30 days' notice and an exit fee of 60, and save it.
2. Add TV at 15 every month, with its next charge on March 10, 2027. Press "Add a discount", enter 5 off while you have Phone, and save it. The page says that you'll pay $480.00 in the coming year.
3. TV is first in the queue, since its notice is due by March 9. Press Keep, and then Next.
4. It's too late to avoid Phone's charge on March 20, but notice by March 21 avoids the one on April 20. Cancel says "Saves $220.00". That's eleven charges of $30, less the $60 fee, and less the $5 that TV loses on ten charges. Press Cancel, and the year costs $260.00.
5. Press "See what to do". The list says "Cancel Phone by Mar 21, 2027", and that service stops on April 20. Once you've told the provider, tick Done, and those dates stay put.

## What's proved, and what's only tested

Stet proves the arithmetic for every household, and not just for examples. A saving is the difference between the year's charges without and with the change, to the cent. A charge that it's too late to avoid never counts as saved. Billing on the last day of a month stays right through short months. The deadlines in the queue and in To do are the last days on which notice is in time.

It's also proved that renaming a subscription or starting a new review changes no day's total. Every save checks whether the edit would move the dates of a change that you've ticked off, and it's proved that this check misses no move. The proofs trust the terms that you enter, and the day on which you say that you gave notice.

Everything that you see and press is only tested, and so are saving, undo and backups. So are most of reading the form and of combining two tabs' edits, finding price rises, which deadlines are urgent, and the card's own deadline when you've chosen to act later. [How each rule is checked](#how-each-rule-is-checked) has the details and every exception.

## The rules

A provider's contract may say otherwise. These rules and the code use a few words in a fixed way:

- A **change** is a pause, a downgrade or a cancellation.
- A change is **ticked** off once you've said that you gave notice of it.
- A change is **deferred** if you've picked a later renewal for it than the soonest.
- A **plan** is what a provider sells. A downgrade goes to a cheaper one.
- **Settling** a change that has run its course makes it part of the subscription's terms, so that it no longer counts as a saving.

### Savings

- The coming year runs from today to the day before the same date next year, so savings move with the days. From February 29 it runs through February 28, and has 13 month-end charges.
- A change's saving is worked out with your other changes in place. Two in one bundle may not add up to the total, so To do shows their overlap.
- A household has one currency. Amounts go up to 1,000,000, and years run from 1970 to 2199.

### Billing and notice

- A charge at the end of a short month could belong to several billing days, so the form asks which.
- The shortest notice is one day. A month's notice for March 31 is due by the end of February.
- A pause or a downgrade needs the same notice as a cancellation.

### Free trials

- A trial needs the usual notice, unless it has its own. One that's shorter than its notice can't be left for free.
- "Notice during the trial" shows while the trial's box is ticked. It takes 0 to 365 days, and 0 counts as one. Left empty, the usual notice applies. Until the trial ends, the card gives both.
- A change that starts at the trial's end needs the trial's notice in place of the usual one, whether it's shorter or longer. One that starts at a later renewal needs the usual notice, and so does a cancellation behind a pause.
- A change at the trial's end also covers the renewals after it, even those that the usual notice is too late for. So they aren't unavoidable while the trial can still be left, but no change can be deferred to one.

### Exit fees

- An exit fee is paid only by a cancellation, on the day that service stops, and not at the end of a free trial.
- If the fee lapses, you can wait it out, and leave at the first avoidable renewal that's free of it. That's the end of a free trial, while there's still time for it.
- If waiting saves more than leaving at once, Cancel says so before you press it.

### Bundle discounts

- A discount is lost on each charge that falls while the other service is stopped, paused, or on a cheaper plan that doesn't count in bundles.
- Discounts add up, but never take a charge below zero.
- A discount can have an end day. Charges from that day on don't get it, so no change can lose it on those. It then leaves the card, and stays in the editor until you remove it.

### Later prices and rises

- A subscription can have several later prices, each with its own day. A renewal costs the latest one dated on or before it, or else the usual price. Discounts come off that, and exit fees don't change. A cheaper plan keeps its own price.
- The queue and the card show the next renewal's price, under the changes that you've ticked off. That's the plan's price when a ticked downgrade makes it what the next renewal costs.
- A **rise** is the first renewal at a higher price, or without a discount that has run out. The card gives each coming rise, and the last day to give notice for it, or says that it's too late. If its usual notice has been missed but the trial can still be left, it isn't too late, and the card gives the trial's deadline. The queue marks a rise in the coming year, and keeps its order.
- Rises follow the changes that you've ticked off, and no others. So there's none once the service has stopped, in the price of a plan that you've left, or for a discount that you'd already lost, and one that falls in a pause comes at its end.

### Deciding and ticking off

- A change starts at a renewal, with no refunds or part periods. A pause skips 1 to 12 renewals, and doesn't extend a contract.
- A subscription has one change at a time, apart from a cancellation behind a pause.
- Deciding isn't giving notice. If a deadline passes before you tick the change off, the page says so and takes that charge out of the saving, unless you answer that you told them in time. With one missed deadline, that's one press. With more, it asks which day you told them, from the day that you decided to today, and takes that as the day of notice.
- Once a change is ticked off, it's locked until you untick it or it has run its course. So to cancel a ticked downgrade, untick it, or review it again once it has begun. Its card says so, and keeps its next deadline.

### Deferring a change

- A change starts as soon as it can, unless you pick a later renewal under "Takes effect". That can be any that notice is still in time for, up to two years ahead. For Cancel, and for Downgrade once its price is known, the next rise that can be picked is one press.
- A deferred change starts at the first renewal, on or after the day that you picked, that its notice is in time for, and the exit fee is that renewal's. Neither editing prices nor ticking it off early moves it.
- Until it's ticked off, you can go back to the soonest date. Choosing a different option forgets the day, and so does waiting out a fee. Changing a pause's length doesn't.

### Canceling after a pause

- From when a pause is ticked off until it's over, you can cancel too, or wait out a fee. The pause keeps its dates. The subscription ends at the first renewal, on or after the pause's end, that the cancellation's own notice is in time for, and the exit fee is that day's. The cancellation can be deferred, but never starts before the pause's end.
- Each of the two has its own deadline, tick and saving, worked out with the other in place on its dates.
- You can take the cancellation back on its card, or with K, after unticking it if need be. Until then, the pause can't be unticked.
- The cancellation outlasts the pause's end, a new review, and an edit that settles the pause. It still waits for the day that the pause was to end, even if you've entered an earlier billing date. To leave sooner then, choose Keep, and Cancel afresh.

### Deadlines and the to-do list

- When a change is deferred or a fee is waited out, the queue still shows the last day to avoid the next charge, even if leaving then costs the fee. The card, To do, Copy and the calendar have the later deadline, which is the one to act on. For a deferred change, they also tell you to ask the provider for its date.
- A ticked pause is in the calendar, marked as done and with no alarm, until the cancellation behind it is ticked off too. Other ticked changes are left out, and Copy has only what's left to do.

### Settling, and a new review

- Once a ticked change has run its course, a button on its card settles it. A new review settles all such changes, and puts what you kept back in the queue. It keeps a deferred change while its renewal is still to come, ticked or not.
- Settling a downgrade makes the cheaper plan the usual one, and drops the old plan's later prices. If the plan doesn't count in bundles, it also drops the subscription's discounts, and those that it earned elsewhere.

### Edits

#### After notice has been given

- An edit after notice is a correction, so the change's dates are worked out again from the day of notice. If that would move the day that a ticked change starts, or that a pause ends, the page shows the old and the new dates and asks first. Declining saves nothing.
- **If a provider changes its terms after your notice, don't enter them until your change is over,** or a charge that will still be made may count as saved.

#### When an edit drops a change

- An edit drops a change if it removes the plan or the term's end that was chosen, or moves the billing date past a pause or a stop that has begun, or past all of a pause that's ticked off. Any edit settles a pause that's over.
- The page asks first only if that ends a ticked pause on another day. Otherwise it says afterwards that the change is off the list, and Undo brings it back.
- A paused or stopped service that's given a new billing date stays off until then, and earns no bundle discounts. Its card says so, and has a button for when it's already back.

#### Editing a trial

- Until a trial ends, moving its date extends it. From the day that it ends, the editor opens with its box unticked, and a new date is an ordinary charge unless you tick the box again. Saving with the date untouched keeps the trial, so a cancellation at its end stays free.
- The trial's own notice is kept for as long as the trial is. Unticking the box during the trial, or entering an ordinary charge after it, drops both. What's in the notice's field while it's hidden is neither saved nor refused.

#### Editing prices

- Once a later price's day has come, the editor shows it as the usual price, and retyping it there corrects it from that day.
- A cheaper plan's price need only be below one of the subscription's prices. A past price counts for that only while you leave the plan's price as it is.

#### Editing a downgrade

- Until a downgrade begins, later prices are the old plan's.
- Once it has begun, moving the billing date past it, or adding or changing a later price, settles it. So does entering what you now pay as the price, which is any price as low as the plan's, or a lowered one with the plan cleared. A price that you haven't retyped never counts.
- That edit keeps all that you type in it. A retyped price is what you now pay. A plan's price that's retyped with it is a new cheaper plan, and has to be below that price or a later one that you type. Retyped alone, it's what you now pay. Left alone, it's no longer offered.
- Later prices and discounts that you add or change in that edit are the new plan's. Those that you leave untouched are the old plan's, so they're dropped or kept as in any settling.
- "It still counts in bundles" describes the plan that's being settled, even with its price cleared. If you enter a new cheaper plan, it describes that one.
- Clearing the plan without lowering the price doesn't settle the downgrade. You're then back on the old plan, with any later prices that you typed.
- A discount that you type in an edit that doesn't settle the downgrade is the old plan's, and settling drops it if the cheaper plan doesn't count in bundles.

#### Two tabs that edit one subscription

- Each saves only what it changed. Each later price, discount, amount and box counts separately. A notice goes with its unit, and a billing date with its usual day.
- Where both changed the same one, the later save wins. For a later price or a discount that's the whole row, and removing it counts as a change. One that both add counts once.
- If the edits can't be combined, the second is refused, and says why. Its form then has both, to put right and save again. That happens when:
  - together they break one of the form's rules, such as two prices from one day, or a plan that's no longer cheaper;
  - a row that you changed can't be recognized, since the other tab has changed both its amount and its day or service, or has removed it and added another;
  - you'd replace a later price that the other tab has saved, and whose day has already come.

### Saved households and backups

- Each is checked as it's read: amounts and years have to be in range, ids distinct, and any second change a cancellation behind a ticked pause.
- A backup that's edited by hand can still hold what the form would refuse. A downgrade with no plan does nothing, and editing the subscription clears it. Of two prices on one day, the first counts.
- Households and backups from every earlier release open in this one.

### Keys and phones

- K keeps, P pauses, D downgrades and C cancels. N opens the next subscription, A adds one, and Ctrl+Z (or ⌘Z) undoes.
- Those letters do their usual jobs while a closed list on the card has the focus, and never pick from it. The arrow keys still pick, and so does any letter once the list is open.
- On a phone the chart is folded away, behind a button in the summary. A card's rises come below its four choices, so that those stay on the first screen.

## Known limits

In deciding, and in the deadlines that are shown:

- Unticking a change forgets its day of notice, so ticking it again later can move it. Undo brings the day back.
- Pressing a choice that's already chosen decides it afresh. That clears a missed deadline's warning, and "I told them in time" with it.
- Once a deferred change is ticked off, the card doesn't give a trial's deadline, though the queue does. Nothing says that unticking the change would let you leave for free.
- To do doesn't tell you to ask for "no sooner" when a cancellation is behind a pause. A provider may stop it at once, and charge a fee that the saving doesn't count on.
- A fee that's being waited out never turns urgent in the queue, even on the last day for notice. A deferred change does.

In edits:

- Entering the day that a pause ends, with the trial's box still ticked, extends the trial. That waives the exit fee, without asking.
- Some edits forget a ticked change, and only say so afterwards: moving the date past a stop that has happened, clearing the plan of a downgrade that has begun, or clearing a fee that's being waited out.
- Once a downgrade has begun, typing just the plan's price as the price is refused until you clear the plan too. So is any other edit that leaves no price above the plan's.
- Moving the billing date a day earlier can put a deferred change a whole period later. Unless it's ticked off, the page doesn't ask.
- To another tab, removing a row and adding one with the same day, service or amount looks like changing it.
- An editor that's open while another tab restores a backup saves to whichever subscription then has its id, and doesn't say so.
- Discarding a mistyped amount, such as "$45", leaves a false "This page has changed" bar, and each such discard adds to it. It can cover Save and Close until you dismiss it.

Elsewhere:

- With 40 weekly subscriptions whose fees per renewal run until 2199, a tick under To do takes seconds.
- An earlier release drops whatever it doesn't know from a household. If that's a trial's own notice, the usual one applies. If it's later prices, the ends of discounts and the days that were picked, a deferred change starts at once. The oldest releases also drop a cancellation that's behind a pause, or start it too soon.

## How each rule is checked

These exceptions apply to every rule:

- **The page itself is only tested.** That's reading today's date, what it passes to the rules, and all that it shows, copies or puts in the calendar. So are saving, undo, backups, the keys and hearing of another tab's changes. The calendar file hasn't been tried in a calendar app.
- **Reading the form is only tested,** apart from the billing day, an ended trial and whether the price was retyped.
- **The proofs trust the terms and the day of notice.** That's the day you tick a change off, or today until you do. "I told them in time" records the deadline that you missed, or the day that you enter if you missed several. An edit works the dates out again from the new terms, so it can change which charges are unavoidable.
- **It isn't proved that nothing panics.** Deciding would, with a clock set past 2199.

| Rule | What's proved | What isn't |
|-|-|-|
| A saving is the difference between the year's charges without and with the change, to the cent. | This holds for one change, for all of them together, and for an option that you haven't chosen yet. Each charge has its own day's price and discounts, and each exit fee has the amount in its terms. The monthly totals and the breakdown of a saving add up. | Which heading an amount goes under in the breakdown, and that Charges lists each charge just once, are only tested. |
| An unavoidable charge never counts as saved. | A charge is unavoidable just when notice is too late for it, and for any trial's end before it. No change to any subscription lowers it. A cancellation behind a pause goes by its own notice. Ticking a change off keeps its dates, which then stay put as the days pass. | |
| Month-end billing stays right through short months. | Each billed month has one renewal: on the usual day, or on the last if the month is too short. That includes quarters on the 31st and years on February 29. Billing by the week ignores months. The form never guesses a billing day that's in doubt. | |
| Canceling at a trial's end, by the day that's shown, costs nothing. | With notice by the trial's deadline, that subscription has no charge or fee on any day. A trial's own notice counts at its end, whether it's shorter or longer, and at no other renewal. | A cancellation that's deferred, or is behind a pause, doesn't start at the trial's end, so it may cost something. Other subscriptions can still lose discounts. |
| Unless a trial has its own notice, the usual one applies. | The usual notice alone then decides each deadline, when each change starts, and which charges are unavoidable. | That an empty field means no such notice is only tested. So is a household or a backup that doesn't mention one. |
| A change starts as soon as it can, unless it's deferred. | It starts at the first renewal that its notice is in time for, but not before a day that you picked, or the end of a pause that it's behind. A pause skips as many renewals as you chose. Waiting out a fee leaves at the first such renewal that has no fee. You can cancel behind a ticked pause on any day until it's over. | When a picked day is kept or forgotten is only tested. |
| A deferred change alters no charge before the day that was picked. | This holds for every subscription's charges and fees. Prices never move its dates or its fee. The days to pick from are the renewals in the next two years that notice is still in time for. | That those days begin at a pause's end is only tested. |
| A rise has its last day for notice. | Each rise that's listed is on a renewal still to come, with the last day to give notice for that renewal. If that day has gone and nothing is ticked off, it points to the trial's end just when leaving then still avoids it. | Finding the rises and their prices is only tested. So is pointing to the trial's end after a tick. |
| The queue goes by the last day to give notice. | It has each subscription once, in that order. Each deadline is today or later, and is the last day for the first charge that you can still avoid and haven't already stopped. | The card's later deadline, for a deferred change or while a fee is waited out, is only tested. So is which deadlines are urgent. |
| The result is a dated list. | It has each change once, in order of deadline. Notice on any day up to the deadline has the same effect, and after it the change starts later. An unticked change is marked as missed just when it's too late to start it as you decided. | Only the first missed deadline is named. When a subscription has two changes, giving each row the right tick and saving is only tested. |
| "I told them in time" never guesses which deadline you met. | If it doesn't ask, the day that it records gives the dates and the fee that notice for any passed deadline would have. Charges are unavoidable or not by the day that's recorded, as above. | That it's one press after one deadline, which days are refused, and passing on the day that you enter are only tested. |
| Decisions aren't lost, except by the edits that drop a change. | Deciding and ticking off touch only that subscription. A new review keeps the changes that are under way, and removes only subscriptions that have stopped. A cancellation outlasts the pause that it's behind, and that pause can't be unticked from under it. A change is over only if it's ticked off, and always is once its last date has passed. | Whether it's over on that date itself is only tested. |
| Tidying up changes no charge. | Renaming, settling a change that's over, and starting a new review leave each coming day's total as it was. That holds with all your changes, and with just the ticked ones. | That each single renewal keeps its cost is only tested. Renaming isn't covered if a backup was edited to hold a choice that its terms don't offer. |
| An edit doesn't forget what has happened. | A pause that's over never skips another charge. If an edit drops a ticked pause or stop, no discount comes back before the new billing date. If you retype the price as that of a downgrade that has begun, that price is kept, and the discounts that other subscriptions lost stay lost, unless you tick that it counts in bundles. | Clearing the plan or the fee's date can still drop a change that has happened. |
| An edit saves every price and discount that you type, or is refused. | The terms that the form gives are saved as they are, unless the edit settles a downgrade. Then the retyped price, the retyped plan, and each later price and discount that was added or changed are all kept. A downgrade that has begun never outlasts a later price that's typed. | The way from the fields to those terms is only tested, with drawn edits. So is each refusal. |
| One tab's save doesn't undo another's different edit. | The price, the fee, the fee's box, the plan's price and the plan's box each take the later tab's value if it changed that one, and otherwise keep what's saved. | Combining later prices and discounts is only tested, with drawn edits against making them all in one tab. So are the other fields, the refusals, and a box whose amount the other tab has cleared. |
| No edit moves a ticked change's dates without your agreeing. | This is checked on every save. It's proved that the check misses no move, in any subscription, and that a refused edit saves nothing. | An edit can drop a ticked change without asking, unless that ends a pause on another day. |
| A trial that has ended stays ended. | Its box opens unticked. Saving keeps the trial just if you tick the box again or leave the date alone. With the box unticked, a trial that's kept keeps its own notice. | This isn't proved if another tab edits it while the form is open. |

Savings are proved against charges that are written out separately, in bill.stet. Savings and rises are also compared with a slow model that lives through each day, for generated households (site/src/rules/model.tests). The page's tests use figures that were worked out by hand, and one of them follows the review above.

## Working on it

    stet test           # runs the tests
    stet prove          # proves the claims
    stet release        # writes the site to site/dist

The rules are in site/src/rules, which has no state or views. household.stet is what's saved, and deciding.stet, settling.stet and edits/saving.stet are the ways to change it. queue.stet has the deadlines, and ledger.stet has the savings. The rest of edits/ reads the form, combines two tabs' edits and works out what new terms do.

The screens are in site/src/views. Tests are beside the code that they test, and the page's tests share the helpers in site/src/visits.tests.

## Stet's parts

The page uses the look, icons, data_table, undo, uploads' file button, and the dialog, tabs, toasts, tooltips and shortcuts widgets. It leaves out:

- **menus,** since the four choices have to show their savings side by side, and the settings need their explanations;
- **combobox,** since each list to pick from is short enough for a plain select, or is a run of dates in order;
- **panes,** since the queue has no need to be resized, and becomes a strip on a phone;
- **data_table for the queue and the to-do list,** which are lists in one fixed order. The charges use it.

The chart and the calendar file are written here, since this copy of Stet has no part for either.
