# Reviews

## January 8, 2027, at 6eace2d

### What was tried

Everything was done through the page, in the simulated browser or in Chromium.

- **The proved rules.** 150 generated households were compared with a separate model, written in Python. They had trials' own notices, month ends, February 29, bundles, later prices, fees, planned changes and cancellations behind pauses. Every total, queue deadline, option's saving and To do row agreed.
- **A trial's own notice,** with odd text in its field, with 35 and 60 days' usual notice, and with rises, pauses, planned changes and missed deadlines.
- **Changing an earlier entry** after a tick, and edits from two tabs.
- **Saved work:** restoring twice and undoing it, a backup cut short, and full storage.
- Double clicks, shortcuts behind dialogs, amounts in German, midnight at UTC+14 and UTC−11, odd names in the calendar file, a phone's screen, and 100 weekly subscriptions.

### Bugs

**1. An edit that settles a downgrade throws away prices and discounts that were typed in it.**

On Mar 1, 2027, add TV at $40 monthly from Mar 10, with a cheaper plan at $25. Choose Downgrade, and tick it off. On Mar 15, make one of these edits, and save it.

| The edit | The right answer | What the page did |
|-|-|-|
| Set the next charge to Apr 10, and add a later price of $30 from Sep 1. | The year costs $335, with a rise on Sep 10. README.md says that later prices typed in that edit are the new plan's. The same two changes, saved one after the other, do give $335. | The later price isn't saved. The year costs $300, and there's no rise, so no deadline for it. |
| Set the next charge to Apr 10, the price to $27, and the cheaper plan to $15. | The year costs $324 at the price that was typed, as it does if the plan is cleared instead. Or else the page asks which price is meant. | The $27 isn't saved. The price becomes $15, and the year costs $180. With the plan left at $25, the price becomes $25. |
| Start with a plan that doesn't count in bundles, and also have Net at $50 monthly from Mar 20. Set TV's price to $25, clear its plan, tick "It still counts in bundles", and add $5 off with Net. | The year costs $840, with the discount that was just entered. | The discount isn't saved, and the year costs $900. |

Each time, the editor closes as usual. The only message is "That edit took TV off your to-do list", which also comes when nothing is lost.

### For the owner to decide

These follow README.md or a claim, but could hurt someone. Gym is the ticket's: $40 monthly, a trial to Mar 8, 30 days' notice, 1 day's during the trial, and a $100 fee.

1. **After two missed deadlines, notice that met the second can't be recorded.** Choose Cancel for Gym on Mar 1. On Mar 8 the page says to give notice by Mar 9. Do so, but don't tick it off until Mar 10. It really stops on Apr 8, and $100 is left to pay. The warning names only Mar 7. "I told them in time" gives Mar 8 and $0, which counts the fee as saved, and ticking it off gives May 8 and $140. Unticking and reticking on a later day loses the day of notice too, though Undo brings it back. Should the day of notice be something that you can enter?
2. **A ticked change that's planned for later hides the trial's deadline on the card.** Plan a $25 downgrade of Gym for Sep 8, and tick it off. The card says "Give notice by Monday, Aug 9", and how to cancel instead, though canceling is free only until Mar 7. The queue does have Mar 7. With a pause planned for Jun 8 and ticked off, Cancel stops Gym on Sep 8, and the year costs $220. Nothing says that unticking the pause first would make it $0.
3. **Entering the day that a pause ends, during the trial, waives the exit fee.** Pause Gym from Mar 8 to Jun 8, cancel behind that, and tick off both. The year costs $100. Enter Jun 8 as the date, leaving the box ticked. That extends the trial, so the year costs $0, and the page doesn't ask.
4. **An edit after notice can count an unavoidable charge as saved.** Cancel a $40 service that's billed from Mar 10 with 30 days' notice, and tick it off. Change the notice to 1 day, and agree to the new dates: the saving goes from $440 to $480. README.md warns of this.
5. **Clearing a fee forgets a ticked cancellation that was waiting it out.** The year went from $0 to $480, with only the message afterwards, though the provider has been told. An edit that just moves such a change asks first.
6. **An editor that's open during another tab's restore saves to the wrong subscription.** Gym's new price of $45 went to the backup's TV, which had the same id. README.md says so, but the page doesn't.
7. **Typing just the plan's price, once a downgrade has begun, is refused.** In bug 1's household, a price of $25 gets "This has to be less than 25.00" on the plan's field. README.md says that this edit settles the downgrade, and doesn't say that the plan has to be cleared too.

## January 8, 2027, at ac679b1

The code is as it was for the review above, so that one's findings still stand.

### What was tried

Everything was done in Chromium, on the site that `stet release` builds.

- **A page that's left open for months.** 99 generated households took about 4,400 random steps: choosing, planning, ticking off, answering missed deadlines, undoing and starting new reviews, with days passing in between. At every third step the screen matched a fresh load. Each option saved what its button said, and neither a new review nor an untouched edit changed the year's cost.
- **Typing, key by key:** half-finished and impossible dates, amounts such as `1,250`, `12,50` and `١٢`, removing rows, and keys in the lists to pick from.
- **Two tabs that edit neighboring fields,** and the gaps that README.md names for edits.
- Searching Charges, the printed colors in dark mode, 11 browser languages, a saved list cut short, and backups that were reformatted, doubled or nested.
- The limits: 365 months' notice for a charge in 2199, and 40 weekly subscriptions with fees per renewal until 2199. With those 40, a tick under To do takes about 4 seconds.

### Bugs

**1. A save in one tab undoes another tab's edit to a different price, discount or field.**

README.md says that each tab "saves only the terms that it changed, and the later save wins where they clash". None of these edits clash. On Mar 1, 2027, open the subscription's editor in two tabs. Make the first edit in one and save it, and then make the second in the other and save that. Each right answer is what the page gives if the second editor is opened after the first save.

| The subscription | First edit | Second edit | The right answer | What the page did |
|-|-|-|-|-|
| TV is $40 monthly from Mar 10. | Add a later price of $50 from Jun 1. | Add one of $60 from Dec 1. | The year costs $600, with rises on Jun 10 and Dec 10. | The $50 is gone, with its rise and that deadline. The year costs $540. |
| Fiber is $50 monthly from Mar 15, with $8 off with TV and $5 off with Phone. | Change the $8 to $12. | Change the $5 to $6. | Fiber costs $384 for the year. | The $12 goes back to $8, and Fiber costs $432. |
| TV has a $10 exit fee that lapses on Sep 1. | Change the fee to $30. | Tick "The fee is for each renewal left". | Cancel saves $300. | The fee goes back to $10, and Cancel saves $420. |
| TV has a cheaper plan at $25. | Change the plan to $30. | Untick "It still counts in bundles". | Downgrade saves $120. | The plan goes back to $25, and Downgrade saves $180. |

Neither tab says that anything was lost. The first two rows matter most, since you could fairly count a fee or a plan as one term with its box.

**2. Discarding a mistyped amount leaves a false warning, which covers Save.** This one is minor, and loses nothing.

At 390 by 800, edit a subscription, type `$45` as its price, and press Close and then Discard. The editor should just close, as you've agreed to lose the text. Instead a bar says "This page has changed, and your text may not have been saved. You had typed: “$45”". It doesn't fade, and in the next editor it hides Save and Close until you press Dismiss. It blocks Save at 1366 by 700 too, and each such discard adds to it.

### For the owner to decide

These follow README.md or the browser's usual ways, but could hurt someone. TV is $40 monthly from Mar 10, and each case starts on Mar 1, 2027.

1. **Pressing N after picking a day moves the change to November.** Cancel TV, pick Apr 10 under "Takes effect", and press N for the next subscription. The list still has the focus, so it jumps to Nov 10, and that's saved. The saving falls from $440 to $160. D and A pick December and April. The card shows the new day, and Undo brings back the old one.
2. **A rise in a cheaper plan is ignored, and then deleted.** Downgrade TV to $25, and tick it off. On Mar 15, add a later price of $30 from Sep 1. It's taken as the old plan's, so there's no rise, and the year costs $300 where you'd pay $335. "Review it again" then drops it. Nothing says to press that first.
3. **Some edits forget a change that has happened, without asking.** Cancel TV, and tick it off. On Mar 15, correct its date to Mar 11: it's running again, at $480 a year. Clearing the plan of a downgrade that has begun takes the year from $300 to $480. The message comes only afterwards.
4. **A cancellation behind a pause doesn't say "no sooner".** Give TV a $300 fee that lapses on Jun 1. Pause it until Jun 10, tick that off, and choose Cancel. The saving counts on no fee, but To do doesn't tell you to ask for Jun 10, as it does when a fee is waited out. A provider that's told today might stop it at once, and charge the fee.
5. **Correcting the billing date by a day can put a planned change a month later.** Net is $30 monthly from Mar 15, and $55 from Aug 20. Press "Cancel at the rise", and then correct the date to Mar 14. It now stops on Oct 14, after one charge of $55. It isn't ticked off, so the page doesn't ask.
6. **A fee that's waited out never becomes urgent in the queue.** With a fee that lapses on Jul 1, choose to leave on Jul 10. On Jul 9, the last day for notice, the row says "today", but also "Leaving later", and isn't red. A cancellation that's planned for Jul 10 is red by then, and says "To cancel".
7. **Pressing Cancel again clears a missed deadline's warning.** Cancel TV with 7 days' notice, and don't tick it off. On Mar 5, press Cancel, which is already chosen. The warning goes, and "I told them in time" with it, so $40 is counted that you may not owe.
