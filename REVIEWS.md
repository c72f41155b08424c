# Reviews

## January 8, 2027, at 6eace2d

### What was tried

Everything was done through the page, in the simulated browser or in Chromium.

- **The proved rules.** 150 generated households were compared with a separate model, written in Python. They had trials' own notices, month ends, February 29, bundles, later prices, fees, planned changes and cancellations behind pauses. Every total, queue deadline, option's saving and To do row agreed.
- **A trial's own notice,** with odd text in its field, with 35 and 60 days' usual notice, and with rises, pauses, planned changes and missed deadlines.
- **Changing an earlier entry** after a tick, and edits from two tabs.
- **Saved work:** restoring twice and undoing it, a backup cut short, and full storage.
- Double clicks, shortcuts behind dialogs, amounts in German, midnight at UTC+14 and UTC−11, odd names in the calendar file, a phone's screen, and 100 weekly subscriptions.

### Bugs

**1. An edit that settles a downgrade throws away prices and discounts that were typed in it.**

On Mar 1, 2027, add TV at $40 monthly from Mar 10, with a cheaper plan at $25. Choose Downgrade, and tick it off. On Mar 15, make one of these edits, and save it.

| The edit | The right answer | What the page did |
|-|-|-|
| Set the next charge to Apr 10, and add a later price of $30 from Sep 1. | The year costs $335, with a rise on Sep 10. README.md says that later prices typed in that edit are the new plan's. The same two changes, saved one after the other, do give $335. | The later price isn't saved. The year costs $300, and there's no rise, so no deadline for it. |
| Set the next charge to Apr 10, the price to $27, and the cheaper plan to $15. | The year costs $324 at the price that was typed, as it does if the plan is cleared instead. Or else the page asks which price is meant. | The $27 isn't saved. The price becomes $15, and the year costs $180. With the plan left at $25, the price becomes $25. |
| Start with a plan that doesn't count in bundles, and also have Net at $50 monthly from Mar 20. Set TV's price to $25, clear its plan, tick "It still counts in bundles", and add $5 off with Net. | The year costs $840, with the discount that was just entered. | The discount isn't saved, and the year costs $900. |

Each time, the editor closes as usual. The only message is "That edit took TV off your to-do list", which also comes when nothing is lost.

### For the owner to decide

These follow README.md or a claim, but could hurt someone. Gym is the ticket's: $40 monthly, a trial to Mar 8, 30 days' notice, 1 day's during the trial, and a $100 fee.

1. **After two missed deadlines, notice that met the second can't be recorded.** Choose Cancel for Gym on Mar 1. On Mar 8 the page says to give notice by Mar 9. Do so, but don't tick it off until Mar 10. It really stops on Apr 8, and $100 is left to pay. The warning names only Mar 7. "I told them in time" gives Mar 8 and $0, which counts the fee as saved, and ticking it off gives May 8 and $140. Unticking and reticking on a later day loses the day of notice too, though Undo brings it back. Should the day of notice be something that you can enter?
2. **A ticked change that's planned for later hides the trial's deadline on the card.** Plan a $25 downgrade of Gym for Sep 8, and tick it off. The card says "Give notice by Monday, Aug 9", and how to cancel instead, though canceling is free only until Mar 7. The queue does have Mar 7. With a pause planned for Jun 8 and ticked off, Cancel stops Gym on Sep 8, and the year costs $220. Nothing says that unticking the pause first would make it $0.
3. **Entering the day that a pause ends, during the trial, waives the exit fee.** Pause Gym from Mar 8 to Jun 8, cancel behind that, and tick off both. The year costs $100. Enter Jun 8 as the date, leaving the box ticked. That extends the trial, so the year costs $0, and the page doesn't ask.
4. **An edit after notice can count an unavoidable charge as saved.** Cancel a $40 service that's billed from Mar 10 with 30 days' notice, and tick it off. Change the notice to 1 day, and agree to the new dates: the saving goes from $440 to $480. README.md warns of this.
5. **Clearing a fee forgets a ticked cancellation that was waiting it out.** The year went from $0 to $480, with only the message afterwards, though the provider has been told. An edit that just moves such a change asks first.
6. **An editor that's open during another tab's restore saves to the wrong subscription.** Gym's new price of $45 went to the backup's TV, which had the same id. README.md says so, but the page doesn't.
7. **Typing just the plan's price, once a downgrade has begun, is refused.** In bug 1's household, a price of $25 gets "This has to be less than 25.00" on the plan's field. README.md says that this edit settles the downgrade, and doesn't say that the plan has to be cleared too.
