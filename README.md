# Night Step Test Tally

A phone page for a water technician on a night step test. It scores each stretch of main by the flow that's lost when its valve shuts, says where to listen for the leak, and counts the valves still to reopen. The district, Heron Reach, is invented. It's written in Stet, whose pages are experimental, and it has been tried only in Chromium, and not on a real phone.

    stet run --watch    # serves the page, and prints its address
    stet prove
    stet test           # add --browser for the test of opening with no signal

## Using it

To try it at a desk, tap **Practice run**. That hides a leak on a random street, and a pretend colleague calls out the readings.

1. Tap **Start the test**, and enter the inlet flow with every valve open.
2. Shut a valve, tap it, and enter the new flow. The next one in from the far end has a ring round it.
3. The banner says where to listen. **Ranking** shows the working, and sets the allowance. **Readings** charts the steps, and lets you correct any reading or take back the latest valve.
4. Tap **Start reopening**, and then each valve as you open it. Finish the test, and copy its report.

Everything is saved on the phone as you go. While a valve is shut, the page asks the browser to keep the screen on.

## How it scores

- Readings are in m³/h, from 0 to 999.99. A stretch's loss is its drop, less 1.7 L/h for each home. You can change that allowance for one test. Stretches rank by loss per km, to the nearest litre an hour, and ties stay in the order that they were cut off. Any loss counts as at least 1 L/h per km.
- Whatever is still on supply is ranked too, as one row, on the latest reading. While that row leads, the banner says that the worst is still ahead. It's an average, so an early "Listen on…" can be overtaken by a later step.
- There's no threshold for a leak. The banner names the worst stretch if it has any loss at all, and gives the amount.
- A valve that's shut out of order is scored with everything that it cut off, as one row. One that was already dry blames no street, and the banner warns if the flow moved.
- A rise counts as a drop below zero. If the leading stretch follows a rise, the banner warns that it may be overstated.
- Each valve needs its reading before the next is shut. Reopening a valve ends the readings, since the meter would then show two changes at once. A tap that can't be counted says so.

## The rules that it keeps

These are proved, of the rules in site/src/tally.stet, scores.stet, advice.stet and notebook.stet:

- The drops plus the latest reading equal the starting flow.
- A reading that's due is kept as it was given, and its step is flagged exactly when it rose.
- Correcting a reading changes no score but the two on either side of it. Others may change places in the ranking.
- A valve is in the count from when it's marked shut until it's marked reopened or taken back, and is never in it twice. Any shut valve can be marked reopened at any time.
- A test can finish exactly when no valve is shut. A finished test leaves every stretch with water, and a new one can't begin until this one has finished.
- The ranking has each score that covers some pipe, in order of loss per km, and the place to listen is its first.
- No drop is blamed on a street that was already dry, or that the valve doesn't feed. Nobody is sent to a stretch whose flow rose, or whose allowance covers its drop.

These are only tested:

- The sums for the allowance and for loss per km, that each stretch is ranked exactly once, and that a leak on any stretch is found.
- That the count is the largest figure and stays in sight, and that the page's own buttons are at least 56 pixels each way, at three sizes of window.
- Which rule each tap calls, and all that's drawn: the count, the banner, the lists, the map, the chart and the report.
- Reloading, two tabs, a full or damaged store, and opening with no signal.
- That a glove's second bounce doesn't press whatever has just appeared. Taps are ignored for 350 ms after a valve is pressed, or the keypad or a question comes or goes.

No test covers keeping the screen on, or downloading the report when the clipboard refuses it.

## Stet's parts

It uses the starter's look, icons, dialog, tabs, toasts and relative_time, and extra/data_table for the report's valve log. It leaves these:

- **extra/data_table for the ranking and the readings.** Their order is their meaning, and each row is a bar or one large button, so they're plain lists.
- **extra/undo.** A general Undo could take a shut valve out of the count. Each way back here names its valve and asks about it.
- **extra/zoomable.** The map fits the screen, and pinching is hard in gloves.
- **widgets/shortcuts.** The only keys are the keypad's own.
