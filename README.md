# Night Step Test Tally

A phone page for a water technician on a night step test. It scores each stretch of main by the flow that's lost when its valve shuts, says where to listen for the leak, and counts the valves still to reopen. The district, Heron Reach, is invented. It's written in Stet, whose pages are experimental, and it has been tried only in Chromium, and not on a real phone.

    stet run --watch    # serves the page, and prints its address
    stet prove
    stet test           # some tests need Chromium

## Questions for the owner

The spec doesn't settle these. The first three could send her to the wrong street or leave a street dry, so they need an answer before the page is used in earnest.

1. **Should "Listen on…" wait for the rest of the district?** With 2.69 at the start and 2.45 after valve 1, it names Larkfield for 175 L/h, while 1,495 L/h is lost in mains that haven't been tested. The banner could warn of that, or name no street yet.
2. **How small a loss is a leak?** Today 1 L/h is, though the meter reads in tens. A threshold would spare her a wasted walk, and could hide a small leak.
3. **Should a valve count when no test has begun?** Today she gets a notice that it isn't counted. To count it, the page would keep shut valves apart from any test.
4. **Should a bounce on a digit be ignored?** Today it types 44 for 4, which she can see and delete. Ignoring it would also swallow a quick 44 that she meant.
5. **Will the phone be held sideways?** The count stays in sight, but she has to scroll between the keys, what she has typed and **Save reading**. That would need a layout of its own.

## Using it

To try it at a desk, tap **Practice run**. That hides a leak on a random street, and a pretend colleague calls out the readings.

1. Tap **Start the test**, and enter the inlet flow with every valve open.
2. Shut a valve, tap it, and enter the new flow. The next one in from the far end has a ring round it.
3. The banner says where to listen. **Ranking** shows the working, and sets the allowance. **Readings** charts the steps, and lets you correct any reading or take back the latest valve.
4. Tap **Start reopening**, and then each valve as you open it. Finish the test, and copy its report, which is dated by its first valve.

Everything is saved on the phone as you go. If the phone can't save, a warning stays beside the count until a save works, and the browser asks before a reload, which would lose what wasn't saved. While a valve is shut, the page asks the browser to keep the screen on.

## How it scores

- Readings are in m³/h, from 0 to 999.99. A stretch's loss is its drop, less 1.7 L/h for each home. You can change that allowance for one test. Stretches rank by loss per km, to the nearest litre an hour, and ties stay in the order that they were cut off. Any loss counts as at least 1 L/h per km.
- Whatever is still on supply is ranked too, as one row, on the latest reading. While that row leads, the banner says that the worst is still ahead. It's an average, so an early "Listen on…" can be overtaken by a later step.
- There's no threshold for a leak. The banner names the worst stretch if it has any loss at all, and gives the amount.
- A valve that's shut out of order is scored with everything that it cut off, as one row. One that was already dry blames no street, and the banner warns if the flow moved. If a fall there is the only loss, the banner says that a drop isn't explained.
- A rise counts as a drop below zero. If the leading stretch follows a rise, the banner warns that it may be overstated.
- No reading is taken while the meter would show two changes at once. So reopening a valve ends the readings, and so does shutting one before the last has its reading, until it's opened and taken back.
- Once there's a starting flow, any valve that she has shut is counted. If she taps one out of turn, or after the finish, the page first asks whether it's shut.

## The rules that it keeps

### Proved

Of readings and valves (site/src/tally.stet and scores.stet):

- The drops plus the latest reading equal the starting flow.
- A reading that's due is kept as it was given, and its step is flagged exactly when it rose.
- Correcting a reading changes no score but the two on either side of it. Others may change places in the ranking.
- Shutting a valve, reopening one, marking one still shut and finishing leave the scores, the readings, the allowance and the order of the steps as they were.
- Once there's a starting flow, a valve that's new to the test is never refused, and a reading is taken only when just one valve has been shut since the last.
- A valve is in the count from when it's marked shut until it's marked reopened or taken back, and is never in it twice. Any shut valve can be marked reopened at any time.
- A test that's under way can finish exactly when no valve is shut. A finished test leaves every stretch with water.

Of the ranking and the advice (scores.stet, advice.stet and words.stet):

- A drop is scored to every stretch that its valve cut off, and never to one that was already dry or that the valve doesn't feed. The latest reading goes to all the rest.
- The allowance for homes, the loss and the loss per km are the figures that "How it scores" describes.
- Once there's a starting flow, each stretch is ranked exactly once. The ranking follows loss per km, with ties in the order that they were cut off.
- Once a valve has its reading, the headline is "No sign of a leak" exactly when no row of the ranking has a loss and the flow didn't fall at a dry valve. The allowances then cover the whole starting flow.
- Once a valve has its reading and a row has a loss, the headline says to listen on the first row, unless that's several stretches that are still on supply.
- If just one row has a loss, and a valve has cut it off, she's sent there. She's never sent to a stretch whose flow rose, or whose allowance covers its drop.

Of every tap, even on a button that's added later (app.stet and notebook.stet):

- A valve is taken back, or marked still shut, only after she has confirmed a question that names it. The same goes for reopening one, unless the page is at its reopening stage.
- Nothing else takes a valve out of the count. A reading stays until it's corrected, its valve is taken back, or its finished test is put away.
- On a screen that's up to date, a reading that's due, a correction and an allowance are kept as she gave them. Nothing else changes a test's allowance.
- If another tab has overtaken her screen, a tap can add a valve to the count, and is otherwise refused.
- A new test begins only once this one has finished. That keeps the finished test, unless it was a practice or shut no valve.
- No earlier test is changed or lost, and a real test never turns into a practice.

### Where the proofs stop

- They take the district's table of lengths, homes and routes as given, and say nothing of a call that panics.
- The claims on taps rely on Stet's experimental model of a page, and on two small functions in state.stet that are only tested. `save` passes a change, and what her screen showed, to `Notebook.apply`, and the compiler checks that nothing else writes to the store. `is_reopening` reads the stage.
- They know only the valves that she has tapped. The claims on taps don't cover the times in the valve log.
- They don't cover what the browser keeps, or what's drawn. If two tabs save within a few milliseconds, one change may be lost. A tab that couldn't save keeps its own count, and its warning, once another tab has saved. If the browser's data is cleared, the count is 0 with no warning.

### Checked as the page runs

- A saved test is checked as it's read. If it has a valve twice, has readings that don't match its valves, or finished with a valve shut, the save counts as damaged. The count then shows as "?" until she says that every valve is open. The earlier tests are in the same save, so they go from the page too.

### Only tested

- When a reading or the next valve is due, which change each button asks for, the questions before a valve out of turn and after a damaged save, and that a tap that's refused says so.
- That the district's routes form a tree, and that a practice's leak is found on any stretch.
- All that's drawn: the count, the banner and its warnings, the name of a row of several streets, the lists, the map, the chart and the report.
- That the count is the largest figure and stays in sight, and that the page's own buttons are at least 56 pixels each way, at three sizes of window. Each text with a digit in it is measured by its box, since a test can't read a font's size.
- Reloading, two tabs, a tab that's out of date, a full or damaged store and the warning of each, and opening with no signal.
- That a glove's second bounce doesn't press whatever has just appeared. Taps are ignored for 350 ms after a valve is pressed, or the keypad or a question comes or goes.

No test covers keeping the screen on, or downloading the report when the clipboard refuses it.

## Stet's parts

It uses the starter's look, icons, dialog, tabs, toasts and relative_time, and extra/data_table for the report's valve log. It leaves these:

- **extra/data_table for the ranking and the readings.** Their order is their meaning, and each row is a bar or one large button, so they're plain lists.
- **extra/undo.** A general Undo could take a shut valve out of the count. Each way back here names its valve and asks about it.
- **extra/zoomable.** The map fits the screen, and pinching is hard in gloves.
- **widgets/shortcuts.** The only keys are the keypad's own.
