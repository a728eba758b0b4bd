# Night Step Test Tally

A phone page for a water technician on a night step test. It scores each stretch of main by the flow that's lost when its valve shuts, says where to listen for the leak, and counts the valves still to reopen. The district, Heron Reach, is invented. It's written in Stet, whose pages are experimental, and it has been tried only in Chromium, and not on a real phone.

    stet run --watch    # serves the page, and prints its address
    stet prove
    stet test --scripts # some tests need Chromium, and the script in test/ needs node too

## Using it

To try it at a desk, tap **Practice run**. That hides a leak on a random street, and a pretend colleague calls out the readings.

1. Tap **Start the test**, and enter the inlet flow with every valve open.
2. Shut a valve, tap it, and enter the new flow. The next one in from the far end has a ring round it.
3. The banner says where to listen. **Ranking** shows the working, and sets the allowance. **Readings** charts the steps, and lets you correct any reading or return flow, or take back the latest valve.
4. Tap **Start reopening**, and then each valve as you open it. Enter the flow that comes back, which checks the drop, or tap **Skip**.
5. Finish the test, and copy its report, which is dated by its first valve. If the figures are worthless, scrap the test instead.

Everything is saved on the phone as you go. If the phone can't save, a warning stays beside the count until a save works, and the browser asks before a reload, which would lose what wasn't saved. While a valve is shut, the page asks the browser to keep the screen on.

After one visit, the page opens with no signal. If its host stalls or fails, it opens in about three seconds. That holds in any folder, whether or not the address ends in index.html.

## How it scores

- Readings are in m³/h, from 0 to 999.99. A stretch's loss is its drop, less 1.7 L/h for each home. You can change that allowance for one test. Stretches rank by loss per km, to the nearest litre an hour, and ties stay in the order that they were cut off. Any loss counts as at least 1 L/h per km.
- Whatever is still on supply is ranked too, as one row, on the latest reading.
- A valve that's shut out of order is scored with everything that it cut off, as one row. One that was already dry blames no street and has no row, and the banner and the report name every such valve where the flow rose or fell, in number order.
- A rise counts as a drop below zero. If the headline is about a row that follows a rise, the banner warns that it may be overstated.
- No reading is taken while the meter would show two changes at once. So reopening a valve ends the readings, and so does shutting one before the last has its reading, until it's opened and taken back.
- Once there's a starting flow, any valve that she has shut is counted. If she taps one out of turn, or after the finish, the page first asks whether it's shut.
- Before there's a starting flow, no valve is counted. If she taps one, a notice tells her to open it again, and stays until she dismisses it.

## On the way back

- Each reading may have one *return flow*, from 0 to 999.99. The starting flow's is the *closing flow*. Return flows aren't readings: they're never flagged as rises, and stay out of the chart and the balance.
- One is due while the test is unfinished, some valve is marked reopened, the shut valves are exactly its reading's, and that reading has none yet. If reopening a valve makes one due, the keypad opens. After a skip, **Enter flow** brings the keypad back for as long as it's due.
- Marking a valve still shut discards every return flow that was taken without that valve in the count, even one from before the valve was first shut. Shutting a new valve discards only the closing flow. Either question says how many would go.
- A row's *return loss* is the return flow of the reading before its step, less that of the reading after, less its homes' allowance. The latest reading stands in for its own return flow if it has none. If either is missing, or the row is still on supply, there's no return loss.
- A row is *doubtful* if its loss is at least 100 L/h and its return loss is under 100. A dry valve has no row, so it's never doubtful.
- Ranking and the report give each row's return loss, and mark the doubtful rows. The report also gives every return flow, and the closing flow or that none was taken.
- A test that was saved before there were return flows opens with none.

## The valve log

The report gives when each valve was shut and reopened. A time that isn't on the report's own date, by the phone's calendar, has its date too, on screen and in the copied text.

## Scrapping a test

- **Scrap this test** is at the foot of Readings, from the starting flow until the test is put away. The earlier tests have no such button.
- A test may not be scrapped while a valve is shut. The button is then disabled, and a line above it says to reopen every valve first.
- It asks first, and anything but **Scrap it** leaves the test as it was.
- The test goes for good, with its readings, return flows and allowance, and the earlier tests stay as they were. A practice goes in the same way.
- The first screen then shows, in every tab. The next test opens on Valves, with the allowance at 1.7, and is real unless she taps **Practice run**.

## Questions and other tabs

- An answer is about the test as it stood when the question appeared. If another tab has changed the test since, going ahead is refused with "That wasn't saved. Another tab has changed the test.", and no keypad opens. A test that has been put back exactly as it was counts as unchanged.
- An answer that puts a valve in the count is the exception, and goes to the test as it now stands.

## What the banner says

The least loss that's worth a walk is 100 L/h, so a leak under 100 L/h shows only in the ranking.

*The rest* is the row of several stretches that are still on supply. *The street* is the highest other row of the ranking that loses at least 100 L/h and isn't doubtful. Either may be missing. Once a valve has its reading, the banner gives the first of these that applies:

1. **A drop isn't explained**, if the largest fall at a dry valve is at least 100 L/h, and is more than each row's loss. It names that valve, or on a tie the one that was shut first.
2. **The worst is still ahead**, if the rest loses at least 100 L/h, and there's no street, or the rest ranks above it, or the rest loses more L/h than it. Any street is named after "So far". Once a valve has been reopened or the test has finished, the headline is **The worst wasn't reached**. A valve that was shut too soon doesn't change the headline, since she can still take it back.
3. **Listen on** the street, if there is one. If it has a return loss, the detail gives that after "Confirmed".
4. **A drop didn't come back**, if any row is doubtful. It's about the highest such row.
5. **No clear leak**, if any row has a loss or the flow fell at a dry valve.
6. **No sign of a leak**.

Its warnings come in this order: of a rise, of a flow that moved at a dry valve, of the valves whose rows are doubtful, and of a closing flow that's 200 L/h or more from the start. However long the banner, all eight valves stay in sight at 360 by 640. A banner that doesn't fit scrolls, and its foot glows while there's more to read.

A closing flow that's 200 L/h or more below the start means that a street may still be dry. While the banner or an open report says so, the header says "A street may still be dry" in place of "Every home has water", and it and the count turn amber. The header's warnings of a damaged or failed save come first. The count stays 0, and she can finish.

The map, the chart and Ranking mark a street only while she's told to listen on it. The report and the list of earlier tests follow the same rule, whenever the test was saved. The report also gives each row of the ranking, with its loss in L/h and per km.

## Limits

- The phone is held upright. There's no sideways layout.
- A digit that's tapped twice types twice, even if it was a glove's bounce. A bounce moves the allowance twice too.
- At a desk, Enter repeats a digit that was just clicked.
- Escape or a reload drops any question, even "Have you shut valve 5?", and the notice to open a valve again.
- If two tabs save within a few milliseconds, one change may be lost. A tab that couldn't save keeps its own count, and its warning, once another tab has saved.
- A question warns only of the return flows that its tab knew of when it asked. The valve is counted even if that discards one that another tab has saved since.
- On a small phone, a long banner pushes the buttons that are below the valves out of sight, so she scrolls to them.
- If the phone can't save when a test is scrapped, a reload brings the test back. She has the usual warning, and the browser asks first.
- If the browser's data is cleared, the count is 0 with no warning.
- A damaged save takes the earlier tests off the page too, since they're in the same save.

## The rules that it keeps

### Proved

Of readings and valves (site/src/tally.stet and scores.stet):

- The drops plus the latest reading equal the starting flow.
- A reading that's due is kept as it was given, and its step is flagged exactly when it rose.
- Correcting a reading changes no score but the two on either side of it. Others may change places in the ranking.
- Shutting a valve, reopening one, marking one still shut and finishing leave the scores, the readings, the allowance and the order of the steps as they were.
- Once there's a starting flow, a valve that's new to the test is never refused, and a reading is taken only when just one valve has been shut since the last.
- A valve is in the count from when it's marked shut until it's marked reopened or taken back, and is never in it twice. Any shut valve can be marked reopened at any time.
- A test that's under way can finish exactly when no valve is shut. In a finished test, every valve that was marked shut is marked reopened.

Of return flows (tally.stet, scores.stet and way_back.stet):

- A return flow is due exactly when "On the way back" says, and is taken only then.
- Taking or correcting one changes no valve, reading or loss, and leaves the ranking as it was. Whether she can reopen a valve or finish never depends on one.
- Marking a valve still shut, or shutting a new one, discards just the return flows that "On the way back" names.
- The return loss, when there is one, and which rows are doubtful, are as it describes.
- The valves to warn of are those of the doubtful rows, in number order. The closing flow calls for a warning exactly when it's 200 L/h or more from the start, and for one of a dry street exactly when it's that far below. Putting those warnings in the banner and the header is only tested.

Of the ranking and the advice (scores.stet, advice.stet and words.stet):

- A drop is scored to every stretch that its valve cut off, and never to one that was already dry or that the valve doesn't feed. The latest reading goes to all the rest.
- The allowance for homes, the loss and the loss per km are the figures that "How it scores" describes, with each row's allowance rounded to a whole L/h. That the allowance starts at 1.7 is only tested.
- Once there's a starting flow, each stretch is ranked exactly once. The ranking follows loss per km, with ties in the order that they were cut off.
- Once a valve has its reading, the headline is "No sign of a leak" exactly when no row of the ranking has a loss and the flow didn't fall at a dry valve. The allowances then cover the whole starting flow.
- Once a valve has its reading, the banner gives the first of its six rules that applies, and picks the valve or the rows that the rule names. Putting those into the detail's words is only tested, and so is the choice between "still ahead" and "wasn't reached".
- She's never told to listen on a row that loses under 100 L/h, or less than the rest does, or whose flow rose.
- She's never told to listen on a doubtful row, and one is never picked for "So far".
- The dry valves to warn of are exactly those where the flow moved, in number order. Putting them into the warning's words is only tested.
- If any row loses 100 L/h or more, the headline is neither "No clear leak" nor "No sign of a leak".
- If just one row loses 100 L/h or more, a valve has cut it off, it isn't doubtful, and no fall at a dry valve exceeds its loss, she's sent there.

Of every tap, even on a button that's added later (app.stet, state.stet and notebook.stet):

- A valve is taken back, or marked still shut, only after she has confirmed a question that names it. The same goes for marking one reopened, unless she has already begun reopening.
- Nothing else takes a valve out of the count. A reading stays until it's corrected, its valve is taken back, its finished test is put away, or its test is scrapped.
- On a screen that's up to date, a reading or a return flow that's due, a correction and an allowance are kept as she gave them. Nothing else changes a test's allowance.
- A return flow is kept only with the reading that had exactly the same valves shut. It stays until it's corrected, a valve that joins the count discards it, its finished test is put away, or its test is scrapped.
- If another tab has changed the test since her screen showed it, a tap can add a valve to the count, and is otherwise refused.
- Her answer to "Take back valve 1?", "Have you reopened valve 1?", "Is every valve open?" or "Scrap this test?" is refused if the test has changed since the question appeared, whichever valve it names. That she's told so, and that no keypad opens, is only tested.
- A new test begins only once this one has finished or is scrapped. Putting a finished test away with **New test** keeps it, unless it was a practice or shut no valve.
- No test is scrapped until she has answered "Scrap it". It's then scrapped exactly if it has a starting flow, no valve is shut, and it's still the test that she was asked about, unchanged.
- Scrapping leaves a blank test that isn't a practice, and never changes, adds or removes an earlier test.
- No earlier test is changed or lost, and a real test that has its starting flow never turns into a practice.

### Where the proofs stop

- They take the district's table of lengths, homes and routes as given, and say nothing of a call that panics.
- The claims on taps rely on Stet's experimental model of a page, and on three small functions in state.stet that are only tested. `save` passes a change, and what her screen showed or she was asked about, to `Notebook.apply`, and the compiler checks that nothing else writes to the store. `is_reopening` reads the stage, and `is_count_known` whether the save is damaged.
- The claim on answers excuses a reopening once she has begun reopening, and a start once the count is known, since those need no question. That a question which is already up gets no such excuse is only tested.
- They know only the valves that she has tapped, and not which are really shut. The claims on taps don't cover the times in the valve log.
- They begin with the figure that the keypad hands over. Turning her keys into that figure is only tested.
- They don't cover what the browser keeps. "Kept", "stays" and "never lost" mean that no tap removes it. A full, cleared or damaged store can still lose a valve, a reading or the earlier tests, or undo a scrap, as "Limits" says.
- They don't cover what's drawn.

### Checked as the page runs

- A saved test is checked as it's read. If it has a valve twice, has readings that don't match its valves, has a return flow with no reading or whose next valve isn't reopened, or finished with a valve shut, the save counts as damaged. The count then shows as "?" until she says that every valve is open.

### Only tested

- When a reading or the next valve is due, which change each button asks for, the questions before a valve out of turn and after a damaged save, the notice to open a valve again, and that a tap that's refused says so.
- Where **Scrap this test** is and when it's disabled, that the first screen follows it, and that the next test opens on Valves.
- That the keypad opens for a return flow, that skipping changes nothing, and the questions' warnings of what would be discarded.
- That the district's routes form a tree, and that a practice's leak is found on any stretch, and is confirmed behind any valve.
- That the header never says "Every home has water" while the banner or a report says that a street may still be dry.
- All that's drawn: the count, the banner and its warnings, the name of a row of several streets, the lists, the map, the chart and the report, and that a figure below zero has a minus sign.
- That the count is the largest figure and stays in sight, and that the page's own buttons are at least 56 pixels each way, at three sizes of window. Each text with a digit in it is measured by its box, since a test can't read a font's size.
- The dates in the valve log, and that it fits at 360 wide with no sideways scrolling.
- That the valves stay in sight at 360 by 640 under a banner with every warning.
- That a test which was saved before there were return flows still opens.
- Reloading, two tabs, a tab that's out of date, a full or damaged store and the warning of each.
- Opening with no signal, and at each address while the host stalls or fails (test/weak-signal.mjs).
- That a glove's second bounce doesn't press whatever has just appeared. Taps are ignored for 350 ms after a valve is pressed, or the keypad, a question or that notice comes or goes.

No test covers keeping the screen on, or downloading the report when the clipboard refuses it.

## Stet's parts

It uses the starter's look, icons, dialog, tabs, toasts and relative_time, and extra/data_table for the report's ranking, valve log and return flows. It leaves these:

- **extra/data_table for the Ranking and Readings screens.** Their order is their meaning, and each row is a bar or one large button, so they're plain lists.
- **extra/undo.** A general Undo could take a shut valve out of the count. Each way back here names its valve and asks about it.
- **extra/zoomable.** The map fits the screen, and pinching is hard in gloves.
- **widgets/shortcuts.** The only keys are the keypad's own.
