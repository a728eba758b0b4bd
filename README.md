# Night Step Test Tally

This page helps a water technician find the street that's leaking, and counts the valves that she still has to reopen. It runs in a phone's browser, with no server.

Water enters a district through one meter. At night few people use any, so much of what the meter shows may be leaking away. In a *step test*, the technician shuts the valves one by one from the far end, while a colleague calls out the meter's *reading*. Each valve cuts off a length of main, which is called a *stretch*, and the *drop* in the reading is what that stretch was taking. Its homes are expected to use a little, which is their *allowance*, and what's left is its *loss*. She then listens for the leak where the most is lost for the length of pipe.

The district, Heron Reach, is invented. The page is written in Stet, whose pages are experimental, and it has been tried only in Chromium, and not on a real phone.

## Running it

    stet run --watch    # serves the page, and prints its address
    stet prove          # proves the claims
    stet test --scripts # runs the tests, which need Chromium and node

To try it at a desk, tap **Practice run**. That hides a leak on a random street, and a pretend colleague calls out the readings.

## A short night

Readings are in cubic metres an hour (m³/h), and losses are in litres an hour (L/h). A cubic metre is 1,000 litres. After typing each figure, tap **Save reading**.

1. With every valve open, tap **Start the test**, and type the *starting flow*, 2.69. The banner above the valves says "Nothing scored yet".
2. Shut valve 1, tap it, and type 2.45. The header says "1 valve shut" and "38 homes without water". The banner says "The worst is still ahead" and "1,495 L/h is lost in the 8 stretches not cut off. So far: Larkfield, 175 L/h." Larkfield's drop was 240 L/h, and its homes are allowed 65 of that.
3. Shut valve 2, tap it, and type 1.00. The banner says "Listen on Quarry Close" and "Losing 1,409 L/h along 180 m of main."
4. Tap **Ranking** to see the working. Quarry Close is first, at 7,828 L/h per km, from "1,450 L/h, less 41 for 24 homes, over 180 m".
5. Tap **Valves**, and then **Start reopening**. Open valve 2, tap it, and type the flow that comes back, 2.43. The banner adds "Confirmed: 1,389 L/h on the way back."
6. Open valve 1, tap it, and type 2.68. The header says "0 valves shut" and "Every home has water".
7. Tap **Finish the test**, **See the report** and **Copy as text**. You get this, with your own date and times:

```
Step test of Heron Reach, Mar 2, 2027, 2:00 AM
Listen on Quarry Close. Losing 1,409 L/h along 180 m of main. Confirmed: 1,389 L/h on the way back. The starting flow was 2.69 m³/h. The closing flow was 2.68 m³/h. Each home was allowed 1.7 L/h.

Losses, worst first
Quarry Close: 1,409 L/h, 7,828 per km. Return loss 1,389 L/h
Larkfield: 175 L/h, 417 per km. Return loss 185 L/h
7 stretches not cut off: 85 L/h, 24 per km

Valve log
Valve 1: shut 2:00 AM, reopened 2:15 AM, flow 2.45
Valve 2: shut 2:05 AM, reopened 2:10 AM, flow 1.00

Return flows, m³/h
After valve 1: 2.45 out, 2.43 back
Starting flow: 2.69 out, 2.68 back
```

If you slip, **Readings** lets you take back the latest valve, or correct any figure, even after the finish. **New test** puts a finished test away, and the first screen lists it under "Earlier tests".

## The rules, and which are proved

A *proved* rule must always hold, and Stet has shown that it does for every input and every tap, within the bounds under "Where the proofs stop". A rule that's *only tested* has been tried on examples, some of them random. In short, the count, the arithmetic and the choice of street are proved. What the page draws, and what the browser keeps, are only tested.

### Valves

These are proved:

- Once there's a starting flow, a valve that's new to the test is never refused. It's in the count, just once, from when it's marked shut until it's marked reopened or taken back.
- A valve is taken back, or marked still shut after a mistaken reopening, only once she has confirmed a question that names it. So is one marked reopened, unless she has begun reopening.
- Any shut valve can be marked reopened at any time. A test that's under way can finish exactly when no valve is shut, and a finished test has none shut.
- Shutting a valve, reopening one, marking one still shut and finishing change no score, reading or allowance, nor the order of the steps.

These are only tested:

- The next valve has a ring round it. If she taps one out of turn, or after the finish, the page first asks whether it's shut.
- Before there's a starting flow, a valve that she taps isn't counted. A notice tells her to open it again, and stays until she dismisses it.

### Readings and the ranking

A reading runs from 0 to 999.99. A *dry valve* is one that had no water when it was shut. *The rest* is the row of several stretches that are still on supply.

These are proved:

- The drops plus the latest reading equal the starting flow. A reading or a correction is kept as she gave it. Its step is flagged exactly when it rose, which counts as a drop below zero.
- A reading is taken only when just one valve has been shut since the last, and none is reopened. It stays until it's corrected, its valve is taken back or its test ends. A correction changes no score but the two on either side of it.
- A drop is scored to all the stretches that its valve cut off, as one row, and to no other. A dry valve has no row. The latest reading goes to whatever is still on supply, so each stretch is ranked exactly once.
- A row's loss is its drop less its homes' allowance, which is rounded to a whole L/h. A test's allowance stays as she set it.
- Rows rank by loss per km, to the nearest L/h, and any loss counts as at least 1. Ties stay in the order that they were cut off.

These are only tested:

- The allowance starts each test at 1.7 L/h a home, and Ranking sets it from 0 to 9.9.
- Shutting a valve before the last has its reading holds up the readings, until it's opened and taken back.
- The district's mains form a tree, and a practice's leak is found on any stretch, and confirmed behind any valve.

### Return flows

A *return flow* is what the meter shows on the way back, and each reading may have one. The starting flow's is the *closing flow*.

These are proved:

- A return flow is due exactly while the test is unfinished, some valve is marked reopened, the shut valves are just its reading's, and that reading has none. It's taken only then, and is kept as she gave it.
- Taking or correcting one changes no valve, reading or loss, nor the ranking. Reopening and finishing never depend on one.
- Marking a valve still shut discards every return flow that was taken without that valve in the count, even from before it was first shut. Shutting a new valve discards only the closing flow. Otherwise one stays until it's corrected or its test ends.
- A row's *return loss* is the return flow before its step, less the one after, less its homes' allowance. The latest reading stands in if it has no return flow. If either is missing, or the row is still on supply, there's no return loss.
- A row is *doubtful* exactly if its loss is at least 100 L/h and its return loss is under 100.

These are only tested:

- If reopening a valve makes a return flow due, the keypad opens. After **Skip**, **Enter flow** brings it back for as long as the flow is due.
- A question says how many return flows its answer would discard.
- A return flow has a reading's range, but is never flagged as a rise, and stays out of the chart and the totals on Readings. Ranking gives each return loss, and marks the doubtful rows.

### The banner

A loss is worth a walk from 100 L/h, so a smaller one shows only in the ranking. *The street* is the highest row, other than the rest, that's worth a walk and isn't doubtful. It's proved that once a valve has its reading, the banner gives the first of these headlines that applies, and picks the valve or rows that it names:

1. **A drop isn't explained** applies if the largest fall at a dry valve is at least 100 L/h, and is more than each row's loss. It names that valve, or on a tie the one that was shut first.
2. **The worst is still ahead** applies if the rest is worth a walk, and there's no street, or the rest ranks above it or loses more L/h. Any street is named after "So far".
3. **Listen on** names the street, if there is one.
4. **A drop didn't come back** is about the highest doubtful row, if there is one.
5. **No clear leak** applies if any row has a loss, or the flow fell at a dry valve.
6. **No sign of a leak** applies otherwise, and the allowances then cover the whole starting flow.

These are proved too:

- She's never told to listen on a row whose flow rose, or that loses less than the rest.
- If just one row is worth a walk, a valve has cut it off, it isn't doubtful, and no fall at a dry valve exceeds its loss, she's sent there.
- The valves to warn of are exactly the dry ones where the flow moved, and those of the doubtful rows, each in number order.
- A closing flow calls for a warning exactly when it's 200 L/h or more from the start. If it's that far below, a street may still be dry.

These are only tested, as is the wording of each detail and warning:

- Once a valve has been reopened or the test has finished, the second headline reads **The worst wasn't reached**. A valve that was shut too soon doesn't change it.
- If the street has a return loss, the detail gives that after "Confirmed".
- The first warning is that the headline's row follows a rise, and so may be overstated. Those of dry valves, doubtful rows and the closing flow follow, in that order.
- The map, the chart and Ranking mark a street only while she's told to listen on it.
- While the banner or an open report says that a street may still be dry, the header says so too, in place of "Every home has water", and turns amber. Its warnings of a damaged or failed save come first.

### Ending a test

These are proved:

- A test ends only by **New test**, once it has finished, or by being scrapped. **New test** keeps it, unless it was a practice or shut no valve.
- No test is scrapped until she has answered "Scrap it". One that has its starting flow can then be scrapped exactly if no valve is shut. It goes for good, and leaves a blank test that isn't a practice.
- No earlier test is ever changed or lost, and scrapping adds none. A real test that has its starting flow never turns into a practice.

These are only tested:

- **Scrap this test** is at the foot of Readings. While a valve is shut it's disabled, and a line above it says why. The first screen follows it in every tab, and the next test opens on Valves.
- The report and the list of earlier tests follow the banner, whenever the test was saved. The report gives each row's loss, loss per km and return loss, marks the doubtful rows, and gives every return flow, or says that no closing flow was taken.
- A report is dated by its first valve, or by its finish if it shut none. Its valve log gives when each valve was shut and reopened. A time on another day, by the phone's calendar, has its date too, on screen and as copied.

### Other tabs

Another tab may change the test after her screen has shown it, or while a question is up. It's proved that her tap or answer can then add a valve to the count of the test as it now stands, and is otherwise refused, whatever the rules above would allow. A test that has been put back exactly as it was counts as unchanged.

It's only tested that a refusal opens no keypad, and that she's told of it, as in "That wasn't saved. Another tab has changed the test."

### Saving, and the phone

These are only tested:

- Everything is saved on the phone as she goes. A test that was saved before there were return flows opens with none.
- If the phone can't save, a warning stays beside the count until a later change is saved, and the browser asks before a reload.
- A save is checked each time that it's read. It counts as damaged if a test has a valve twice, has readings that don't match its valves, has a return flow with no reading or whose next valve isn't reopened, or finished with a valve shut. The count then shows "?" until she says that every valve is open.
- After one visit, the page opens with no signal, or in about three seconds if its host stalls or fails. That holds in any folder, with or without index.html.
- The count is the largest figure and stays in sight, and the page's own buttons are at least 56 pixels each way, at three sizes of window. A test can't read a font's size, so it measures each text's box.
- At 360 by 640, the valve log fits, and all eight valves stay in sight. A banner that doesn't fit scrolls, and its foot glows while there's more to read.
- A glove may tap twice, so taps are ignored for 350 ms after a valve is pressed, or the keypad, a question or the notice comes or goes.
- A figure below zero has a minus sign.

Two things are neither proved nor tested. The page asks to keep the screen on while a valve is shut, and it downloads the report if the clipboard refuses it.

### Where the proofs stop

- They take the district's table as given, and say nothing of a call that panics or of the times in the valve log.
- They know only which valves she has tapped, and begin with the figure that the keypad hands over. Which change each button asks for, and when the page asks for a reading, are only tested.
- "Kept", "stays" and "never lost" mean that no tap removes it. The browser can still lose it, as "Limits" says.
- The claims on taps rely on Stet's experimental model of a page, and on three small functions in state.stet that are only tested: `save`, `is_reopening` and `is_count_known`. The compiler checks that only `save` writes to the store.
- They excuse a reopening once she has begun reopening, and a start once the count is known, since those need no question. That a question which is already up gets no such excuse is only tested.

## Limits

- There's no sideways layout. On a small phone, a long banner pushes the buttons below the valves out of sight, so she scrolls to them.
- A glove's bounce types a digit twice, and moves the allowance twice.
- At a desk, Enter repeats a digit that was just clicked, and after a click on the map's background, typing does nothing.
- Escape or a reload drops any question, even "Have you shut valve 5?", and the notice to open a valve again.
- If two tabs save within a few milliseconds, one change may be lost. A question doesn't warn of discarding a return flow that another tab has saved since it appeared.
- Only the tab that couldn't save is warned, and other tabs don't count its valves. Once another has saved, it saves nothing more even with room, and keeps its own count and its warning.
- A reload loses what wasn't saved, so it can bring a scrapped test back with no sign that it was scrapped.
- After the browser is killed, an older save may show for up to a second before the latest comes back.
- If the browser's data is cleared, the count is 0 with no warning. A damaged save takes the earlier tests off the page too.

## The code

It's all in site/src, where each .tests file is named for its subject. tally.stet records one test, and notebook.stet has every change that a tap can make. scores.stet, way_back.stet and advice.stet work out where to listen, and verdict.stet puts that into words for banner.stet and report.stet. taps.stet handles each tap, state.stet saves it, and app.stet has the claims that bind them all. counter.stet draws the header.

The page uses Stet's starter look, icons, dialog, tabs, toasts and relative_time, and extra/data_table for the report. It leaves these parts:

- Ranking and Readings don't use **extra/data_table**, since their order is their meaning, and each row is a bar or one large button.
- It has no **extra/undo**, since a general Undo could take a shut valve out of the count.
- The map doesn't need **extra/zoomable**, since it fits the screen, and pinching is hard in gloves.
- It has no **widgets/shortcuts**, since the only keys are the keypad's own.
