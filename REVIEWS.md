# Reviews

## 2027-01-08, of d1fa168

I played the built page in Chromium at 360 by 640, and not on a real phone.

- **Random nights.** About 5,000 random steps took in valves out of order, rises, corrections, take-backs, return flows, the allowance, reloads, scrapping and new tests. The count, the banner and its warnings, the ranking, the readings, the report's losses and the earlier tests all matched a separate model of the rules.
- **By hand.** I tried double taps by touch, two tabs, a full, cleared and damaged store, a killed browser, no signal, a clipboard that refuses, and 4,000 earlier tests, which load in about a second.

I found one bug, which needs two tabs.

### Bug: a question that's left up is applied to a later test

1. In tab A, start with 4.20, tap valve 1, and tap "Wrong valve". Leave "Take back valve 1?" up.
2. In tab B, enter the reading 4.00, reopen valve 1, skip the closing flow, finish, and tap "New test". Start with 9.20, and valve 1 gives 3.00. The count is 1, under "Listen on Larkfield".
3. In tab A, answer "It's open".

**The right answer** is to refuse it, or for the question to have gone. She was asked about a valve with no reading, in a test that's over. README.md says that once another tab has overtaken her screen, a tap can only add a valve to the count, and "Scrap it" is refused in just this case.

**What it did.** It took valve 1 out of the new test, and deleted the reading of 3.00 for good. Both tabs said "0 valves shut" and "Every home has water", with no notice, and a reload didn't change that. The dimmed screen behind the question had been showing the new test.

Two other questions do the same:

- **"Have you reopened valve 1?"**, left up in the same way, marks the new test's valve 1 reopened. The count is 0, and the readings end.
- **"Is every valve open?"**, left up after a damaged save and "Practice run", while tab B starts a real test at 9.20. "All open" then opens the keypad on "Correcting 9.20 m³/h", and what she enters replaces the real starting flow.

### For the owner to decide

README.md names these gaps, and each could hurt:

- **A scrap that can't be saved comes back.** Finish the short night, fill the store, and scrap the test. The warning speaks only of writing down valves. Ten minutes after there's room again, it still isn't saved, and a reload brings back "Listen on Quarry Close" with no sign that it was scrapped. "New test" would then file it for good.
- **Only the tab that couldn't save is warned.** With the store full, shut valve 1. A second tab says "0 valves shut" and "Every home has water". Once that tab has saved, the first doesn't save again even with room, and each counts only its own valves.
- **A closing flow can go unannounced.** If another tab enters it while "Have you shut valve 5?" is up, "It's shut" discards it, and the question never said so.

README.md doesn't name these, and I don't count them as bugs:

- **After the browser is killed, an older save shows first.** With two valves shut, the page said "0 valves shut" for 0.1 to 0.8 seconds, and then 2. A test that had just been scrapped showed for a moment too. Nothing was lost, even with a tap in that moment.
- **"Still ahead" or "wasn't reached"?** Start with 2.69, valve 1 gives 2.45, and shut valves 2 and 3 with no reading. README.md says that this ends the readings, which would make the headline "The worst wasn't reached". The page says "The worst is still ahead". That seems fair, since she can take valve 3 back, so it may be README.md that should change.

These limits, which you've already accepted, are as README.md gives them: cleared data counts 0, a bounce on a digit types it twice, and two tabs that save at once can lose a valve. A reload also dismisses "Open valve 5 again", as it says.

## 2027-01-08, of 70e5d51

This review looked where the one above didn't. The code is the same, so that review's bug is still open. I played the built page in Chromium, and not on a real phone.

- **What's drawn.** For 400 random saved nights, the map, the chart, the valves' flags, the homes without water and the tables of the copied report all matched a separate model.
- **The phone.** I tried a stalled connection, a failing host, a subfolder, plain HTTP, blocked storage, the Back button, a frozen tab, a clock that goes back, and a new build in mid-test with the old one still open. The page held its screen lock while a valve was shut, took it again after being hidden or reloaded, and let go at 0.
- **Hands and screens.** I compared one tap with two on 83 buttons across 16 states, at two sizes. I also tried a long press, a keyboard, a held Enter, text at 150%, and windows from 320 wide to sideways.

I found two bugs. Neither loses anything that's saved.

### Bug: on a weak signal, the page doesn't open if its address ends in index.html

1. Serve the built site, and open it at `/index.html`. Start with 2.69, and valve 1 gives 2.45. Wait five seconds and reload, so that the page has its offline copy.
2. Make the server take connections and not answer, as on one bar of signal.
3. Reload, or leave the page and open that address again.

**The right answer** is the saved page, with "1 valve shut", in a few seconds. The page is meant to open in a street with no signal, and it's her only record of what's shut. The same steps at `/` take 3 seconds.

**What it did.** The reload hadn't finished after 130 seconds, and a fresh visit had shown nothing after 200, when I stopped waiting. If the server answers 503 instead, she gets its error page, where `/` shows the tally. With connections dropped outright, both addresses open, so a trial with no signal at all wouldn't show this.

### Bug: a wobble at one dry valve hides a large fall at another

Start with 5.00. Valve 3 gives 2.00, valve 1 gives 1.99, and valve 2 gives 0.80. Valves 1 and 2 were both dry already.

**The right answer** has a warning that names valve 2, where 1,190 L/h stopped. README.md says of a dry valve that "the banner warns if the flow moved", and that fall is in no row of the ranking. If valve 1 gives 2.00 instead, the banner does name valve 2.

**What it did.** Under "Listen on Beacon Hill and 2 beyond it", the only warning is "The flow moved at valve 1, which should have been dry." That's the valve that moved by 10 L/h, which she'd take for meter noise. Nothing warns of valve 2. It's the same if valve 1 gives 2.01, and the report of that night also warns only of valve 1.

### For the owner to decide

- **The valve log has no dates.** Shut valve 1 at 1:00 AM on 8 January, and finish. The next night, mark it still shut, and reopen it at 1:10 AM. The report says "Valve 1: shut 1:00 AM, reopened 1:10 AM", under 8 January, so a day without water reads as ten minutes.
- **"Have you shut valve 5?" can go unanswered.** Escape or a reload dismisses it, and the page says "Every home has water" with no notice. README.md gives this limit only for "Open valve 5 again".
- **A bounce on the allowance moves it twice,** from 1.7 to 1.9. README.md gives this limit only for digits.
- **At a desk, Enter can type a digit.** Click the keypad's 2, type ".4", and press Enter. The figure becomes 2.42, and isn't saved. After a click on the map's background, typing does nothing.
