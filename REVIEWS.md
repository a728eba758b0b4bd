# Reviews

## 2027-01-08, of d1fa168

I played the built page in Chromium at 360 by 640, and not on a real phone.

- **Random nights.** About 5,000 random steps took in valves out of order, rises, corrections, take-backs, return flows, the allowance, reloads, scrapping and new tests. The count, the banner and its warnings, the ranking, the readings, the report's losses and the earlier tests all matched a separate model of the rules.
- **By hand.** I tried double taps by touch, two tabs, a full, cleared and damaged store, a killed browser, no signal, a clipboard that refuses, and 4,000 earlier tests, which load in about a second.

I found one bug, which needs two tabs.

### Bug: a question that's left up is applied to a later test

1. In tab A, start with 4.20, tap valve 1, and tap "Wrong valve". Leave "Take back valve 1?" up.
2. In tab B, enter the reading 4.00, reopen valve 1, skip the closing flow, finish, and tap "New test". Start with 9.20, and valve 1 gives 3.00. The count is 1, under "Listen on Larkfield".
3. In tab A, answer "It's open".

**The right answer** is to refuse it, or for the question to have gone. She was asked about a valve with no reading, in a test that's over. README.md says that once another tab has overtaken her screen, a tap can only add a valve to the count, and "Scrap it" is refused in just this case.

**What it did.** It took valve 1 out of the new test, and deleted the reading of 3.00 for good. Both tabs said "0 valves shut" and "Every home has water", with no notice, and a reload didn't change that. The dimmed screen behind the question had been showing the new test.

Two other questions do the same:

- **"Have you reopened valve 1?"**, left up in the same way, marks the new test's valve 1 reopened. The count is 0, and the readings end.
- **"Is every valve open?"**, left up after a damaged save and "Practice run", while tab B starts a real test at 9.20. "All open" then opens the keypad on "Correcting 9.20 m³/h", and what she enters replaces the real starting flow.

### For the owner to decide

README.md names these gaps, and each could hurt:

- **A scrap that can't be saved comes back.** Finish the short night, fill the store, and scrap the test. The warning speaks only of writing down valves. Ten minutes after there's room again, it still isn't saved, and a reload brings back "Listen on Quarry Close" with no sign that it was scrapped. "New test" would then file it for good.
- **Only the tab that couldn't save is warned.** With the store full, shut valve 1. A second tab says "0 valves shut" and "Every home has water". Once that tab has saved, the first doesn't save again even with room, and each counts only its own valves.
- **A closing flow can go unannounced.** If another tab enters it while "Have you shut valve 5?" is up, "It's shut" discards it, and the question never said so.

README.md doesn't name these, and I don't count them as bugs:

- **After the browser is killed, an older save shows first.** With two valves shut, the page said "0 valves shut" for 0.1 to 0.8 seconds, and then 2. A test that had just been scrapped showed for a moment too. Nothing was lost, even with a tap in that moment.
- **"Still ahead" or "wasn't reached"?** Start with 2.69, valve 1 gives 2.45, and shut valves 2 and 3 with no reading. README.md says that this ends the readings, which would make the headline "The worst wasn't reached". The page says "The worst is still ahead". That seems fair, since she can take valve 3 back, so it may be README.md that should change.

These limits, which you've already accepted, are as README.md gives them: cleared data counts 0, a bounce on a digit types it twice, and two tabs that save at once can lose a valve. A reload also dismisses "Open valve 5 again", as it says.
