# Reviews

## January 8, 2027, at 8ecab11

I used the built page in Chromium, with its clock set by hand. I tried:
- Calming by Pet and by a click, through a reload, on a 340 px phone and for Pip, with the month wound back.
- Double clicks on Remove, Undo after two removals, marks at 365 and 366 days, emptying the last page of marks, a name with markup and emoji, and nine languages.
- Killing the browser after a visit, a pet and Start over. Also a save cut short, full storage with one tab and with two, and a change of time zone while the page was open.
- Four practice people's months, a ten-year-old pup (Feed takes 0.4 s) and 60 meals a day for 41 days (4 s).
- 12,000 pups from generated diaries, against the rules on three days, habits 45 minutes apart, calming and being at the door when it said. All of those held.

### Bugs

Both start with dinner at 6:00 PM on February 24, 25 and 26, and today is Monday, March 1, 2027.

**1. Just after care, "Next it expects…" skips a visit that's due within 45 minutes.**
- Input: on those three days it also had a walk at 6:30 PM and bedtime at 10:30 PM. Press Feed at 6:00 PM.
- Right answer: it names the walk at 6:30 PM. That's on the clock, it hasn't come, and the pup goes to the door for it at 6:10. README.md says that the visit it names is the next.
- What it did: "Juniper is wolfing it down. Next it expects bedtime, at 10:30 PM." Someone who believes that leaves, and misses the walk. Anyone with two habits this close sees it every day.
- It can be a whole day out. With only a walk at 7:00 AM and a meal at 7:30, press Walk at 7:00. At 7:19 it still says "Next it expects a walk, on Tuesday at 7:00 AM", and at 7:20 it howls for breakfast. Pip does the same.

**2. Once a failed save's notice is dismissed, later visits are lost with no warning, even when there's room again.** This needs storage to have been full, so it's rare.
- Input: open two tabs, and fill the site's storage. In the first, press Walk at noon, and dismiss "Your changes couldn't be saved on this device." Free the storage. In the second, press Feed at 6:00 PM, and close it. In the first, press Tuck in at 10:00 PM, and Feed at 6:00 PM on Tuesday and Wednesday. Reload it.
- Right answer: the last three visits are saved, since there was room for them, or else the page says that they weren't. SPEC.md says that each is logged, and README.md gives only a calm as lost to full storage.
- What it did: it showed each as logged, with no notice, up to "Diary (7 visits)". After the reload it had 4, and all three were gone. One tab whose storage stays full also loses every later visit without another notice.

### For the owner to decide

I saw each of these. README.md or a claim allows them.
- **Should one meal count for two habits?** With meals at 6:00 and 7:40 PM, feed it at 6:10. That's also the 7:40 meal, 90 minutes early. So it naps through 7:40, says that it next expects Tuesday's dinner, and the away note has nothing. The clock still shows 7:40.
- **Should the away note count a visit that it slept through?** With a walk at 10:15 PM, tuck it in at 9:40. It never goes to the door, but at 11:01 the note says that it "hoped for a walk at 10:15 PM".
- **Is it all right for Start over to leave an earlier version's copy after a crash?** I killed the browser straight after Start over, and the old name and visit were back in storage, though not on the page. This is in README.md's limits.
- **Is it all right for the clock to lag after a change of time zone?** An open page kept London's time at its first tick in New York, and also when it was first shown again, and was right the second time. So it can be hours out for up to two minutes. A mouse click on Feed was logged at the right time, but a scripted click that came before any other event was logged at London's.

I also saw two usual times 85 minutes apart become one habit, which the owner has already chosen to keep.
