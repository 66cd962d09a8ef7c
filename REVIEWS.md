# Reviews

Bugs 1 to 4 have been fixed, and the owner has answered all eight questions. README.md says what holds today.

## January 8, 2027, at 8ecab11

I used the built page in Chromium, with its clock set by hand. I tried:
- Calming by Pet and by a click, through a reload, on a 340 px phone and for Pip, with the month wound back.
- Double clicks on Remove, Undo after two removals, marks at 365 and 366 days, emptying the last page of marks, a name with markup and emoji, and nine languages.
- Killing the browser after a visit, a pet and Start over. Also a save cut short, full storage with one tab and with two, and a change of time zone while the page was open.
- Four practice people's months, a ten-year-old pup (Feed takes 0.4 s) and 60 meals a day for 41 days (4 s).
- 12,000 pups from generated diaries, against the rules on three days, habits 45 minutes apart, calming and being at the door when it said. All of those held.

### Bugs

Both start with dinner at 6:00 PM on February 24, 25 and 26, and today is Monday, March 1, 2027.

**1. Just after care, "Next it expects…" skips a visit that's due within 45 minutes.**
- Input: on those three days it also had a walk at 6:30 PM and bedtime at 10:30 PM. Press Feed at 6:00 PM.
- Right answer: it names the walk at 6:30 PM. That's on the clock, it hasn't come, and the pup goes to the door for it at 6:10. README.md says that the visit it names is the next.
- What it did: "Juniper is wolfing it down. Next it expects bedtime, at 10:30 PM." Someone who believes that leaves, and misses the walk. Anyone with two habits this close sees it every day.
- It can be a whole day out. With only a walk at 7:00 AM and a meal at 7:30, press Walk at 7:00. At 7:19 it still says "Next it expects a walk, on Tuesday at 7:00 AM", and at 7:20 it howls for breakfast. Pip does the same.

**2. Once a failed save's notice is dismissed, later visits are lost with no warning, even when there's room again.** This needs storage to have been full, so it's rare.
- Input: open two tabs, and fill the site's storage. In the first, press Walk at noon, and dismiss "Your changes couldn't be saved on this device." Free the storage. In the second, press Feed at 6:00 PM, and close it. In the first, press Tuck in at 10:00 PM, and Feed at 6:00 PM on Tuesday and Wednesday. Reload it.
- Right answer: the last three visits are saved, since there was room for them, or else the page says that they weren't. SPEC.md says that each is logged, and README.md gives only a calm as lost to full storage.
- What it did: it showed each as logged, with no notice, up to "Diary (7 visits)". After the reload it had 4, and all three were gone. One tab whose storage stays full also loses every later visit without another notice.

### For the owner to decide

I saw each of these. README.md or a claim allows them.
- **Should one meal count for two habits?** With meals at 6:00 and 7:40 PM, feed it at 6:10. That's also the 7:40 meal, 90 minutes early. So it naps through 7:40, says that it next expects Tuesday's dinner, and the away note has nothing. The clock still shows 7:40.
- **Should the away note count a visit that it slept through?** With a walk at 10:15 PM, tuck it in at 9:40. It never goes to the door, but at 11:01 the note says that it "hoped for a walk at 10:15 PM".
- **Is it all right for Start over to leave an earlier version's copy after a crash?** I killed the browser straight after Start over, and the old name and visit were back in storage, though not on the page. This is in README.md's limits.
- **Is it all right for the clock to lag after a change of time zone?** An open page kept London's time at its first tick in New York, and also when it was first shown again, and was right the second time. So it can be hours out for up to two minutes. A mouse click on Feed was logged at the right time, but a scripted click that came before any other event was logged at London's.

I also saw two usual times 85 minutes apart become one habit, which the owner has already chosen to keep.

## January 8, 2027, again, at de54b89

The code is the same, so I looked where the review above didn't. I used the built page in Chromium, with its clock set by hand, and tried:
- Routines lived a day at a time for over two weeks: a second meal on most days, a missed dinner, and a walk once a week.
- 600 generated routines, each followed by four days away. The away note had every wait and no others, and 91 minutes after the last visit, "Next it expects…" was within 45 minutes of the first wait.
- Double taps on a phone, double clicks on a dialog's buttons that lie over Walk and Tuck in, a held Enter on Remove, and dates typed a key at a time.
- Going Back to a cached page after another tab's care or Start over, a frozen tab, blocked storage, a damaged save, and killing the browser after a removal and a mark.
- The howl's sound in a hidden tab, the practice slider by keyboard, a whole month at Trot (three and a half minutes), and time zones from -11 to +14, with half and quarter hours.

### Bugs

Both start on Monday, March 1, 2027.

**3. One meal can wipe out a settled dinner habit at once, and one missed dinner then keeps it away for two weeks.** It takes an earlier meal on some days, up to 90 minutes before dinner.
- Input: dinner came at 6:00 PM on all ten weekdays from February 15 to 26. A snack came at 4:40 PM on seven of them: the 15th, 17th, 18th, 22nd, 23rd, 24th and 26th. The clock shows both, with 6:00 PM "seen on 10 days". Press Feed at 4:40 PM, and miss that evening's dinner.
- Right answer: on Tuesday it's still at the door at 6:00 PM. SPEC.md says that it "adjusts slowly when your habits change", and the page says "Old habits fade slowly". The owner chose one habit for two times this close "so that a moving dinner drifts", but here it goes back and forth between two habits and one.
- What it did: at the press, both habits became one at 5:02 PM. At 6:00 on Tuesday it was napping, and said "You're usually away now", though dinner had come at that minute on nine of the last ten weekdays.
- I then fed it at 6:00 on every weekday, with the snack on March 3, 5, 8, 10, 11, 12 and 15. It napped through all ten of those dinners. On March 16 the 6:00 habit was suddenly back, "seen on 10 days".
- With no dinner missed, the 6:00 habit still leaves the clock at Monday's snack, and comes back when you press Feed at 6:00.

**4. A damaged save can bring back an out-of-date pup, which the page calls a new one.** This is rare, since it also needs a pup that was carried over from an earlier version.
- Input: the earlier version's save has dinner at 6:00 PM on February 24, 25 and 26. Open the page, and press Walk and Tuck in, which makes 5 visits. Leave the page, cut the last 20 characters off the new save in local storage (its key ends in ":unsent/dinnertime-wolf"), and open it again.
- Right answer: a new pup with no visits, as the warning says, or else a warning that this is an older copy without the later visits.
- What it did: it said "The pup saved in this browser couldn't be read, so this is a new one", above the pup as it was before the carry-over, with its dinner habit and "Diary (3 visits)". Feed then added to that old diary.

### For the owner to decide

I saw each of these. README.md allows them, or doesn't say.
- **Should a weekly visit be called a habit, if the pup will never wait for it?** Feed it every weekday, and walk it at noon on Mondays. From the third Monday, each walk says "It's a habit, seen on 3 days". By Tuesday it's a hunch again, since only ten weekdays are remembered. So every Monday at noon it naps, and says "You're usually away now". The page promises "Three days make a habit".
- **Should your own pup's howl be heard while Practice month is showing?** With the sound on, it's heard from a hidden tab. But with Practice month showing, only the tab's title changes, and the howl plays when you go back to My pup.
- **Is it all right for a frozen tab's Undo to outlast Start over?** I removed a bedtime and froze that tab. In another, I started over and pressed Walk. Undo in the first then gave the new pup the old bedtime. It all has to happen within ten seconds, and it's in README.md's limits.
- **Should the page say something if the device's clock has been reset to 1970?** At five past midnight UTC on January 1, 1970, it's still 1969 in New York, and the page there is blank. Nothing was lost, and it opened once the clock was right.

I also saw it howl for a dinner that it had just had, when the clocks went back and after moving a time zone west. The owner has already chosen to keep that.
