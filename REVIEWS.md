# Reviews

## 2027-01-08, at 2b99ca8 (after the water break)

One small bug. I found no wrong stage, total, plan, break or promise, no panic, and no work lost without a warning.

### What I tried

All of it was on the built page, in Chromium.

- The ticket's seven cases, and other text in "Water break", such as blank, -5 and 1e1.
- 522 random boards, against a brute-force model written for this review: stages, totals, the best plan, the break's place and "Uses". I logged their 925 booked evenings on the page, each on its day, and every promise was kept. These boards had many ties, pins, absences and unsorted logs.
- Double clicks, Undo with a form open, dragging cards and the slider, odd names and dates, the logbook's search, three time zones, and a form left open over midnight.
- Backups that were cut short, doubled or old, replacing the board and getting it back, unreadable boards, and a full storage with two tabs.
- Large boards with 20 evenings. A tick on the Run-up tab takes under a second with 30 dancers and 600 rehearsals, and 3 seconds with ten routines of 40 parts each.

### Bug: "Time in the hall" can show a time that isn't the evening's

**Input.** Use a touch screen (I used Chromium's touch emulation), with the sample on March 1, 2027. Book March 1 for 150 minutes, and go to the Board. Drag the slider in "Next rehearsal" down and back to 150, and let go. Tap "Log this rehearsal" and "Save rehearsal".

**Right answer.** The slider says 90 min. Logging removes the booking, so the panel has its own time again (README.md, The run-up). That's what it shows if the slider wasn't touched.

**What it did.** It still says "150 min", above "Nothing fits. The shortest practice takes 130 minutes." The plan is for 90 minutes, so the captain is told that 130 doesn't fit in 150.

Undo shows it too. On the sample, drag the slider to 200 and let go, then drag it away and back to 200, and tap Undo. It says "200 min" above "Uses 80 of your 90 minutes". With a mouse, Ctrl+Z does the same.

What's saved is right. On a touch screen the wrong time stays through other taps, and goes if you leave the Board and return. With a mouse, it goes when the slider loses the focus.

### For the owner to decide

These keep to README.md, but could hurt a captain. Each starts from the sample, on March 1, 2027.

1. **Should a routine move to Ready when none of its cast came?** Log a rehearsal of Kwaito Sunday, all sharp. The plan then has its "5 run-throughs, then on to Ready". Press "Log this rehearsal", untick Naledi, Lerato and Kagiso, and save. Its three parts all say "Not logged", but "Move to Ready" stays chosen, so its 3:00 joins the total.
2. **Should any new rehearsal remove that day's booking, without saying so?** Book March 1 for 120 minutes and March 4 for 60. Log a morning run of Two Hats by "Log a rehearsal". Tonight's booking goes, and the promise falls from 18:35 to 15:35. The page only says "Saved. Ready time stays at 8:05."
3. **Should the run-up look ahead?** Since it doesn't:
   - More time can lower the promise. With the show on March 12 and a 10-minute break, book March 1 for 60 minutes and March 7 for 45. The promise is 12:30. Make March 1 75 minutes, and it's 11:05.
   - An evening can go to a routine that no later one can finish. With a 10-minute break and the finale at 8:30, book March 1 to 4 for 90 minutes each. March 2 all goes to the finale's drills. March 3 and 4 are empty, since its 85 minutes of run-throughs and the break don't fit.
   - With the show on March 22, book March 2 for 240 minutes and March 4 for 120. March 4 says "Every routine is ready. Sharp sharp!", under a promise of 0:00.
4. **Should a routine that's left out only for its break say so, even when others fit?** With a 30-minute break, the finale at 14:00 and 240 minutes in the hall, it "needs 220 min". It's never proposed, and nothing says why.
5. **Should a tab that couldn't save be able to catch up?** Log a rehearsal while the storage is full. Make room, and log another in a second tab. The first tab keeps its own board, and warns at its next change that it can't save. Each tab now has a rehearsal that the other lacks, and restoring either's backup drops one.
6. **Should replacing the board offer a backup first?** After "Start an empty board" and a reload, Undo is off and the old board is gone. Likewise, only the latest of two unreadable boards can be downloaded.

### What README.md called proved

I made two slips in a scratch copy, and all 262 claims were still proved. One gave every booked evening just 15 minutes whenever a break was set. The other dropped the routines that are waiting for dancers from a booked evening's list. The page has neither fault, but README.md read as if both were ruled out.

## 2027-01-08, at 90cb5d7 (a second look at the same code)

Two bugs. The first puts a wrong rehearsal in the log, but takes two tabs. The second is small. The slider's bug above hasn't been fixed either.

### What I tried

All of it was on the built page, in Chromium. I left out the plan's arithmetic, which the review above checked.

- 3,000 random clicks, taps and keys, with the date moving on. After 362 of the changes I compared the page with a second tab and with a fresh load, and they always agreed. Nothing panicked, and only the log's own controls changed it.
- Undo and then a new change in one tab, under a form that's open in another.
- 300 backups with one value changed. The 148 that were accepted all showed every screen, and reloaded.
- The logbook's pages, order and search, and correcting and deleting in it. "Who knows what", with names that sort alike.
- Dates typed key by key, short and long years, repeated Escapes, Back with a form open, and returning to a page that another tab had changed.
- Six browser languages, blocked storage, forced colors, and long names on a phone.
- 16 dancers and 450 rehearsals on a processor slowed four times. Ticking, searching and correcting each took under a second.

### Bug 1: a rehearsal of one routine can be logged as another's, which then counts as ready

**Input.** Start from the sample, on March 1, 2027.

1. In one tab, add a routine "Gumboot", with the length and parts that the form suggests.
2. In a second tab, press "Log a rehearsal" and add Gumboot. Give Left, Lead and Right to Thabo, Lerato and Sipho, choose "Move to Ready", and leave the form open.
3. In the first tab, press Undo, and add a routine "Train Surfer" in the same way.
4. In the second tab, the form looks just as it did, and still says Gumboot. Press "Save rehearsal".

**Right answer.** The form is refused, since another tab has removed its routine. It is refused if step 3 stops after Undo. Nobody has run Train Surfer, so it stays in Learning and the total stays at 8:05 (SPEC.md: a routine is ready only when its dancers have practiced it).

**What it did.** It said "Saved. Ready time goes from 8:05 to 11:05." The logbook has three sharp runs of Train Surfer, which is now in Ready. The total is still 11:05 after a reload.

Adding Gumboot to a correction goes the same way, and so does a dancer. Add Mpho, and give her Taxi Rank's Driver in the second tab's form. Undo, and add Lindiwe. The form swaps the name without a word, and saves Lindiwe as having come and run Driver, for a total of 11:25.

### Bug 2: two names can look exactly alike

**Input.** On the sample, add a dancer "Thabo M", and then "Thabo", two spaces and "M". A no-break space does it too. Or add a routine "Two Hats" with two spaces.

**Right answer.** The second is refused, since a name is "taken by what can be seen of it" (README.md), and the page draws those spaces as one. README.md's list of what the check ignores doesn't mention spaces inside a name.

**What it did.** It accepted them. "Who's in the show?" and "Who came" each have two of "Thabo M", and the board has two cards called "Two Hats". In the rehearsal form, nothing tells them apart.

### For the owner to decide

These keep to README.md, but could hurt a captain. Each starts from the sample, on March 1, 2027.

1. **Should the plan use the card's cast when that's as quick, or else say whom it means?** Log Kwaito Sunday with Zanele on Echo, all sharp. Its card now has Zanele, and "Next rehearsal" says only "5 run-throughs, then on to Ready". But "Log this rehearsal" has Naledi on Echo. A captain who ran the card's cast, and saves the form as it stands, refreshes the wrong dancer.
2. **Should last night's plan still be there in the morning?** Book March 1 for 180 minutes and March 2 for 60, and come back on March 2 to log the first. Its plan is gone, and nothing says that it was never logged. "Log this rehearsal" has March 2's plan, so the finale's cast has to be entered from memory.
3. **Should dragging a card forward ever lower its mark?** Taxi Rank is marked Ready, and has slid to Learning. Drag it to Cleaning. It slides back, and is now marked Cleaning, as a message says. Ticking Bongani in then gives 12:15, where it gave 15:35.
4. **Should a dancer who has left be able to come back?** Remove Naledi, reload, and add her again. She knows no part, so the total stays at 2:45, down from 8:05. Correcting February 27 then lists two Naledis.
5. **Should long names be shown whole?** The page asks for an initial to tell namesakes apart, but "Nonhlanhla M" and "Nonhlanhla K" are both "Nonhlanhl…" in "Who's in the show?", even on a wide screen. On a phone 390 pixels wide, a routine's name of 47 characters makes the rehearsal form scroll sideways.
6. **Should the logbook's search find text just as it's shown?** "Feb 20" finds all four rehearsals, since "2027" has a 20 in it. "Sipho: Left" finds none, though three show it.
