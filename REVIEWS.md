# Reviews

## 9 January 2027, at 22e29f8

I read the rules and every screen, and drove the built page in Chromium with real keys and clicks. I tried corrections, raises, minimums, repayments and canceled runs where they meet, and the money added up each time. I also tried scans wherever the focus can be, odd amounts, dates, names and addresses, double clicks, two tabs, restoring and Undo, a backup cut short, the CSV, printing in dark mode, the previous version, and 104,000 claims.

Unless a case says otherwise, today is 9 January 2027 and the browser writes the month first. The workers are 101 Amena and 102 Bilkis. The operations are 01 Make collar (Tk 2.00, repair 0.50), 02 Join shoulders (1.50), 03 Attach collar (3.00) and 04 Hem (1.25). Bundles 1, 2, 3 and 11 have 24 pieces each. The rates and bundles date from 1 December, and there's no minimum. A scan is its keys and then Enter.

### Bugs, worst first

**1. Typing the day and pressing Tab loses the whole stack of scans.**

- Input: at the desk, type 101 and Enter. Click the month in "Day of the work", type `01052027`, and press Tab once. Scan 1-01, 1-02, 1-03, 1-04, 2-01 and 2-02.
- Right answer: each is entered (Tk 270.00 in all) or listed as refused. README.md promises that, also for a scan that lands in another field. It excepts an open calendar, but the clerk opened none, and it was shut for the first, third and fifth scans.
- What it did: nothing was entered, nothing was listed, there was no message, and the draft was Tk 0.00. The focus was on the day's calendar button, and the scans opened and shut the calendar by turns.

**2. A whole card number and Enter can choose another worker, who is then paid.**

- Input: the workers are 1 "Rahima 2" and 2 "Salma". Type `2` and Enter in Worker, scan 1-01, and record the run. Or they're 7 Amena and 107 Bilkis, and the clerk types `07`.
- Right answer: Salma, or Amena, is paid Tk 48.00. The clerk typed her card in full, and the desk was already showing her name and her day.
- What it did: Enter changed the worker to the first in the list, with no warning, and the run paid Tk 48.00 to Rahima 2, or to Bilkis. With Tab in place of Enter, `07` stays Amena.

**3. A scan is dropped if it lands in a day that was typed with dashes.**

- Input: choose Amena, type `01-05-2027` (or just `01-05`) in "Day of the work", and scan 1-01 without leaving that field. Then put the day right, and scan 1-02 into Ticket.
- Right answer: 1-01 is listed as scanned into the day, as it is after `01/05/2027`.
- What it did: 1-01 was neither entered nor listed. The year became 7101, and the desk said only "Enter a ticket number.", which went away at the next scan. The other way round, typing `01-06` and Enter with no scan listed "01-06" as a refused scan, and blanked the day.

**4. Clearing out takes words off a slip that's still shown.** No money is affected.

- Input: Amena claims all four tickets of bundle 1, and run 1 pays them. Bilkis claims 1-01, which is held, and 2-01, which run 2 pays. Remove her 1-01 as a mistake, clear out bundle 1, and open her slip in run 2.
- Right answer: it still lists "1-01 Make collar, 24 pieces on 9 Jan" as held, since earlier slips never change.
- What it did: it listed "1-01 , 24 pieces on 9 Jan".

### For the owner to decide

README.md names or allows each of these. I saw each happen, and each could hurt someone.

1. **The previous version erases repayments.** Amena owed 48.00 and repaid 20.00. The version before repayments (be6d300) opened that register with no warning, showed 48.00, and recovered 36.00 in a run. Back in this version she owed 12.00, and her repayment was gone for good. She should have been handed 8.00 and owed nothing. Should a register that has entries be one that the old version refuses?
2. **On plain http, two tabs lose scans without a word.** Two tabs each scanned 20 tickets, pressing Enter at the same moments. Only 24 of the 40 were kept, and neither tab warned. Should the page warn when it's served that way?
3. **A repair can be paid twice.** Amena's paid repair of 10 pieces was corrected to 0, naming Bilkis, and the correction was withdrawn. Bilkis's claim stayed, Checks said "Every ticket adds up", and both were paid 5.00.
4. **Restoring a backup drops waiting repayments.** With the same runs in both, the question doesn't mention them and nothing is downloaded. Amena's debt went from 28.00 back to 48.00. Undo brought it back.
5. **Other scans go astray.** One made while a yes-or-no question was open answered it with no, and wasn't listed. One after a dispute's reason "short" made that "short3-01". A stray `1` in Ticket turned a scan of 1-02 into a claim on 11-02.
6. **A refused scan passes its Pieces and Repair on to the next.** With Repair and 5 pieces chosen, 9-01 was refused, and the next ticket, 1-01, was entered as a repair for 2.50 in place of sewing for 48.00. An earlier ticket asked for this, but README.md says that a refused scan "doesn't affect the next one".
7. **Renaming a worker renames her earlier slips.** If Amena's card is given to Chaya that way, run 1's slip is Chaya's.
8. **Clearing out hides slips that lost nothing.** Run 1 paid only bundle 2, and run 2 paid bundle 1. Clearing out bundle 1 left run 1's slips only in the backup too.
9. **A backup that was edited by hand is paid as it stands.** A rate changed from 2.00 to 20.00 put 432.00 of arrears in the draft, with no question. A waiting repayment changed from 5.00 to 25.00 was accepted.
10. **A rate can be raised over work that an early version cleared out, and no arrears are paid.** I stood in for that version by taking `cleared_work` out of a backup.
11. **A removed bundle's ticket counts for a new one that's given its number.** 3-01, of 24 pieces, earned Tk 80.00 on a new bundle 3 of 40.
12. **Leaving during a save loses the change.** On 104,000 claims, a worker who had just been added was gone after the page was loaded again, with a yes to the browser's question.
13. **Checks is slow with thousands of gaps.** A new operation, put before the last step of 5,200 finished bundles, made Checks take 14 s to open. Each gap is written off by itself, at 2 to 3 s each.

## 9 January 2027, a second review, at aadba0b

The code is the same as in the review above, so its bugs stand, and I looked elsewhere. In Chromium I tried where each dialog puts the focus, scans away from the desk, Bengali digits and names, Bengali and German number formats, "Work up to", a change of day, one form open in two tabs, leaving while a run or a restore is being saved, storage that's full or wiped, and printing tickets and the table. I also tried 2,000 workers, three years of daily runs, and a minimum backdated over three years, and no step took 10 s. The random histories in `payroll_model.tests` pass as the page's JavaScript too. I found no fault in the arithmetic. I couldn't try a browser that writes the day first.

The cases use the same register as above.

### Bugs, worst first

**1. Opening an operation's rates, and typing a new one, deletes the latest rate.**

- Input: Make collar has a second rate, Tk 2.50 from 1 January, and Amena has claimed 1-01 on 5 January. In Styles, click that rate, type `3.00` and press Enter, as one does for the minimum or a repayment. Close the dialog, and record the run.
- Right answer: the rate is 3.00 from today, or nothing changes. Either way she's paid Tk 60.00, at the rate of her day.
- What it did: the 2.50 rate was removed, with no question or message, and she was paid Tk 48.00. The dialog opens with the focus on that rate's Remove button, and nothing shows that it's there.
- A repayment goes the same way. Amena owes 48.00 and repays all of it. Click her 0.00 in Workers to see her entries, and press Enter. The repayment was removed, and she owed 48.00 again.

**2. Away from the desk, a scan isn't listed, and presses whatever has the focus. After Undo, each one erases a claim.**

- Input: scan 1-01, 1-02, 1-03, 1-04 and 2-01 for Amena. Open Workers, and click Undo once to take back 2-01. Scan 3-01, 3-02 and 3-03 there. Then go to the desk, and scan those three again.
- Right answer: she still has all four claims on bundle 1, and the three stray scans are listed as refused. README.md says that every scan is entered or listed, and other screens aren't among its exceptions.
- What it did: 1-04, 1-03 and 1-02 were undone, which is Tk 138.00, with only a passing toast for each. No scan was listed. After the scans at the desk, Redo couldn't bring the claims back.
- README.md also says that a scan into a ticket's dialog is listed. With that dialog opened by Settle in Checks, 2-01 and 2-02 weren't, and the page went to bundle 1.

**3. With a Bengali keyboard, a scan into a dialog is listed without its number.**

- Input: at the desk, choose Amena, open Backup, and scan `২-০১` and `২-০২`. The desk itself enters tickets that come in those digits.
- Right answer: both are listed by their numbers, so that the clerk can find the tickets again.
- What it did: each was listed as just "-". So was one that was scanned into a ticket's dialog. That dialog also refused `১২` as the pieces allowed, saying "Enter a whole number of pieces for each claim."

### For the owner to decide

I saw each of these, and each could hurt someone.

1. **If the browser's data is cleared, an open tab throws away the last copy.** The tab had a register with a paid run. It changed to the sample, with only the usual "made-up factory" notice, and offered no download or Undo. Chromium also reported the storage as not persistent, so it may clear that by itself when the disk is short.
2. **Unpaid work isn't downloaded before it's replaced.** With claims but no run yet, as in a factory's first month, "Load the sample" and a yes downloaded nothing. After a reload, Undo couldn't bring the claims back.
3. **A "Work up to" that's in the future becomes today, without a word.** Typing `1231` for 31 December leaves the year at 2027. Clicking "Record as paid" then put the field back to 9 January, and the run paid Tk 186.00 where 84.00 was meant. The question gives the total, but not the day.
4. **Undo gives an operation's number out again.** 05 Label (Tk 0.25) was added and undone, and Zip (5.00) then became 05. So a ticket printed for Label, 1-05, earned Tk 120.00 in place of being refused. Bundles' numbers are guarded against this.
5. **Pieces and Repair carry over to the next worker.** They were set to a repair of 5 for Amena, and nothing was scanned. Bilkis was chosen, and her 1-01 was entered as a repair for 2.50, in place of sewing for 48.00.
6. **A whole name can choose someone else too,** as a card does in bug 2 of the first review. With 106 Sabina and 107 Bina, `Bina` and Enter chose Sabina.
7. **For up to a minute after the day changes, the desk still dates work yesterday.** I moved the clock on a day, as when a laptop wakes. A worker was then chosen, and her scan was dated 9 January, on the 10th.
8. **A printed table doesn't say which run it is, or that it's a draft.** It also has only the rows of the page that's showing, which was 25 of 100 under totals for all of them.
