# Reviews

## 2027-01-09, of a54578c

I drove the built page in Chromium by mouse, keys and emulated touch. I tried about 50 odd pairs of files, two tabs, a frozen tab, failing storage, double clicks, and 24 hours at ten readings a second. Printouts of up to 5,205 peaks had every row. Some 300 random verdicts, rematches, corrections, undos and uses of "Accept the unflagged" agreed with a separate model of README.md's rules. No proved claim failed.

Unless a case says otherwise, there's a reading each second from 09:00:00 to 09:09:59, at 45 dB in a wind of 2.0 m/s. Five-second peaks of 70, 78 and 72 dB top at 09:01:05, 09:03:05 and 09:05:05, when trains A, B and C are listed. The rule averages both of the first 2 valid passes, and the unflagged peaks are accepted. That gives a final 75.6 dB, or 71.1 dB without B.

### Bugs, worst first

1. **Scrolling with a finger can trim an accepted pass, and change the final level.**
   - Input: B is 66 dB from 09:03:03 to 09:03:13, apart from 78 dB at 09:03:05. Select it on a touch screen of 390 by 844. Swipe straight up to scroll, starting on the trim slider's line, two fifths along it and away from both handles.
   - Right: the page scrolls, and the level stays 75.6 dB. No handle was dragged, and a phone has to be scrolled past the slider to reach the result.
   - Seen: the page scrolls, and B is also trimmed to 09:03:07–09:03:13, at 66.0 dB. It stays accepted, and the level is a final 68.4 dB, "1.6 dB under the 70.0 dB limit". The trim is in the download, and outlasts a reload.
2. **A second wind column is passed over without a word.**
   - Input: the headings are `time,level,Wind,Wind speed (m/s)`. "Wind" is always 2.0, and "Wind speed (m/s)" is 9.0 from 09:03:01 to 09:03:09.
   - Right: the file is refused, or B is Windy. README.md says that "a wind column isn't passed over", and names both of these headings.
   - Seen: it loads "with wind", B has no flag and counts, and it's a final 75.6 dB. The same happens with the two columns swapped, or both headed 風速.
3. **A gust on a row with no level can be lost.**
   - Input: add the row `09:03:05.5,,9.0`, as when an anemometer's log is merged with the meter's.
   - Right: B is Windy, since 9.0 m/s was recorded in the middle of its pass. The page does flag it if the wind at 09:03:06 is blank.
   - Seen: the dialog says only "Left out 1 row with no level". B has no flag, its wind in the evidence is 2.0, and it's a final 75.6 dB.
4. **A double click on a dialog's button can trim the peak behind it.**
   - Input: in the sample, in a window of 900 by 900 or 1024 by 900, double-click "Accept 25 peaks".
   - Right: no trim changes. The page ignores the second half of a double click on its verdict buttons.
   - Seen: the peak at 09:02:49 is trimmed to end at 09:02:57.6. At 1280 by 850, a double click near the left of the rule's "Apply" trims Nozomi 213's accepted pass. It happens only at sizes where the button lies over the slider.
5. **"Reject the 2 with no train…" can reject three.**
   - Input: add 60 dB peaks at 09:07:30 and 09:08:20, and accept nothing. Open the question. In a second tab, match B's peak to no train. Confirm in the first.
   - Right: it rejects the two that were confirmed, or gives the new number first, as "Accept the unflagged" does.
   - Seen: it still asks "Reject 2 peaks that have no train?", and rejects the 78 dB peak too.
6. **A drag that's interrupted shows a trim that wasn't made.**
   - Input: drag A's end handle to its start by touch, and have the touch cancelled, as a system gesture does.
   - Right: the chart agrees with the level that's counted.
   - Seen: the chart's top is 62.0 dB, over "Keeping 09:01:03.0 to 09:01:03.0", while 70.0 dB is counted. "Remove the trim" does nothing.

### For the owner to decide

Each of these follows the rules as they're written, or has no rule, and could hurt.

- **Should "Accept the unflagged" leave a peak whose train has a flagged one still to review?** Add a 60 dB truck at 09:02:35, and 7.5 m/s at 09:03:05. The button accepts the truck as B's pass, for a *final* 67.4 dB, under the limit, while B's own peak is still to review. Rejecting both would give 71.1 dB, over it.
- **Should the dialog say which column it read the level from?** Of two that are headed `level`, as for two microphones, it takes the first. Of `Lp` and a running `LAmax`, it takes `LAmax`, and C has no peak.
- **Is 0 dB a reading?** If a meter writes 0 for a lost reading at B's top, B counts at 74.0 dB with no Gap. Twenty seconds of zeros nearby make the background 0.0, so a 52 dB peak isn't Faint.
- **Should a train file that's cut short be noticed?** A last row of `D,09:0` is loaded as 09:00.
- **Should the rule's form follow another tab?** If the limit is set to 75 in one tab while the form is open in another, "Apply" there puts it back to 70.
- **Do the gaps that README.md names still stand?** Each of these gave a final level, with no flag on the passes that counted:
  - 9 m/s throughout, in a column headed `WS`, or in 最大風速 beside 風速.
  - 9 m/s between the peaks, and no wind during them. The rule's wording says only that it wasn't recorded at any peak.
  - An anemometer that stops at 09:02:03, a minute before B.
  - Two trains in a peak at 09:01:30, rounded to 09:01 and 09:02.
  - Two trains in a peak at 09:02:00, listed as 09:01:00 and 09:02:02. README.md's remedy, 60 seconds in the rule, doesn't flag these. 120 does.
  - "Nozomi 17" and "NOZOMI17", which supply a pass each, with no warning.
  - Another day's undated timetable, with its trains about 40 seconds from the peaks.
  - A rise of 15 dB, with A at 58 dB. The rule would count A, but it has no peak.

Smaller things: Evidence opens scrolled as far down as Trains was, and on a phone the help opens scrolled to its end.

## 2027-01-09, second review, of 19860e3

The code is as it was for the review above, so its bugs stand, and I looked elsewhere. In Chromium I tried:

- About 45 more pairs of files, with changing rates, lost readings, other headings and layouts, and surveys over midnight.
- Keys behind dialogs and menus, held keys, keys during a drag, Japanese input, and odd numbers in the rule.
- Surveys saved by builds of 66da7a4 and 10af7d1, with the old tab still open. Also the Back button, a reload just after a verdict, and deleting one of three surveys with one name.
- One peak of five hours, a survey of 15,390 peaks, and printing in dark mode.
- Some 1,600 random clicks and keys in two tabs, which raised no error.

The four bugs are all in reading the files and finding the peaks. No proved claim failed. The cases start from the same survey as above, with the unflagged peaks accepted.

### Bugs, worst first

1. **A pass whose top is missing can count with no Gap, depending on the rest of the file.**
   - Input: the level is `--.-` from 09:03:04 to 09:03:06. After 09:09:59, the file goes on at 45 dB with a reading every ten seconds until 12:00:00.
   - Right: B is flagged Gap and doesn't count, so it's a provisional 71.1 dB, over the limit. The page does just that if the file ends at 09:09:59.
   - Seen: B has no flag, and counts at 70.0 dB. It's a final 70.0 dB, "At the 70.0 dB limit", and the evidence has no note. The load dialog says only "Left out 3 rows with no level".
   - A failing meter gives the same result. Keep a row each second to 09:09:59, and from 09:02:00 write `--.-` in three rows of every four, keeping 09:02:03, 09:02:07 and so on.
2. **With down and up trains side by side, the second list is dropped, and its overlaps aren't flagged.**
   - Input: the headings are `train,time,direction,train,time,direction`. The rows are `A,09:01:05,down,D,09:03:07,up`, `B,09:03:05,down,,,` and `C,09:05:05,down,,,`.
   - Right: the file is refused, or B is flagged Overlap, for a provisional 71.1 dB, as it is when D has its own row. SPEC.md says that overlapping trains are always flagged.
   - Seen: it loads as "3 trains", with no warning. B counts, it's a final 75.6 dB, and D is nowhere in the evidence.
3. **A date column can be passed over, so that another day's train supplies a pass.**
   - Input: the readings are dated 2026-11-12. The trains' headings are `Date (yyyy-mm-dd),train,time`. A and C are dated 2026-11-12, and in place of B there's `2026-11-13,X,09:03:05`.
   - Right: the file is refused, or X is left out, for a provisional 71.1 dB, as it is when the heading is `date`. README.md excuses only a file with no dates, and this one dates every row.
   - Seen: X counts at 78.0 dB, with no warning, and it's a final 75.6 dB. The headings `Service date`, 運転日 and 年月日 do the same. So do readings that are dated under 測定日, with a train file that's all for the next day.
4. **Rows with more cells than headings are read without a word, and a level's tenths become the wind.**
   - Input: the headings are `time,level,wind`, and the numbers have unquoted decimal commas, as in `09:00:00,45,0,2,0`. The wind is `9,0` from 09:03:01 to 09:03:09.
   - Right: the file is refused, since its rows have five cells under three headings.
   - Seen: it loads "with wind", and every pass has a wind of 0.0. B counts in 9 m/s, and it's a final 75.6 dB.

### For the owner to decide

- **Should cancelling a train reopen a peak that was rejected for overlapping it?** List D at 09:03:09, reject B as "Overlapping trains", and cancel D. The page says that 0 will reopen, as README.md's rule has it. The level stays a final 71.1 dB, where B would make it 75.6. The evidence gives B's reason as "Overlapping trains", though it now overlaps nothing.
- **Should a meter's hundredths be kept?** Each reading is rounded to a tenth as it's loaded, which README.md doesn't say. With A and B both at 70.45 dB, and the rule rounding to a whole decibel, it's a final 71 dB, over the limit. README.md says that the level is rounded once, "so 70.45 dB is 70". Likewise a wind of 5.04 m/s isn't Windy.
- **Which time should win, of 時刻 and 通過時刻?** With both in a train file, the page takes 時刻 and doesn't say so. If that has D at 09:02:20, and 通過時刻 has it passing at 09:03:07, B counts with no flag.
- **Is a short loss at a fast meter's top a Gap?** At ten readings a second, with `--.-` in the three rows at B's top, B counts at 77.2 dB with no flag. README.md doesn't mention this allowance.
- **Should a train's name or note be allowed to span lines?** With a ditto mark (`"`) in a notes column on B's row and on the next, D's at 09:03:07, D is lost in B's note. That's valid CSV, but B counts with no flag.
- **Should a train just before the first midnight still be left out?** With readings from 00:00:00, a train at 00:00:04 counts with no flag, though another is listed at 23:59:59.
- **Should surveys with one name be told apart?** README.md advises loading an older survey's files again. The two then read the same in the menu and in "Delete site?", and deleting can't be undone.

Smaller things: sorting Trains by "Timed at" puts 00:01:05 before the previous evening's 23:57:05. Undo stops after 200 steps, which README.md doesn't say, and each press of an arrow key on a trim handle is a step.
