# Reviews

## 9 Jan 2027, of commit 2a882de

I found three small bugs, none of which gives a wrong code or "Keep to" date.

I drove the built page in Chromium. 65 random sessions mixed changes to the design and clear-out day, Undo,
both answers to the warning, jumps in the date and both ways of printing. Their 33,000 labels all matched
codes and dates that I worked out separately, no code was on two items, and none that I typed back was
misread without a warning. I also tried extreme numbers and dates, odd names, 130 places, two tabs, the Back
button, saved text cut short, full storage and the crash script. The slowest step took 6 s: opening a
1,876-tag order over 10,000 records, after a change of check character. I had no printer and no real print dialog.

Each case starts from the example, on 1 Mar 2027.

### Bugs

1. **"Go back to the printed scheme" goes to an older scheme, or isn't offered, after a tab is closed with
   its print dialog open.** A blocking `alert` stood in for the dialog, and the browser didn't crash.
   - Input: print Pool's first sheet. Choose the Key fob label, press "Go on from 22" and Print, and close the
     tab with the dialog open. Open the page, give Pool the mark W, and go back.
   - Right: the label is Key fob. README.md says that going back "puts back the settings and marks of the
     last print", and that print is on record, since First serial is 87.
   - Seen: the label becomes Standard.
   - Also: print Pool's first sheet. On 7 Jun choose Wednesday, print, and close the tab in the same way.
     With the mark W, the warning offers only "Keep my changes". Both cases are right if Print returns first.
2. **With Arabic or Hebrew place names, the description's list of marks is scrambled.**
   - Input: add the places المسبح and المطعم, which get the marks 1 and 2, and open Description.
   - Right: each mark is beside its own place, since this is the desk's key to the codes.
   - Seen, from left to right: `1 is 2 ,FIRST is SECOND.`, where FIRST and SECOND are the names. A date after
     such a name is split too, as in `is 1 ,FIRST Mar 2027, item 19`. The labels are right.
3. **Going back can remove a new place.**
   - Input: add Spa, leave its figures at 0, and print its first sheet. Remove Spa, add Sauna, and press "Go back
     to the printed scheme".
   - Right: Spa returns beside Sauna. README.md says that a removed place "returns beside the others", and that
     new places stay.
   - Seen: Spa is back, and Sauna has gone without a word.

### For the owner to decide

README.md names or allows each of these, but they could hurt a user.

- **Should the log keep tags for a while after their "Keep to" date?** Print Pool's first sheet. On 31 May rename
  Pool to Pier, print a sheet, and then choose Wednesday. Pool's items now count as kept to 2 Jun, but
  P-P1-01-S reads as Pier's, with no warning.
- **Should Test a code say when the tag shows another "Keep to" date?** Print with 30 days, then keep items 90.
  It says "Kept until 30 May 2027" of a tag that says 31 Mar, so staff may throw the item out first. Nothing
  warns, and the tag counts toward an order. After 90 days are cut to 30 and the change is kept, it's the reverse.
- **Should an order be printable again on another label?** Press Print on the first order, cancel, and change
  the label size. It says "No tags are missing", even after Undo, though nothing reached paper. Those 443
  serials can then be printed only in One day, as 42 separate prints.
- **Should printing stop once storage is full?** With about 19,000 records and two tabs open, print an order in
  one, which says that it couldn't save. The other offers the same codes with no warning. If it prints any
  sheet and is reloaded, the first tab's order is off the record.
- **Should going back cope with a name that's been reused?** Print the first order. Rename Marina to Harbor and
  Pool to Marina, and go back: Marina has Pool's figures, and Harbor has Marina's. Or rename Pool, add a new Pool,
  and go back: there are two Pools, and the scheme is refused.
- **Should names that look the same on a label be refused?** "Front desk" is accepted beside the same words with
  two spaces between them. A Standard label cuts a name at about 28 characters, so two long ones can match too.

## 9 Jan 2027, a second review, of commit 14663fa

I found two more small bugs. Neither gives a wrong code or date. The code is as it was for the review above.

I looked where that one didn't, in Chromium. On 130 random designs, I made codes from the Description's words
alone. They agreed with its example and promises, 23,576 squares of the map of slips, both kinds of swap's
figures and 1,200 listed misreadings. About 14,700 random actions across all five tabs brought no panic. I also
tried real keystrokes and dragging, Japanese input, the tables' later pages, the longest text on each label,
a frozen tab, blocked storage, and printing to PDF after using the other tabs. I had no printer or print dialog.

Each case starts from the example, on 1 Mar 2027.

### Bugs

1. **A space after a place's name makes its printed tags stop counting.**
   - Input: print the first order. Under Your resort, type a space after "Pool", and open Several days.
   - Right: no warning, and nothing to print. README.md says that names are the same if they differ only in
     spaces at their ends, and the labels still say "Pool".
   - Seen: the page warns that Pool's tags "may no longer read as they were printed", and the order has 154 more
     Pool tags, on 8 sheets. It still has after "Keep my changes". Test a code then reads P-P1-01-S as Pool,
     1 Mar 2027, serial 1, and warns that it "may have been printed for" that very item.
2. **After a mistyped number, each printout ends with a blank page.**
   - Input: under Your resort, type `14x` for Pool on Monday. Open Print tags, and print to PDF.
   - Right: one A4 page, for the one sheet of labels.
   - Seen: that page, and then a blank one in the browser's default size, which was Letter. An order gets one too.
     It goes on while the notice "Pool on Monday: This isn't valid." is on screen, and stops once that's
     dismissed. So it does with 4000 in "Days that items are kept", and with "Your changes couldn't be saved".

That notice also never gives the limits, which are 3,650 days and 99,999 items. Nor does README.md.

### For the owner to decide

README.md allows each of these, but they could hurt a user.

- **Should "Every slip is caught" be said while an older scheme's tags are on the shelf?** Print Pool's first
  sheet, choose Plain sum, and press "Keep my changes". The page says "One wrong character: always caught". But
  P-P1-01-S, misread as F-P1-01-S, is a valid code for Front desk, with no warning. The promise is proved only of
  the present design's codes, and SPEC.md could be read as asking it of every printed one.
- **Should Test a code warn when a code has only just come round?** Keep items 21 days, with "Day of the month",
  and print Pool's first sheet on 1 Feb. On 1 Mar, a guest who rings a week late with P-01-01-F is matched to
  that day's first item. Nothing says that it was also an older item's code.
- **Should there be a way to save the design and log to a file?** Rename Pool to Parking, print a sheet, and
  clear the browser's site data. The example returns without a word, reads Parking's P-P1-01-S as Pool's, and
  offers those codes again. Nor can the design be taken to a second desk, except by entering it again.
