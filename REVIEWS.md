# Reviews

## 9 Jan 2027, of commit 2a882de

I found three small bugs, none of which gives a wrong code or "Keep to" date.

I drove the built page in Chromium. 65 random sessions mixed changes to the design and clear-out day, Undo,
both answers to the warning, jumps in the date and both ways of printing. Their 33,000 labels all matched
codes and dates that I worked out separately, no code was on two items, and none that I typed back was
misread without a warning. I also tried extreme numbers and dates, odd names, 130 places, two tabs, the Back
button, saved text cut short, full storage and the crash script. The slowest step took 6 s: opening a
1,876-tag order over 10,000 records, after a change of check character. I had no printer and no real print dialog.

Each case starts from the example, on 1 Mar 2027.

### Bugs

1. **"Go back to the printed scheme" goes to an older scheme, or isn't offered, after a tab is closed with
   its print dialog open.** A blocking `alert` stood in for the dialog, and the browser didn't crash.
   - Input: print Pool's first sheet. Choose the Key fob label, press "Go on from 22" and Print, and close the
     tab with the dialog open. Open the page, give Pool the mark W, and go back.
   - Right: the label is Key fob. README.md says that going back "puts back the settings and marks of the
     last print", and that print is on record, since First serial is 87.
   - Seen: the label becomes Standard.
   - Also: print Pool's first sheet. On 7 Jun choose Wednesday, print, and close the tab in the same way.
     With the mark W, the warning offers only "Keep my changes". Both cases are right if Print returns first.
2. **With Arabic or Hebrew place names, the description's list of marks is scrambled.**
   - Input: add the places المسبح and المطعم, which get the marks 1 and 2, and open Description.
   - Right: each mark is beside its own place, since this is the desk's key to the codes.
   - Seen, from left to right: `1 is 2 ,FIRST is SECOND.`, where FIRST and SECOND are the names. A date after
     such a name is split too, as in `is 1 ,FIRST Mar 2027, item 19`. The labels are right.
3. **Going back can remove a new place.**
   - Input: add Spa, leave its figures at 0, and print its first sheet. Remove Spa, add Sauna, and press "Go back
     to the printed scheme".
   - Right: Spa returns beside Sauna. README.md says that a removed place "returns beside the others", and that
     new places stay.
   - Seen: Spa is back, and Sauna has gone without a word.

### For the owner to decide

README.md names or allows each of these, but they could hurt a user.

- **Should the log keep tags for a while after their "Keep to" date?** Print Pool's first sheet. On 31 May rename
  Pool to Pier, print a sheet, and then choose Wednesday. Pool's items now count as kept to 2 Jun, but
  P-P1-01-S reads as Pier's, with no warning.
- **Should Test a code say when the tag shows another "Keep to" date?** Print with 30 days, then keep items 90.
  It says "Kept until 30 May 2027" of a tag that says 31 Mar, so staff may throw the item out first. Nothing
  warns, and the tag counts toward an order. After 90 days are cut to 30 and the change is kept, it's the reverse.
- **Should an order be printable again on another label?** Press Print on the first order, cancel, and change
  the label size. It says "No tags are missing", even after Undo, though nothing reached paper. Those 443
  serials can then be printed only in One day, as 42 separate prints.
- **Should printing stop once storage is full?** With about 19,000 records and two tabs open, print an order in
  one, which says that it couldn't save. The other offers the same codes with no warning. If it prints any
  sheet and is reloaded, the first tab's order is off the record.
- **Should going back cope with a name that's been reused?** Print the first order. Rename Marina to Harbor and
  Pool to Marina, and go back: Marina has Pool's figures, and Harbor has Marina's. Or rename Pool, add a new Pool,
  and go back: there are two Pools, and the scheme is refused.
- **Should names that look the same on a label be refused?** "Front desk" is accepted beside the same words with
  two spaces between them. A Standard label cuts a name at about 28 characters, so two long ones can match too.
