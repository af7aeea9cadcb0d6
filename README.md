# Class Period Board

A full-screen terminal board for deciding which classes meet in which period. It shows how many students can still get every class that they asked for, and what each move would gain or lose before you make it.

```
374 of 400 students can get every class            Board  Clashes 12  Crowded 1
↓      │Unplaced│Period 1│Period 2│Period 3│Period 4│Period 5│Period 6│Period 7
───────┼ 0 ─────┼ 0 ↔ ───┼ now ───┼ 0 ─────┼ +4 ────┼ +10 ↔ ─┼ +4 ↔ ──┼ 0 ↔ ────
Abbott │        │EN9-2   │        │EN10-1  │EN9-4   │EN9-1   │        │EN9-3
Baker  │        │EN10-2  │EN11-1  │        │        │EN10-3  │EN10-4  │EN11-2!
```

Here EN11-1 has been picked up. In period 5 it would trade places (↔) with EN10-3, and ten more students would get every class.

## Running it

    stet build
    tmp/main sample tmp/demo    # make up a school; it also takes --students and --seed
    tmp/main open tmp/demo      # the board: press n and Enter to see the screen above
    tmp/main print tmp/demo     # the timetable, the clashes and the crowded sections

| Key | What it does |
|-|-|
| Arrows or h j k l, Page Up, Page Down | Move the cursor. Left and Right carry a section that's picked up. The letters work only on the board. |
| Enter or Space | Pick a section up, or drop it. Every drop is saved at once. |
| Esc | Put the section back, or return to the board. |
| b | Send the section under the cursor to the period that gains the most, if any gains, and save that. A tie goes to the earliest. If it's a trade, you're shown it first: Enter makes it, and Esc puts the section back. |
| x | Pin or unpin the section under the cursor. A pinned section can't be picked up or traded. |
| n | Go to the next section that's part of a clash, and isn't pinned. |
| f | Fill in the unplaced sections, as a rough draft. Start a new school with this. |
| u | Undo a drop, a move by `b`, a fill, a pinning or an unpinning. |
| Tab | Show the clashes, and then the crowded sections. Enter finds one on the board. |
| p | Write the report to report.txt in the school's folder. |
| q | Quit. |

Alt with b, f, u or x acts as Esc alone, since some terminals send Alt-b and Alt-f for Option with an arrow. A terminal sends the same for Esc followed at once by that letter, so the letter may be lost then too, or if you type both while the board is busy. Press it again. Esc followed at once by any other key is two keys.

On the board, `!` marks a section whose course is part of a clash, `*` one that's likely to be crowded, `•` before its name one that's pinned, and `═══` a double period. `░` shades a period that's closed to the teacher, or to the whole school.

Below the board, a section with a `!` says how many students it clashes for. If its course has no placed section, that's everyone who asked for the course. Otherwise it's the students who are listed under the course on the Clashes page. Each student is listed there only once, so the course may hold up others too. `n` starts with the largest number.

## Your own school

Put these CSV files in a folder, in UTF-8, each with its column names in the first row. A sample school shows the layout.

| File | Columns | |
|-|-|-|
| periods.csv | period | In the order of the day. |
| teachers.csv | teacher | In the order that the board shows them. |
| rooms.csv | room, seats | |
| sections.csv | section, course, teacher, room, length | Length is 2 for a double period, and otherwise 1 or blank. Short section names fit more lanes on the screen. |
| requests.csv | student, course | One row for each request. Give each student a made-up or anonymous id. |
| unavailable.csv | kind, name, period | Optional. Each row closes a period to every section of a teacher, a room, a course or the school. |
| timetable.csv | section, period, pinned | The board writes this one. A double is listed by its first period. Pinned is yes or blank, and the first pin adds that column. Columns that you add, such as notes, are kept. |

unavailable.csv and timetable.csv may be absent. But if either is a link that leads nowhere, or is missing while another file has its name in another case, such as Unavailable.csv, `open` and `print` stop and say so.

Two student ids that differ only in case, such as aB3 and Ab3, are a mistake in requests.csv, and the program stops and names both. All other names are compared without regard to case. Spaces around an id or a name are ignored.

If you change timetable.csv while the board is open, it refuses every move, fill, pin and undo until you reopen it.

timetable.csv may be a link to another file in the folder, such as draft-a.csv. The board then saves to that file, notices an edit to it, and leaves the link as it is. A link that leads out of the folder is refused.

These are the times, in seconds, that were measured with the 8,000-student sample. `b` takes as long as a pick-up and a drop together.

| School | Opening | `print` | Pick-up | Drop | Pin |
|-|-|-|-|-|-|
| As it's made | 0.13 | 0.14 | 0.02 | 0.10 | 0.10 |
| Everyone also asks for Drawing | 0.14 | 0.15 | 0.10 | 0.12 | 0.11 |
| Everyone also asks for Drawing and Woodwork | 0.22 | 0.20 | 0.20 | 0.19 | 0.15 |
| Period 4 is closed | 0.16 | 0.15 | 0.03 | 0.11 | 0.11 |

The search is exact, so it can be slow where students fill a day of 16 or more periods with doubles that start at any period. The board takes no keys while it searches, not even Ctrl-C.

### A part-time teacher and a lunch

Add a row that says `Lunch` to periods.csv, at its place in the day. This unavailable.csv then keeps it clear, and gives Abbott no class in periods 6 or 7:

    kind,name,period
    school,,Lunch
    teacher,Abbott,6
    teacher,Abbott,7

A school row has a blank name. Rows such as `room,Gym 1,3` and `course,Band,1` work like a teacher's. A double needs both of its periods open, so none can run across that lunch. A section that's already in a closed period is left unplaced when you next open the board, with a warning, and `f` looks for another place. If it's pinned, the program stops and names its line in timetable.csv.

## What's proved

The proofs are about the school as it was when you opened the board. Reading the files, which key does what, and what's drawn, printed or spelled out in a file, are only tested. So is finding your moves, pins and notes still there at the next opening.

- **Bookings.** No teacher or room is booked twice in a period. A placed double takes two periods in a row, both inside the day.
- **Closed periods.** No section, nor either half of a double, is in a period that's closed to it.
- **Pins.** Nothing moves a pinned section, not even an undo. Only a placed section is pinned. No move or fill adds or removes a pin, and pinning and unpinning move nothing. Which pin `x` or an undo changes is only tested.
- **Clashes.** A student is listed once if no choice of placed sections fits their requests, and otherwise not at all. Class sizes play no part. Each is listed under courses that they asked for, and that don't fit together. The headline counts the students with no clash, out of all students. That no course is blamed needlessly, and the order of the list, are only tested.
- **Clash counts.** A course with no placed section is counted as clashing for exactly the students who asked for it, and any other for those who are listed under it. No count is more than the number of students who have a clash. That the `!`, the color, the line below the board and `n` go by that count is only tested.
- **Moves.** A move puts the section in the lane that you chose, and trades it with just the sections that had its teacher or room there. Each of those in turn gets the earliest free, open place that uses a period which your section left. Nothing else moves.
- **Refusals.** A lane is refused only if the section is pinned, would run past the end of the day or would be in a closed period, or if one in its way is pinned or has no place to trade into. The reason that you're given is only tested.
- **Previews.** For every lane, the gain, the number helped and the number hurt are exact, and are about the board as it is now.
- **Drops.** A drop gives just the board and the gain that were previewed. If the lane is refused or the drop can't be saved, the board stays as it was.
- **Best period.** A move by `b` raises the number of students who can get every class, and no other lane would have raised it more. It moves just the one section. If `b` shows you a trade instead, that gains too, and no lane beats it. `b` says "No better period" only when no lane would have gained. That it always acts when one would, that a tie goes to the earliest, and finding the section under the cursor, are only tested.
- **Filling** moves no section that's already placed. The order in which it takes the others, and that none is left unplaced while it has a free, open period, are only tested. Another draft may have had room for more.
- **Saving.** Only a move, a fill, a pinning, an unpinning or an undo changes the board, and only once it has been saved to timetable.csv, or to the file in the folder that it links to. That a save goes through when nothing is wrong, that a link stays as it is, that a failed one leaves the file as it was, and that an undo brings back the right board, are only tested.
- **Missing files.** A school opens without unavailable.csv or timetable.csv only if nothing in its folder has that name, in any case, not even a broken link. The same holds when a first timetable.csv is saved. That a file which was read is then used, that one which is simply absent is no trouble, and the messages, are only tested.
- **Your edits.** Each save first reads timetable.csv again, and writes nothing unless it matches the board's own copy. That this copy is always the file as the board last opened or saved it is only tested. An edit that's made during the save itself can still be lost.
- **Notes.** When a section's row is made ready for saving, it has each of that section's notes, unaltered and in the same column, even if the section is unplaced. Finding the notes in the file, keeping them until the save, and writing the rows out, are only tested.
- **Class sizes** are counted from a trial seating. It puts a student only in placed sections of courses that they asked for, and never in two at once. A student with no clash gets one section of each request. A section is listed as crowded just when more are seated in it than its room holds. Which courses a student with a clash keeps, that they sit once in each, the preference for roomier sections and the order of the list are only tested. Sizes are an estimate: a better seating may exist, and mending a clash can crowd a section that wasn't listed.

Nothing proves that the program can't stop on a bug. Some things are checked each time that it runs instead, such as that the trial seating finds a schedule for every student who has no clash.

## What's only tested

Everything else, including reading the files, undo, the screen and the printout.

- Schools are drawn at random, with up to 8 periods, 24 sections and 12 students, and are compared with a slow, plain version of the rules in src/model.tests: their clashes, every possible move, each section's best period and clash count, and their class sizes. Every move is also tried with drawn closed periods and pins, along with the reason for each refusal.
- Their files are also read with blank rows, extra columns and misnamed columns. Requests are drawn with ids that differ in case and spacing.
- Whole sessions are typed into those schools, with and without closed periods and pins. They include `b`, undo, fill, a full disk, outside edits to timetable.csv and reopening. They check the number above each lane, each trade that's named, the cards, the headline and every cell of a timetable.csv that has drawn columns and notes.
- Alt is tried with every letter, from drawn states of the board, and held down in the built program.
- The largest trade, of four sections, is tried in windows of many sizes. It's made only if all of it is on the screen.
- The Crowded page is read with drawn names, in windows down to the narrowest that fits the sections, their periods and their sizes.
- Periods are drawn with short and long names, and read back from the screen and the printout.
- unavailable.csv and timetable.csv are tried in drawn cases, on disks where case counts and where it doesn't, and as links that are broken in five ways.
- Saving is tried with a kill, a power cut, a full disk, and a failure at each step. The last is also tried through links.
- Days of 20 to 30 single periods are drawn with a known answer, and have to be reported in good time.
- The printout of an 8,000-student school is checked against a brute-force search. Another, with closed periods and pins, is filled in through the built program. In a third, `b`'s choice is checked against a printout for each period.
- Six 8,000-student schools ask for more classes than the day holds. Three have drawn alternates and closed periods, and their headlines are checked by brute force. In each, opening, `print`, a pick-up, a drop and a pin have to take two seconds at most.
