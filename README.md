# Class Period Board

A full-screen terminal board for deciding which classes meet in which period. It shows how many students can still get every class that they asked for, and what each move would gain or lose before you make it.

```
374 of 400 students can get every class            Board  Clashes 12  Crowded 1
↓      │Unplaced│Period 1│Period 2│Period 3│Period 4│Period 5│Period 6│Period 7
───────┼ 0 ─────┼ 0 ↔ ───┼ now ───┼ 0 ─────┼ +4 ────┼ +10 ↔ ─┼ +4 ↔ ──┼ 0 ↔ ────
Abbott │        │EN9-2   │        │EN10-1  │EN9-4   │EN9-1   │        │EN9-3
Baker  │        │EN10-2  │EN11-1  │        │        │EN10-3  │EN10-4  │EN11-2!
```

Here EN11-1 has been picked up. In period 5 it would trade places (↔) with EN10-3, and ten more students would get every class.

## Running it

    stet build
    tmp/main sample tmp/demo    # make up a school; it also takes --students and --seed
    tmp/main open tmp/demo      # the board: press n and Enter to see the screen above
    tmp/main print tmp/demo     # the timetable, the clashes and the crowded sections

| Key | What it does |
|-|-|
| Arrows or h j k l, Page Up, Page Down | Move the cursor. Left and Right carry a section that's picked up. The letters work only on the board. |
| Enter or Space | Pick a section up, or drop it. Every drop is saved at once. |
| Esc | Put the section back, or return to the board. |
| b | Send the section under the cursor to the period that gains the most, if any gains, and save that. A tie goes to the earliest. If it's a trade, you're shown it first: Enter makes it, and Esc puts the section back. |
| x | Pin or unpin the section under the cursor. A pinned section can't be picked up or traded. |
| n | Go to the next section that's part of a clash, and isn't pinned. |
| f | Fill in the unplaced sections, as a rough draft. Start a new school with this. |
| u | Undo a drop, a move by `b`, a fill, a pinning or an unpinning. |
| Tab | Show the clashes, and then the crowded sections. Enter finds one on the board. |
| p | Write the report to report.txt in the school's folder. |
| q | Quit. |

On the board, `!` marks a section whose course is part of a clash, `*` one that's likely to be crowded, `•` before its name one that's pinned, and `═══` a double period. `░` shades a period that's closed to the teacher, or to the whole school.

## Your own school

Put these CSV files in a folder, in UTF-8, each with its column names in the first row. A sample school shows the layout.

| File | Columns | |
|-|-|-|
| periods.csv | period | In the order of the day. |
| teachers.csv | teacher | In the order that the board shows them. |
| rooms.csv | room, seats | |
| sections.csv | section, course, teacher, room, length | Length is 2 for a double period, and otherwise 1 or blank. Short section names fit more lanes on the screen. |
| requests.csv | student, course | One row for each request. Give each student a made-up or anonymous id. |
| unavailable.csv | kind, name, period | Optional. Each row closes a period to every section of a teacher, a room, a course or the school. |
| timetable.csv | section, period, pinned | The board writes this one. A double is listed by its first period. Pinned is yes or blank, and the first pin adds that column. Columns that you add, such as notes, are kept. |

Two student ids that differ only in case, such as aB3 and Ab3, are a mistake in requests.csv, and the program stops and names both. All other names are compared without regard to case. Spaces around an id or a name are ignored.

If you change timetable.csv while the board is open, it refuses every move, fill, pin and undo until you reopen it.

With 8,000 students, picking a section up or dropping it takes a few tenths of a second, and `b` takes as long as the two together. The search is exact, so it can be slow where students fill a day of 16 or more periods with doubles that start at any period. The board takes no keys while it searches, not even Ctrl-C.

### A part-time teacher and a lunch

Add a row that says `Lunch` to periods.csv, at its place in the day. This unavailable.csv then keeps it clear, and gives Abbott no class in periods 6 or 7:

    kind,name,period
    school,,Lunch
    teacher,Abbott,6
    teacher,Abbott,7

A school row has a blank name. Rows such as `room,Gym 1,3` and `course,Band,1` work like a teacher's. A double needs both of its periods open, so none can run across that lunch. A section that's already in a closed period is left unplaced when you next open the board, with a warning, and `f` looks for another place. If it's pinned, the program stops and names its line in timetable.csv.

## What's proved

The proofs start from the school as it was loaded. They stop short of what's drawn on the screen, printed, or spelled out in a file.

- **Bookings.** No board has a teacher or a room booked twice in a period. A placed double takes two periods in a row, both inside the day.
- **Closed periods.** No board has a section, or either half of a double, in a period that's closed to it. Reading them from unavailable.csv is only tested.
- **Pins.** While the board is open, nothing moves a section that's pinned, not even an undo. No move or fill adds or removes a pin, pinning and unpinning move nothing, and only a placed section is pinned. Which pin `x` or an undo changes, and that pins are still there at the next opening, are only tested.
- **Clashes.** The list has a student once if no choice of placed sections fits their requests, and otherwise not at all. Class sizes play no part. Each is listed under courses that they asked for, and that don't fit together. The headline's two numbers are the other students, and all students. That no course is blamed needlessly, and the order of the list, are only tested.
- **Moves.** A previewed board has the section in the chosen lane. The sections that it trades with are exactly those that were in its way. Each in turn gets the earliest free, open place that uses a period which it left, and nothing else moves. A lane is refused only if the section is pinned, would run past the end of the day or would be in a closed period, or if one in its way is pinned or has no such place. So a section that can be picked up is always offered a lane that's free and open. The reason that's given for a refusal is only tested.
- **Previews.** For every lane, the gain, the number helped and the number hurt are exact, and are about the board as it is now.
- **Drops.** A drop in a lane that's offered is saved, and then gives just the previewed board, with its gain. If the save fails, the file has changed or the lane is refused, the board stays as it was. Only a drop, a move by `b`, a fill, a pinning, an unpinning or an undo changes the board, and only to one that has just been saved to timetable.csv. Which key does which, that the file reads back as the same board, and that a failed save leaves the file as it was, are only tested.
- **Best period.** A move that `b` makes raises the number of students who can get every class, and no other lane would have raised it more. It moves only the section under the cursor. If `b` leaves that in hand instead, it's over a trade that gains, and that no lane beats. `b` says that there's no better period only when no lane would have gained. That it always acts when one would, that a tie goes to the earliest, and finding the section under the cursor, are only tested.
- **Your edits.** Saving the timetable writes nothing until it has read timetable.csv again, and found just the bytes that it remembers, or no file if it remembers none. After a save it remembers the bytes that it wrote. That it starts with the bytes that the board was opened from, that the board keeps them between saves, and that an unchanged file isn't refused, are only tested. An edit that lands during the save itself can still be lost.
- **Notes.** The row that's made for a section, placed or not, has each note that was read for it, unaltered and in the same column. Finding the notes in the file, keeping them until the save, and writing the rows out, are only tested.
- **Filling** moves no section that's already placed. The order in which it takes the others, and that no section is left unplaced while it has a free, open period, are only tested. Another draft may have had room for more.
- **Class sizes.** The trial seating puts a student only in placed sections of courses that they asked for, and never in two at once. A student with no clash gets one section of each request. A section's size is the number seated in it, and it's listed as crowded just when that's more than its room's seats. Which courses a student with a clash keeps, that they sit once in each, the preference for roomier sections and the order of the crowded list are only tested. Sizes are an estimate, so a better seating may exist.

Nothing proves that the program can't stop on a bug. Lookups by position are checked at run time, and so is the trial seating's finding a schedule for courses that were found to fit.

## What's only tested

Everything else, including reading the files, undo, the screen and the printout.

- Schools are drawn at random, with up to 8 periods, 24 sections and 12 students, and are compared with a slow, plain version of the rules in src/model.tests: their clashes, every possible move, each section's best period, and their class sizes. Every move is also tried with drawn closed periods and pins, along with the reason for each refusal.
- Their files are also read with blank rows, extra columns and misnamed columns. Requests are drawn with ids that differ in case and spacing.
- Whole sessions are typed into those schools, with and without closed periods and pins. They include `b`, undo, fill, a full disk, outside edits to timetable.csv and reopening. They check the number above each lane, each trade that's named, the cards, the headline and every cell of a timetable.csv that has drawn columns and notes.
- The largest trade, of four sections, is tried in windows of many sizes. It's made only if all of it is on the screen.
- The Crowded page is read with drawn names, in windows down to the narrowest that fits the sections, their periods and their sizes.
- Periods are drawn with short and long names, and read back from the screen and the printout.
- Saving is tried with a kill, a power cut, a full disk, and a failure at each step.
- Days of 20 to 30 single periods are drawn with a known answer, and have to be reported in good time.
- The printout of an 8,000-student school is checked against a brute-force search. Another, with closed periods and pins, is filled in through the built program. In a third, `b`'s choice is checked against a printout for each period.
