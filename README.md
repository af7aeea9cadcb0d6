# Class Period Board

A full-screen terminal board for deciding which classes meet in which period. It shows how many students can still get every class that they asked for, and what each move would gain or lose before you make it.

```
374 of 400 students can get every class            Board  Clashes 12  Crowded 1
↓      │Unplaced│Period 1│Period 2│Period 3│Period 4│Period 5│Period 6│Period 7
───────┼ 0 ─────┼ 0 ↔ ───┼ now ───┼ 0 ─────┼ +4 ────┼ +10 ↔ ─┼ +4 ↔ ──┼ 0 ↔ ────
Abbott │        │EN9-2   │        │EN10-1  │EN9-4   │EN9-1   │        │EN9-3
Baker  │        │EN10-2  │EN11-1  │        │        │EN10-3  │EN10-4  │EN11-2!
```

Here EN11-1 has been picked up. In period 5 it would trade places (↔) with EN10-3, and ten more students would get every class.

## Running it

    stet build
    tmp/main sample tmp/demo    # make up a school; it also takes --students and --seed
    tmp/main open tmp/demo      # the board: press n and Enter to see the screen above
    tmp/main print tmp/demo     # the timetable, the clashes and the crowded sections

| Key | What it does |
|-|-|
| Arrows or h j k l, Page Up, Page Down | Move the cursor. Left and Right carry a section that's picked up. |
| Enter or Space | Pick a section up, or drop it. Every drop is saved at once. |
| Esc | Put the section back, or return to the board. |
| n | Go to the next section that's part of a clash. |
| f | Fill in the unplaced sections, as a rough draft. Start a new school with this. |
| u | Undo. |
| Tab | Show the clashes, and then the crowded sections. Enter finds one on the board. |
| p | Write the report to report.txt in the school's folder. |
| q | Quit. |

On the board, `!` marks a section whose course is part of a clash, `*` one that's likely to be crowded, and `═══` a double period.

## Your own school

Put these CSV files in a folder, in UTF-8, each with its column names in the first row. A sample school shows the layout.

| File | Columns | |
|-|-|-|
| periods.csv | period | In the order of the day. |
| teachers.csv | teacher | In the order that the board shows them. |
| rooms.csv | room, seats | |
| sections.csv | section, course, teacher, room, length | Length is 2 for a double period, and otherwise 1 or blank. Short section names fit more lanes on the screen. |
| requests.csv | student, course | One row for each request. Give each student a made-up or anonymous id. |
| timetable.csv | section, period | The board writes this one. A double is listed by its first period. |

With 8,000 students, picking a section up or dropping it takes a few tenths of a second. The search is exact, so it can be slow for a student who asks for 20 or more courses in a day of as many periods.

## What's proved

- No board has a teacher or a room booked twice in a period.
- A placed double takes two periods in a row, both inside the day.
- A student is found to have a clash if no choice of placed sections fits their requests, and only then. Class sizes play no part. Grouping those students by course, for the list and its total, is only tested.
- A preview's gain is exactly the fall in the number of students with a clash, from this board to the previewed one. That board has the section in the chosen lane, and no other section moved but those that the preview names. That the drop then adopts that board, and that a free lane is always offered, are only tested.

Everything else is only tested: reading the files, saving (including a kill, a power cut and a full disk), undo, the screen and the printout. The printout of an 8,000-student school is checked against a brute-force search. Class sizes are an estimate, so a better seating may exist. Lookups by position are checked at run time.
