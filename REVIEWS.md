# Reviews
Each is of the code at its commit. README.md has the findings that still stand, under Limits.

## 2027-01-09, at 8c3c774
Each case changes this notice, has no ground, and was run through the released library from C++.
```text
(D1234/27 NOTAMN
Q) LPPC/QRTCA/IV/BO/W/000/050/4015N00735W005
A) LPPC B) 2708131400 C) 2708152100
E) 3NM RADIUS CENTRED ON 401500N 0073500W
F) SFC G) 5000FT AMSL)
```

### Bugs, worst first
**1. A range after EXC with a FEB 29 that doesn't exist leaves out a whole year, with no finding.**
- Input: B) 2702250000, C) 2703102359 and D) `0600-2100 EXC FEB 27-29`. 2027 has no 29 February.
- Right: refuse it, as the same notice for 2026 is refused ("there's no FEB 29"), or else leave out just 27 and 28 February. D) doesn't leave out any day of March, and no active minute may be lost (SPEC.md, and rule 4 in NOTES.md).
- Seen: the check is clean and it's drafted, but the only periods are on 25 and 26 February. 1 to 10 March are lost. `EXC FEB 27-28` keeps them.
- It also happens in the year after a leap year. With B) 2902250000 and C) 2903102359, `0600-2100 EXC FEB 29-MAR 02` is clean, and loses 25 to 28 February.

**2. A date that's written with its year is read as two dates, if a month was named earlier.**
- Input: B) 2708130000, C) 2708312359 and D) `AUG 13-31 0600-2100 EXC 14 AUG 27`, or the same with `14AUG27`.
- Right: refuse it, as `0600-2100 EXC 14 AUG 27` is refused. NOTES.md says that a month comes before its dates, and that `10 AUG 27` is refused.
- Seen: it's clean and drafted, and 27 August has no period, as well as the 14th. Without EXC it adds a day: `AUG 13 0600-2100, 14 AUG 27 0600-2100` is active on the 27th.

**3. A stated ceiling of six digits with a space in it is passed over.** This one is unlikely in a real notice.
- Input: E) goes on with `. UP TO 100 000FT AMSL`.
- Right: an unreadable height, as `100000FT AMSL` and `10 000FT AMSL` are. NOTES.md says so of any number that F) would refuse.
- Seen: it's clean, and is drafted with a band of 000/050.

### Gaps for the owner to decide
README.md and NOTES.md name most of these, and don't clearly rule out the rest. Each could hurt a user.

These are drafted, with less protected than the writer may have meant:
- **Heights in other words.** `SURFACE TO FL200`, `UP TO AND INCLUDING FL200`, `UP TO ALT 9000FT AMSL`, `UP TO 9000 AMSL`, `BELOW FL200`, `FL100-200` and `1000-9000FT AMSL` each get 000/050. With F) 2000FT AMSL, `FL010 UP TO FL050` gets 020/050.
- **A radius with a stray space.** `12, 5NM RADIUS`, `12. 5NM RADIUS` and `1 5NM RADIUS` each get a radius of 005.
- **More area in words.** The radius stays 003 if the center is followed by `AS WELL AS SEIA`, `, GUARDA AND SEIA` or `. SECOND AREA: 10NM NE OF GUARDA`, or by a sentence with `29TNE7100090000` or `39 40 00, -8 10 00`.
- **A broken latitude.** `40 1500N 00735W RADIUS 3NM` and `40-1500N 0073500W RADIUS 3NM` are drafted at 1500N, 2,800 km away. Checking them against the old Q) does report it.
- **Hours in E).** `ACTIVE 0600-2300` in E) isn't compared with anything. A late `d) 0600-2100` in small letters, or a `D)` after a bracket that's left open, is prose too.
- **Hours after EXC.** `0600-2100 EXC 14 10-12`, meant as two hours off, frees all of the 14th.
- **The night after a day that's left out.** `2200-0200 EXC SAT` isn't active from 0000 to 0200 on Sunday, and is on Saturday. This is the open question in NOTES.md.
- **A height with no unit, from C++.** `Height{.kind = airspace_Height_above_sea, .above_sea = {.amount = 1500}}` is drafted as 1500FT AMSL. A ground with no unit throws.

These give the wrong days, or refuse a sound notice:
- **A month carries over into EXC.** From 28 July to 3 August, `JUL 28-AUG 03 0600-2100 EXC 30` is clean and leaves out nothing, since it's read as 30 August. From 28 August to 30 September, `AUG 28-SEP 30 0600-2100 EXC 29` leaves out only 29 September.
- **A range after EXC can "run backward".** `EXC DEC 24-JAN 02` is refused in a notice for all of 2027, and `EXC OCT 01-MAY 31` in one from 15 May to 15 October.

### What else was tried, with no fault found
- 6,000 random schedules of clock times, most with EXC, against a separate calendar model: the periods, and whether each is clean and drafted.
- HJ and HN for about 800 areas, up to the whole region, on days from 2000 to 2099, against a separate model of the sun. Each time was from 0.4 to 1.6 minutes outside the true one.
- 1,500 lists of corners that were built 2 m inside or outside a known circle, and 50,000 areas through `describe_area` and `read_area`.
- 60,000 damaged notices, none of which stopped a call. Also odd spaces and dashes, two notices in one text, labels inside E), and values that are out of range from C++.
- Eight threads at once, whose answers agreed, in under 4 MB.
- Size: 20,000 corners with HJ for a year took 0.2 s. With those corners spread over the region, for a century, a check, a draft and the periods took 4 s together.

## 2027-01-09, second review, at 58b461f
The code is the same, so the bugs and gaps above still stand. Each case changes the same notice, and was run in the same way. Guarda is about 22 NM from 401500N 0073500W.

### Bugs, worst first
**1. A circle around a named place is put around another position.**
- Input: E) `FIRE AT 401500N 0073500W, RADIUS 3NM, CENTRED ON GUARDA`. Or, after the same position, `RADIUS 3NM (CENTRED ON GUARDA)`, `3NM RADIUS CIRCLE CENTRED ON GUARDA` or `RADIUS 3NM AROUND THE CENTRE OF GUARDA`.
- Right: an unreadable boundary, as it is without the second comma. NOTES.md says that a radius that follows its position can't name another center.
- Seen: each is clean, and is drafted with `4015N00735W003`, which holds none of the circle that E) describes.

**2. An abbreviation with a full stop lets a larger area pass.**
- Input: E) goes on with ` UP TO APRX. 10NM NE OF GUARDA`, `. AREA EXTENDS APPROX. 10NM NE OF GUARDA` or `. 10NM NE OF S. ROMAO IS ALSO CLOSED`.
- Right: an unreadable boundary, as it is with `APRX`, `APPROX` or `SEIA`. NOTES.md says that a distance isn't from a landmark if it's a limit, or if its sentence has a word such as EXTENDING.
- Seen: each is clean, and is drafted with a radius of 003.

**3. Words that add to a circle are passed over if it ends by naming its center.**
- Input: E) `FIRE AT 401500N 0073500W, RADIUS 3NM AROUND THE FIRE AND ALONG THE RIVER TO GUARDA`. Or, after the same position, `RADIUS 3NM FROM THIS POINT EXTENDING TO GUARDA`.
- Right: an unreadable boundary, as it is without `AROUND THE FIRE` or `FROM THIS POINT`. NOTES.md refuses an area whose next word is AND, ALONG or EXTENDING, and rule 5 allows no draft from part of a boundary.
- Seen: each is clean, and is drafted with a radius of 003.

**4. A notice that's cut short in G) is redrafted with a far lower ceiling.**
- Input: a band of 000/150 and `G) FL150)`, in a file that has lost its last two bytes. It begins with `(` and ends with `G) FL15`.
- Right: refuse it, since its bracket is never closed. Every cut before the `1` is refused.
- Seen: `planner check` prints "no contradictions". `planner redraft` writes a complete notice with 000/015 and `G) FL015)`, so 13,500 ft are lost. With one byte less, it's FL001.

**5. A stated flight level with the letter O for its zeros is passed over.** This one is minor.
- Input: E) goes on with `. UP TO FL2OO` or `. SFC-FL2OO`.
- Right: an unreadable height. G) refuses `FL2OO`, and NOTES.md says that E) then does too.
- Seen: each is clean, and is drafted with 000/050.

### More gaps for the owner to decide
All but the last are drafted, and may protect less than the writer meant.
- **A height hides what follows it.** The radius stays 003 if the center is followed by `UP TO FL050 AND ALONG THE RIVER TO GUARDA` or `SFC-FL050, EXTENDING TO GUARDA`.
- **A border around a closed list.** `AREA BOUNDED BY THE BORDER AND` before one, or `, LAST SIDE ALONG THE BORDER` after it, gets a circle for the corners alone. Both are refused if the list isn't closed.
- **A list that's led into.** `FROM GUARDA TO PSN` or `FROM GUARDA TO:` before a list that isn't closed leaves Guarda out, though `FROM GUARDA TO` is refused.
- **Shapes that aren't that circle.** With the position, `3NM AROUND THE FIRE PERIMETER`, `SQUARE 3NM AROUND` and `MUNICIPALITY OF GUARDA EXC 3NM RADIUS CENTRED ON` each get 003. In the last, the circle is the one part that's free.
- **Other fields inside E).** A line `G) FL200` or `B) 2708100000 C) 2708302359` is prose, and so is `.F) SFC G) FL200` with no space before it. The draft then shows two ceilings or two validities.
- **A second ceiling.** `UP TO FL050 OR FL200, WHICHEVER IS HIGHER`, `SFC TO UNLIMITED` and `UP TO: FL200` each get 000/050.
- **A ground with no elevations, from C++.** `Ground{.unit = airspace_Unit_metres}` is taken as sea level. So examples/estrela.txt is drafted with an upper limit of 030, where its real ground needs 096.
- **A byte order mark.** A sound file that begins with one, as some Windows editors save it, is refused for its heading, which looks right on the screen.

### What else was tried, with no fault found
- 20,000 schedules that mix clock times, SR, SS, shifts and EXC, against a separate model: the periods, the slips, and whether each is clean and drafted. The model took the sun's times from the library's own HJ and HN.
- 20,000 sets of F), G), stated limits and ground, written in feet, metres and flight levels, against exact fractions: the band, and whether each is drafted.
- About 600 lists of corners, some thin and some across the equator or the date line. No whole-minute center within 8 minutes gave a smaller radius, and redrafting a draft changed nothing.
- A notice cut at every byte (only bug 4), and `planner redraft` piped into `planner check`.
- From C++: other rounding modes, floating-point traps, a fork, a stack of 64 KB, and different errors in four threads at once. Memory stayed under 4 MB over 270,000 failed calls and 9,000 short threads.
- Size: 20,000 landmarks, stated limits, labels in E), groups of hours or dates after EXC each took about 0.1 s at most.
