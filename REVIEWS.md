# Reviews

## 2027-01-09, at 8c3c774
Each case changes this notice, has no ground, and was run through the released library from C++.
```text
(D1234/27 NOTAMN
Q) LPPC/QRTCA/IV/BO/W/000/050/4015N00735W005
A) LPPC B) 2708131400 C) 2708152100
E) 3NM RADIUS CENTRED ON 401500N 0073500W
F) SFC G) 5000FT AMSL)
```

### Bugs, worst first
**1. A range after EXC with a FEB 29 that doesn't exist leaves out a whole year, with no finding.**
- Input: B) 2702250000, C) 2703102359 and D) `0600-2100 EXC FEB 27-29`. 2027 has no 29 February.
- Right: refuse it, as the same notice for 2026 is refused ("there's no FEB 29"), or else leave out just 27 and 28 February. D) doesn't leave out any day of March, and no active minute may be lost (SPEC.md, and rule 4 in NOTES.md).
- Seen: the check is clean and it's drafted, but the only periods are on 25 and 26 February. 1 to 10 March are lost. `EXC FEB 27-28` keeps them.
- It also happens in the year after a leap year. With B) 2902250000 and C) 2903102359, `0600-2100 EXC FEB 29-MAR 02` is clean, and loses 25 to 28 February.

**2. A date that's written with its year is read as two dates, if a month was named earlier.**
- Input: B) 2708130000, C) 2708312359 and D) `AUG 13-31 0600-2100 EXC 14 AUG 27`, or the same with `14AUG27`.
- Right: refuse it, as `0600-2100 EXC 14 AUG 27` is refused. NOTES.md says that a month comes before its dates, and that `10 AUG 27` is refused.
- Seen: it's clean and drafted, and 27 August has no period, as well as the 14th. Without EXC it adds a day: `AUG 13 0600-2100, 14 AUG 27 0600-2100` is active on the 27th.

**3. A stated ceiling of six digits with a space in it is passed over.** This one is unlikely in a real notice.
- Input: E) goes on with `. UP TO 100 000FT AMSL`.
- Right: an unreadable height, as `100000FT AMSL` and `10 000FT AMSL` are. NOTES.md says so of any number that F) would refuse.
- Seen: it's clean, and is drafted with a band of 000/050.

### Gaps for the owner to decide
README.md and NOTES.md name most of these, and don't clearly rule out the rest. Each could hurt a user.

These are drafted, with less protected than the writer may have meant:
- **Heights in other words.** `SURFACE TO FL200`, `UP TO AND INCLUDING FL200`, `UP TO ALT 9000FT AMSL`, `UP TO 9000 AMSL`, `BELOW FL200`, `FL100-200` and `1000-9000FT AMSL` each get 000/050. With F) 2000FT AMSL, `FL010 UP TO FL050` gets 020/050.
- **A radius with a stray space.** `12, 5NM RADIUS`, `12. 5NM RADIUS` and `1 5NM RADIUS` each get a radius of 005.
- **More area in words.** The radius stays 003 if the center is followed by `AS WELL AS SEIA`, `, GUARDA AND SEIA` or `. SECOND AREA: 10NM NE OF GUARDA`, or by a sentence with `29TNE7100090000` or `39 40 00, -8 10 00`.
- **A broken latitude.** `40 1500N 00735W RADIUS 3NM` and `40-1500N 0073500W RADIUS 3NM` are drafted at 1500N, 2,800 km away. Checking them against the old Q) does report it.
- **Hours in E).** `ACTIVE 0600-2300` in E) isn't compared with anything. A late `d) 0600-2100` in small letters, or a `D)` after a bracket that's left open, is prose too.
- **Hours after EXC.** `0600-2100 EXC 14 10-12`, meant as two hours off, frees all of the 14th.
- **The night after a day that's left out.** `2200-0200 EXC SAT` isn't active from 0000 to 0200 on Sunday, and is on Saturday. This is the open question in NOTES.md.
- **A height with no unit, from C++.** `Height{.kind = airspace_Height_above_sea, .above_sea = {.amount = 1500}}` is drafted as 1500FT AMSL. A ground with no unit throws.

These give the wrong days, or refuse a sound notice:
- **A month carries over into EXC.** From 28 July to 3 August, `JUL 28-AUG 03 0600-2100 EXC 30` is clean and leaves out nothing, since it's read as 30 August. From 28 August to 30 September, `AUG 28-SEP 30 0600-2100 EXC 29` leaves out only 29 September.
- **A range after EXC can "run backward".** `EXC DEC 24-JAN 02` is refused in a notice for all of 2027, and `EXC OCT 01-MAY 31` in one from 15 May to 15 October.

### What else was tried, with no fault found
- 6,000 random schedules of clock times, most with EXC, against a separate calendar model: the periods, and whether each is clean and drafted.
- HJ and HN for about 800 areas, up to the whole region, on days from 2000 to 2099, against a separate model of the sun. Each time was from 0.4 to 1.6 minutes outside the true one.
- 1,500 lists of corners that were built 2 m inside or outside a known circle, and 50,000 areas through `describe_area` and `read_area`.
- 60,000 damaged notices, none of which stopped a call. Also odd spaces and dashes, two notices in one text, labels inside E), and values that are out of range from C++.
- Eight threads at once, whose answers agreed, in under 4 MB.
- Size: 20,000 corners with HJ for a year took 0.2 s. With those corners spread over the region, for a century, a check, a draft and the periods took 4 s together.
