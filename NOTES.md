# Notes

## Open questions
None.

## Rules that must always hold
1. **No corner is left outside the circle.** The radius is measured from the center as it's written, and rounded outward to a whole nautical mile.
2. **No protected height is left outside the band.** The band is rounded outward too, over all of the ground.
3. **The ground is never guessed, and nor is its unit.** A height above ground is never compared with one above sea level unless the caller gave a ground.
4. **No active minute is lost,** at midnight or at either end of the validity, and none is added, except by rounding a sunrise or a sunset outward.
5. **What can't be read never passes.** A boundary or a schedule that can't be read in full is reported, and no summary is drafted from a part of it. For a boundary, that goes as far as the rules for the area, below. Other prose can go unnoticed.
6. **A draft says what was asked for.** It reads back as the same request, with no contradiction.
7. **No limit that E) states lies outside F) to G)** in a notice that passes or is drafted. The rules for heights, below, say what a statement is.
8. **Hours set by the sun leave out no valid minute in which they apply anywhere in the area,** across midnight too. Each time is up to three minutes outside the true one, and never inside it.
9. **Sunrise and sunset are never guessed.** Without an area to work them out for, nothing passes or is drafted, and there are no periods.
10. **A schedule of clock times doesn't depend on the sun,** and its periods need no area.
11. **An EXC that can't be read in full never passes,** is never drafted and has no periods.
12. **A notice that begins with a bracket never passes, and is never drafted, once its end is cut off.**
13. **EXC never takes out the hours of a day that it doesn't name.**

## Other rules
**Notices**
- The format is the ICAO NOTAM: Q), then A) to G).
- A D) at the start of a word in E) is refused as out of order, unless it closes a bracket. So a lettered list can't reach D). A word starts after anything but a letter or a digit.
- Only NOTAMN and NOTAMR are read, one at a time. The heading, its number and D) may be left out. A cancellation, an end of PERM, or anything after G) is refused.
- Times are UTC, and years run from 2000 to 2099. An estimated end is treated as the end.
- A draft keeps the request's wording and coding, apart from line ends and outer spaces. It doesn't wrap lines or remove accents, which is left to transmission.

**The area**
- A notice has one area. A second area that has a position or a radius, or an arc or a border between corners, is reported as unreadable.
- E) may have free prose. The library has no list of places, so it goes by the words around an area or a distance, and refuses a phrase that's in doubt, even a harmless one such as "5NM NE OF THE DAM". Each rule here goes by a list of words, and README.md's limits say what can pass unnoticed.
- Of E), only positions, distances and stated limits are read. Other heights and hours in its prose aren't compared with anything.
- Every position in E) has to belong to the area, and one in another notation, such as "40.25, -7.58", is refused if it's noticed. A distance has to be the radius, unless it's from a landmark, as in "5NM NE OF GUARDA".
- A distance isn't from a landmark if it's from the area or a part of it ("OF IT", "OF THE CENTRE"), if it's a limit ("UP TO", "AND"), or if its sentence has a word such as EXTENDING or PLUS. Any full stop ends that sentence, even an abbreviation's. After the area, it also has to follow the area itself, punctuation, FIRE, LOCATED or SITUATED.
- A distance counts in any unit that's known, such as MILES or METROS, but a radius has to be in NM, KM or M. A unit with no number before it is refused, and so are BUFFER and MARGIN. Feet are a height, unless the words beside them make them a distance.
- A list of corners needs three different ones. It needn't repeat the first if its sentence ends there, apart from words in brackets, and no word such as TO or AND comes straight before it. One that doesn't end at its first corner can't come back to any. Whether its sides cross isn't checked.
- Two lists with only punctuation between them, and neither closed, are one list, and the circle holds both.
- An area is refused if the next word may add to it, as AND, TO, ALONG or EXTENDING may, unless a height follows, as in "AND UP TO 3000FT AGL". The same goes for the word after its heights and after a naming of its own center, such as "AROUND THE FIRE", so "UP TO FL050 TO PROTECT CREWS" is refused too. A full stop ends the area.
- A radius below 100 with the bare unit M is refused, as a likely slip for NM. So `describe_area` spells out METRES for so small a circle.
- A radius has to be called one, by RADIUS, "WI 5NM" or "5NM AROUND".
- If a radius follows its position, the rest of its sentence can't name another center, whatever commas or brackets come between. Any single full stop outside brackets ends that sentence.
- A center is named by CENTRED or AROUND, and by CENTRE, FROM or OF where they begin a phrase. So "INFO FROM LISBOA CONTROL CENTRE" names none. "THE FIRE", "THIS POINT" and the like stand for the position, unless OF or AT and a name follow, as in "THE FIRE AT GUARDA".
- A circular area has to fit with its whole radius. A summary's radius of 999 means 999 NM, and a larger area isn't drafted.
- A summary that's larger than it needs to be, in radius or in height, isn't a contradiction.

**Heights**
- The caller gives the ground as its lowest and its highest elevation, which may be equal.
- A flight level is taken as that many hundred feet above sea level, with no margin for the day's pressure.
- A lower limit of 000 covers any floor, and an upper limit of 999 any ceiling, with no need for the ground.
- An F) or a G) above ground is never drafted without the ground. SFC as a floor is always drafted as 000.
- A floor above ground is counted from the lowest ground, and a ceiling from the highest.
- F) has to be below G) over all of the ground, so a ceiling below the highest ground is a contradiction. With no ground given, a floor of SFC isn't compared with a ceiling above sea level, and nothing is reported.
- E) states a ceiling by UP TO and a height, and a floor and a ceiling by two heights joined by TO, a dash or a slash. They're written as in F) and G), though FEET and METRES may be spelled out. Every statement counts, and the band still comes from F) and G).
- A stated ceiling above G), or a stated floor below F), anywhere over the ground, is a contradiction. An F) of SFC covers any floor, and a G) of UNL any ceiling. Otherwise the ground is needed to compare a height above it with one above sea level.
- A stated floor above G), as in "FL200-FL030", is reported as a ceiling that's too high, and a stated ceiling below F) as a floor that's too low. The ground isn't asked for just to look for these two.
- A stated height is unreadable if it's in feet with no AGL or AMSL, or if its number is too large or has a gap after one or two digits, as in "FL1000" or "10 000FT AMSL". Only the first is reported. Bare metres are taken for a distance.

**Hours**
- A Q) line holds no times, so the hours in D) are checked against the validity in B) and C).
- A period includes its start and not its end. But an end of 2359, in C) or in D), means midnight.
- Hours whose end isn't after their start run into the next day, and belong to the day on which they begin.
- Hours on named dates have to lie wholly within the validity. Daily and weekly hours are cut off by it, and are only a contradiction if they never happen.
- A date takes the year that puts it in the validity, or else nearest to it. It's refused if it comes twice.
- FEB 29 is refused if the nearest February has no 29th. If two are as near, or the validity reaches into both, it's only read if it's in the validity itself.
- A range that would last over a year is refused, as "FEB 27-29" would in late August 2027, where its ends are nearest to different years.
- A date with no month takes the one that was last named. If D) names none, the validity has to lie within one.
- A list of dates that names a month has to begin with one, so "10 AUG 27" is refused. A list ends at its hours, and EXC begins a new one.
- A range with dots such as "MON...FRI", and a period that names its last day, as in "FRI 1800-MON 0600", are reported as unreadable.

**Days left out**
- D) may end with one EXC, which has hours before it, and only weekdays or only dates after it. Punctuation and UTC are ignored there as elsewhere.
- EXC leaves out all the hours that begin on its days, in all of D). The other days keep theirs whole, across midnight too. So "2200-0200 EXC SAT" is active until 0200 on Saturday, and isn't from 2200 on Saturday to 0200 on Sunday.
- If the validity spans more than one month, its dates have to begin with a month. Otherwise a month that's named before EXC still applies after it. "13-15 0600-2100 EXC AUG 14" is refused because its first date has no month.
- It may name a day that has no hours, or that's outside the validity. But each end of a range takes its own nearest year, so "EXC JAN 01-JUN 30" runs backward in an August notice, and is refused.
- Hours that are left out get no finding, even as a slip, and needn't lie within the validity.
- A range of days and its hours that has nothing left is reported as not covered by B) and C). Each day in a list is a range of its own, so "AUG 13 14 H24 EXC 14" is reported and "AUG 13-14 H24 EXC 14" isn't.

**Sunrise and sunset**
- MINUS or PLUS is a word of its own, and its minutes have one or two digits. So "SR MINUS05" is read, and "SRMINUS5" and "SR MINUS005" aren't. Only spaces may come on either side of it, so "SS UTC PLUS 1" and "SS, PLUS 14" are refused. HJ and HN take no minutes.
- A list of corners is within 25°N to 45°N and 35°W to 0° if each corner is, and a circular area if its rim is. The limits themselves are inside. For the sun's times, a side is the shortest line between its corners.
- Hours that end by the midnight after their start are never a slip, however long they are. An end of 2359, 2400 or 0000 is that midnight.
- The rounded times for the whole area decide whether an end is after its start, and whether hours last over 20 hours. So "1900-SS" isn't a slip while the sun sets after 1900 in a part of the area.
- A slip is reported once for each range of days and its hours, with the first date on which it reaches into the validity. That may be the day before B). Those hours get no other finding.
- Hours on named dates that fall outside the validity get one finding, with their first start if it's before B), and their last end if it's after C). Days that are left out don't count.
- If the sun's times can't be worked out, that's the only finding about the hours, even if D) has clock times too.
