# Notes

## Open questions
None.

## Rules that must always hold
1. **No corner is left outside the circle.** The radius is measured from the center as it's written, and rounded outward to a whole nautical mile.
2. **No protected height is left out.** The band is rounded outward too, over all of the ground. No limit that E) states lies outside F) to G) in a notice that passes or is drafted.
3. **The ground is never guessed, and nor is its unit.** A height above ground is never compared with one above sea level unless the caller gave a ground.
4. **No active minute is lost, and none is added,** at midnight or at either end of the validity. EXC never takes out the hours of a day that it doesn't name. Hours set by the sun keep each valid minute in which they apply anywhere in the area, and only their rounding may add any, up to three at each end.
5. **What can't be read in full never passes, and is never drafted.** That goes for a schedule with its EXC, and for a sunrise or a sunset with no area to work it out for, and neither has any periods. It goes for a notice that begins with a bracket and has lost its end. It goes for a boundary too, as far as the rules for the area, below.
6. **A draft says what was asked for.** It reads back as the same request, with no contradiction.
7. **A schedule of clock times doesn't depend on the sun,** and its periods need no area.

## Other rules
These are the ones that neither SPEC.md nor README.md gives.

**Notices**
- Only NOTAMN and NOTAMR are read, one at a time. The heading and its number may be left out. A cancellation, an end of PERM, or anything after G) is refused.
- A D) in E) is only out of order at the start of a word, which is after anything but a letter or a digit. So a lettered list can't reach D).
- Years run from 2000 to 2099. An estimated end is treated as the end.
- A draft keeps the request's wording and coding, apart from line ends and outer spaces. It doesn't wrap lines or remove accents, which is left to transmission.

**The area**
- A second area that has a position or a radius, or an arc or a border between corners, is reported as unreadable. So is a position in another notation, such as "40.25, -7.58", if it's noticed.
- A distance has to be the radius, unless it's from a landmark, as in "5NM NE OF GUARDA". It isn't from a landmark if it's from the area or a part of it ("OF IT", "OF THE CENTRE"), if it's a limit ("UP TO", "AND"), or if its sentence has a word such as EXTENDING or PLUS. After the area, it also has to follow the area itself, punctuation, FIRE, LOCATED or SITUATED.
- A distance counts in any unit that's known, such as MILES or METROS. A unit with no number before it is refused, and so are BUFFER and MARGIN. Feet are a height, unless the words beside them make them a distance.
- A list of corners needs three different ones. It needn't repeat the first if its sentence ends there, apart from words in brackets, and no word such as TO or AND comes straight before it. One that doesn't end at its first corner can't come back to any. Whether its sides cross isn't checked.
- Two lists with only punctuation between them, and neither closed, are one list, and the circle holds both.
- An area is refused if the next word may add to it, as AND, TO, ALONG or EXTENDING may, unless a height follows, as in "AND UP TO 3000FT AGL". The same goes for the word after its heights and after a naming of its own center, such as "AROUND THE FIRE", so "UP TO FL050 TO PROTECT CREWS" is refused too. A full stop ends the area.
- A radius has to be called one, by RADIUS, "WI 5NM" or "5NM AROUND".
- A radius below 100M is a likely slip for NM, so `describe_area` spells out METRES for so small a circle.
- If a radius follows its position, the rest of its sentence can't name another center, whatever commas or brackets come between. Any single full stop outside brackets ends that sentence.
- A center is named by CENTRED or AROUND, and by CENTRE, FROM or OF where they begin a phrase. So "INFO FROM LISBOA CONTROL CENTRE" names none. "THE FIRE", "THIS POINT" and the like stand for the position, unless OF or AT and a name follow, as in "THE FIRE AT GUARDA". Straight after the radius, a vaguer word or a time needs a comma first, as "AROUND THE AREA" and "FROM SUNRISE" do.
- A summary's radius of 999 means 999 NM, and a larger area isn't drafted.

**Heights**
- A flight level is taken as that many hundred feet above sea level, with no margin for the day's pressure.
- F) has to be below G) over all of the ground, so a ceiling below the highest ground is a contradiction. With no ground given, a floor of SFC isn't compared with a ceiling above sea level, and nothing is reported.
- E) states a ceiling by UP TO and a height, and a floor and a ceiling by two heights joined by TO, a dash or a slash. They're written as in F) and G), though FEET and METRES may be spelled out. Every statement counts, and the band still comes from F) and G).
- An F) of SFC covers any stated floor, and a G) of UNL any stated ceiling, with no need for the ground.
- A stated floor above G), as in "FL200-FL030", is reported as a ceiling that's too high, and a stated ceiling below F) as a floor that's too low. The ground isn't asked for just to look for these two.
- A stated height is unreadable if it's in feet with no AGL or AMSL, or if its number is too large or has a gap after one or two digits, as in "FL1000" or "10 000FT AMSL". Only the first is reported. Bare metres are taken for a distance.

**Hours**
- A period includes its start and not its end. But an end of 2359, in C) or in D), means midnight.
- Hours whose end isn't after their start run into the next day, and belong to the day on which they begin.
- Daily and weekly hours are cut off by the validity, and are only a contradiction if they never happen.
- Each day in a list is a range of its own, so "AUG 13 14 H24 EXC 14" is reported as not covered, and "AUG 13-14 H24 EXC 14" isn't.
- EXC may name a day that has no hours, or that's outside the validity.
- A range with dots such as "MON...FRI", and a period that names its last day, as in "FRI 1800-MON 0600", are reported as unreadable.

**Dates**
- A date with no month takes the one that was last named, even after EXC if the validity has only one. If D) names none, the validity has to lie within one. If it names any, its first date needs one, so "13-15 0600-2100 EXC AUG 14" is refused.
- A list of dates that names a month has to begin with one. A list ends at its hours, and EXC begins a new one.
- A date takes the year that puts it in the validity, or else nearest to it. It's refused if it comes twice.
- If two Februaries are as near, or the validity reaches into both, FEB 29 is only read if it's in the validity itself.
- Each end of a range takes its own year. The range is refused if it would then run backward, as "JAN 01-JUN 30" would in an August notice, or last over a year, as "FEB 27-29" would in late August 2027.

**Sunrise and sunset**
- MINUS or PLUS is a word of its own, and its minutes have one or two digits. So "SR MINUS05" is read, and "SRMINUS5" and "SR MINUS005" aren't. Only spaces may come on either side of it, so "SS UTC PLUS 1" and "SS, PLUS 14" are refused. HJ and HN take no minutes.
- A list of corners is in the region if each corner is, and a circular area if its rim is. The limits themselves are inside. For the sun's times, a side is the shortest line between its corners.
- An end of 2359, 2400 or 0000 doesn't run past midnight, so it's never a slip.
- The rounded times for the whole area decide whether an end is after its start, and whether hours last over 20 hours. So "1900-SS" isn't a slip while the sun sets after 1900 in a part of the area.
- A slip is reported once for each range of days and its hours, with the first date on which it reaches into the validity. That may be the day before B). Those hours get no other finding.
- Hours on named dates that fall outside the validity get one finding, with their first start if it's before B), and their last end if it's after C). Days that are left out don't count.
- If the sun's times can't be worked out, that's the only finding about the hours, even if D) has clock times too.
