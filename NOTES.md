# Notes

## Open questions
- **Which format?** SPEC.md names none. Its summary and lettered fields are those of an ICAO NOTAM, so that's what is read and written: Q), then A) to G).
- **What covers the hours?** A Q) line holds no times. So the hours in D) are checked against the validity in B) and C).
- **Is one ground elevation enough?** A fire's ground is seldom flat, so the caller gives its lowest and highest elevation. They may be equal.
- **Are sunrise and sunset needed?** Their official times come from tables that the library doesn't have. A schedule with SR or SS is reported as unreadable, and can't be drafted.
- **Can a notice have several areas?** SPEC.md speaks of one boundary. A second area, or an arc or a border between corners, is reported as unreadable.

## Rules that must always hold
1. **No corner is left outside the circle.** The radius is measured from the center as it's written, and rounded outward to a whole nautical mile.
2. **No protected height is left outside the band.** The band is rounded outward too, over all of the ground.
3. **The ground is never guessed.** A height above ground is never compared with one above sea level unless the caller gave the ground's elevation.
4. **No active minute is lost,** at midnight or at either end of the validity, and none is added.
5. **What wasn't understood never passes.** A boundary or a schedule that can't be read in full is reported, and no summary is drafted from a part of it.
6. **A draft says what was asked for.** It reads back as the same request, with no contradiction.

## Other rules
