# Reviews

## 2027-01-09, at bbcedc0
One bug was found. Everything below was seen on the built server.

### Bug: a tile that lies wholly on top of narrow pieces is published
**Input.** A sunburst whose designer added a center tile, and forgot to trim the rays for it. Add the glazes of README.md, and these shapes:
- `ray-K`, for each K from 0 to 7: `[[0, 0], [200, 25*K], [200, 25*K + 25]]`
- `center`: `[[0, 0], [8, 0], [8, 8], [0, 8]]`

At the starting tolerance of 0.5 mm, save this, with the first placement once for each K, and approve it:

```json
{"title": "Sun", "repeat": {"width": 400, "height": 400},
 "placements": [
   {"shape": "ray-K", "group": "ray", "at": [200, 200], "copies": [
     {"by": "mirror", "through": [200, 200], "angle": 0},
     {"by": "turn", "around": [200, 200], "count": 4}]},
   {"shape": "center", "group": "center", "at": [196, 196]}],
 "contrast": [["center", "ray"]],
 "sizes": [{"name": "s", "width": 400, "height": 400}],
 "schemes": [{"name": "c", "glazes": {"center": "white", "ray": "cobalt"}}]}
```

**The right answer** is an `overlap`, and 409 `has_faults`. The 64 rays fill the panel by themselves, so all of the center tile is on top of them, and it can't be laid. NOTES.md measures an overlap by the widest circle that fits in it. That's 8 mm here, or 16 times the tolerance, which SPEC.md and rule 1 forbid.

**What the program did.** It reported no faults, approved the version with 200, and counted 65 whole pieces. A 9 mm center is refused.
- The same happens with a 32 mm center at a tolerance of 2 mm, and a 64 mm one at 4 mm.
- With both groups in white, it found no clash either.
- It doesn't take rays. At 4 mm, a 100 by 8 mm strip that lies along the joint between 100 mm squares is published, and counted.

### For the owner to decide
README.md or NOTES.md allows each of these, but each could hurt a user.
1. **Should a center tile count as touching the rays all round it?** Trim the rays above to fit a 30 mm center, and set the tolerance to 2 mm. The center's whole outline lies against rays, but each ray has just 1.875 mm of it, so none touches. White on white is published, though the two are marked as contrasting. With a honey center and white rays, retiring honey *proposes* a white center, which looks like what SPEC.md forbids.
2. **Should a correction warn when it makes contrasting pieces look alike?** With the star published, setting cobalt to `#1d6b4e` gets a plain 200, though it touches green, `#1d6b4f`. The version stays in the catalog, and later proposals keep the two side by side.
3. **Should a list mark a report that's out of date?** After a correction gave a withdrawn version a clash, the list of versions showed no faults, while reading that version showed the clash.
4. **Should there be proposals for a version with an `edge_gap`?** It gets them, with no warning, though no colors would let it be approved.
5. **Should it be possible to demote a master?** Someone who's made one by mistake stays one: the first master's attempt to undo it gets 403.
6. **Do long, curved pieces have to be checked faster?** Spiral arms of 64 corners that reach 950 mm from one center took about 2 s for 96 arms, 30 s for 512 and 100 s for 1,024, on a busy machine. 2,000 got 503 after five minutes, on an idle one. Such arms are hardly real tiles, so this isn't counted as a bug.

### What else was tried
- **Counts and border lists:** about 3,300 random tilings by convex and concave quadrilaterals, with shifted rows, outlines and openings, at five tolerances, against a separate model. Counts, corners, order, pages and 70,000 areas agreed, except at one corner of a rectangle, where the program does as NOTES.md says.
- **Corrections:** each role, bad names and colors, a published clash, proposals afterwards, and repeats with an idempotency key.
- **Races and restarts:** eight callers corrected, approved, withdrew and changed the tolerance for a minute, and the catalog never showed a clash or two colors for one glaze. Eight kills during corrections lost none that had been answered. A data file that's cut short is refused at the start.
- **Odd input:** control characters, markup and Arabic in titles, read back from the SVG; unknown and repeated fields; odd version numbers and cursors; a dealer asking for a withdrawn version.
- **Edges and sizes:** diagonal joints at about the tolerance, a ring as narrow as the tolerance, a catalog of 210 versions with the most figures, and cutting lists of 2,000 shapes.
