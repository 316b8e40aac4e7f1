# Reviews

## 2027-01-09, at bbcedc0
One bug was found. Everything below was seen on the built server.

### Bug: a tile that lies wholly on top of narrow pieces is published
**Input.** A sunburst whose designer added a center tile, and forgot to trim the rays for it. Add the glazes of README.md, and these shapes:
- `ray-K`, for each K from 0 to 7: `[[0, 0], [200, 25*K], [200, 25*K + 25]]`
- `center`: `[[0, 0], [8, 0], [8, 8], [0, 8]]`

At the starting tolerance of 0.5 mm, save this, with the first placement once for each K, and approve it:

```json
{"title": "Sun", "repeat": {"width": 400, "height": 400},
 "placements": [
   {"shape": "ray-K", "group": "ray", "at": [200, 200], "copies": [
     {"by": "mirror", "through": [200, 200], "angle": 0},
     {"by": "turn", "around": [200, 200], "count": 4}]},
   {"shape": "center", "group": "center", "at": [196, 196]}],
 "contrast": [["center", "ray"]],
 "sizes": [{"name": "s", "width": 400, "height": 400}],
 "schemes": [{"name": "c", "glazes": {"center": "white", "ray": "cobalt"}}]}
```

**The right answer** is an `overlap`, and 409 `has_faults`. The 64 rays fill the panel by themselves, so all of the center tile is on top of them, and it can't be laid. NOTES.md measures an overlap by the widest circle that fits in it. That's 8 mm here, or 16 times the tolerance, which SPEC.md and rule 1 forbid.

**What the program did.** It reported no faults, approved the version with 200, and counted 65 whole pieces. A 9 mm center is refused.
- The same happens with a 32 mm center at a tolerance of 2 mm, and a 64 mm one at 4 mm.
- With both groups in white, it found no clash either.
- It doesn't take rays. At 4 mm, a 100 by 8 mm strip that lies along the joint between 100 mm squares is published, and counted.

### For the owner to decide
README.md or NOTES.md allows each of these, but each could hurt a user.
1. **Should a center tile count as touching the rays all round it?** Trim the rays above to fit a 30 mm center, and set the tolerance to 2 mm. The center's whole outline lies against rays, but each ray has just 1.875 mm of it, so none touches. White on white is published, though the two are marked as contrasting. With a honey center and white rays, retiring honey *proposes* a white center, which looks like what SPEC.md forbids.
2. **Should a correction warn when it makes contrasting pieces look alike?** With the star published, setting cobalt to `#1d6b4e` gets a plain 200, though it touches green, `#1d6b4f`. The version stays in the catalog, and later proposals keep the two side by side.
3. **Should a list mark a report that's out of date?** After a correction gave a withdrawn version a clash, the list of versions showed no faults, while reading that version showed the clash.
4. **Should there be proposals for a version with an `edge_gap`?** It gets them, with no warning, though no colors would let it be approved.
5. **Should it be possible to demote a master?** Someone who's made one by mistake stays one: the first master's attempt to undo it gets 403.
6. **Do long, curved pieces have to be checked faster?** Spiral arms of 64 corners that reach 950 mm from one center took about 2 s for 96 arms, 30 s for 512 and 100 s for 1,024, on a busy machine. 2,000 got 503 after five minutes, on an idle one. Such arms are hardly real tiles, so this isn't counted as a bug.

### What else was tried
- **Counts and border lists:** about 3,300 random tilings by convex and concave quadrilaterals, with shifted rows, outlines and openings, at five tolerances, against a separate model. Counts, corners, order, pages and 70,000 areas agreed, except at one corner of a rectangle, where the program does as NOTES.md says.
- **Corrections:** each role, bad names and colors, a published clash, proposals afterwards, and repeats with an idempotency key.
- **Races and restarts:** eight callers corrected, approved, withdrew and changed the tolerance for a minute, and the catalog never showed a clash or two colors for one glaze. Eight kills during corrections lost none that had been answered. A data file that's cut short is refused at the start.
- **Odd input:** control characters, markup and Arabic in titles, read back from the SVG; unknown and repeated fields; odd version numbers and cursors; a dealer asking for a withdrawn version.
- **Edges and sizes:** diagonal joints at about the tolerance, a ring as narrow as the tolerance, a catalog of 210 versions with the most figures, and cutting lists of 2,000 shapes.

## 2027-01-09, second review, at ca08c00
Three bugs were found, each smaller than the one above, which is still open. None publishes a gap, an overlap or a clash. Everything below was seen on the built server, with the glazes of README.md.

### Bug 1: a fine tolerance finds a clash between rays that don't touch, and withdraws the version
**Input.** A sunburst of 128 rays, white and cobalt by turns. For each K from 0 to 15, add the shape `ray-K`: `[[0, 0], [400, 25*K], [400, 25*K + 25]]`. Save this, with both placements once for each K, and with `a` and `b` swapped where K is odd:

```json
{"title": "Sun", "repeat": {"width": 800, "height": 800},
 "placements": [
   {"shape": "ray-K", "group": "a", "copies": [{"by": "turn", "count": 4}]},
   {"shape": "ray-K", "group": "b", "flip": true, "copies": [{"by": "turn", "count": 4}]}],
 "contrast": [["a", "a"], ["a", "b"], ["b", "b"]],
 "sizes": [{"name": "s", "width": 800, "height": 800}],
 "schemes": [{"name": "c", "glazes": {"a": "white", "b": "cobalt"}}]}
```

Approve it at 0.5 mm, and set the tolerance to 0.01. Then retire cobalt, and ask for substitutions.

**The right answer** is that the tighter tolerance withdraws nothing, and that green and honey are proposed for `b`, as they are at 0.5 mm. Every corner is exact, so a ray of the other color fills the wedge between any two of one color, right to its point. NOTES.md says that those two don't touch.

**What the program did.** The tolerance withdrew the version. Approving it got 409 `has_faults`, with a `clash` of `b` with `b` at `[0.009, 0.004]`, and one of `a` with `a`. The substitutions were empty with `complete` true, which README.md says means that none exists.
- More rays fail at looser tolerances: 256 at 0.02 mm, 512 at 0.05, 1,000 at 0.1 and 2,000 at 0.25.
- No sunburst failed at 0.5 or 2 mm, and none of up to 64 rays failed at any tolerance that was tried.

### Bug 2: a symmetrical tile is sometimes listed as `mirrored`
**Input.** Add the shape `kite`, `[[0, 0], [92.295, -38.231], [100, 0], [92.295, 38.232]]`, whose two sides differ by 0.001 mm, as rounding can leave them. Save and approve this, and ask for its counts:

```json
{"title": "Kites", "repeat": {"width": 100, "height": 76.463},
 "placements": [
   {"shape": "kite", "group": "a"},
   {"shape": "kite", "group": "a", "flip": true, "turn": 180, "at": [92.295, 38.231]}],
 "sizes": [{"name": "s", "width": 600, "height": 400}],
 "schemes": [{"name": "c", "glazes": {"a": "white"}}]}
```

**The right answer** is one line, of 49 whole and 29 border pieces, as it is with 38.231 on both sides. NOTES.md lists a reflected piece apart only if its mirror image is more than 0.05 mm off.

**What the program did.** It gave two lines: 24 whole and 12 border pieces plain, and 25 and 17 `mirrored`. The totals are right, but the cutter is told to make two kinds of one tile.
- It's rare. Of 3,200 random symmetrical shapes, drawn at a slant and rounded to 0.01 or 0.001 mm, it happened to four: two ovals, and two disks with a flat side.

### Bug 3: repeating an old change of tolerance changes a published version's counts
**Input.** Save a pattern of 100 mm squares, with a size of 599.8 by 400 mm. Then:
1. Set the tolerance to 0.1, with an `Idempotency-Key` header.
2. Set it to 0.5, and approve the version. It takes 24 whole pieces.
3. Send the first request again, with the same key, as a client's late retry would.

**The right answer** is the first reply again, and no change. That's what the key is for.

**What the program did.** It gave the first reply, and the tolerance stayed 0.5. But the version's counts became 20 whole and 4 border pieces, which are those at 0.1 mm.
- A repeat with a key goes wrong in a smaller way for `recolor`. If the old draft was deleted in between, it gets 404 and not its first 201, though the new draft exists.

### For the owner to decide
1. **Should colors be proposed for a version that also needs a retired shape?** With the star published, retire `arm` and cobalt. Honey is proposed for fez, but saving that gets 409 `retired_material`. The reply does list the shape under `retired`.
2. **Do sunbursts in a slanted outline have to be checked faster?** One triangular or fan-shaped size took under a second for 360 rays, 3 to 4 s for 720, and about 30 s for 2,000, where a square or round one took 1 s. So many rays are hardly real tiles, so this isn't counted as a bug.

### What else was tried
- **Upgrades:** data saved by five earlier releases, opened directly and through each release in turn. Lists, counts and drawings were the same, and old tokens, border lists, deleting, retiring and a correction's check for a clash all worked.
- **Proposals and clashes:** 1,500 random grids with shifted rows, and with close and identical colors, against a separate model that tries every coloring. Every report's clashes agreed, and so did the 971 schemes that had lost a glaze, 322 of which had no remedy.
- **Wild designs:** 2,500 with specks, needles, far-off copies, extreme shifts and tiny figures, through saving, counts, border lists, drawings and proposals. None got a 5xx, and the slowest request took 15 s. Diagonal strips up to 1.4 m long in a 10 m round panel took 3 s at most.
- **Input and lists:** numbers in odd forms, lists of the wrong length, a design read back and sent again, U+FFFF in a title, patterns whose names begin alike, and pages of reports with 1,632 faults each.
- **Accounts:** names that differ by case, spaces or accents, and a designer who's demoted during a check, whose save gets 403.
