# Notes

## Open questions
- **Is the five minutes that a check may take one of the limits past which a version is read with its saved report?** It isn't: only the limits on tiles are, and a read that runs out of time gets 503, as saving would. The alternative could show an old, clean report just because the server was busy.

## Rules that must always hold
1. No published panel has a gap or an overlap wider than the workshop's tolerance.
2. A piece that neighboring repeats share is counted exactly once.
3. A suggested substitution never gives the same color to touching pieces that are marked as contrasting, and nor does a published scheme.
4. Nothing in the catalog needs a retired shape or glaze.
5. Dealers see only what the master approved, and a version never changes once it's saved.
6. A proposal never brings close colors together on touching pieces that are marked as contrasting.
7. A version that has ever been published is never lost, and a pattern's version number never names two designs.
8. An unpublished version, read by itself, shows the faults that approving it then would find.

## Other rules
### Fit
- A gap or an overlap goes by its width: the widest circle that fits in it. A long hairline joint passes, and a small missing tile doesn't.
- A size is a panel's width and height. Shapes are real tiles, so they are never scaled.
- A gap is measured to about 0.001 mm along an edge. Among corners, one that's up to 2% under the tolerance may be refused. Overlaps are measured in the same way.
- The whole repeat has to fit, even a part that no size shows. A one-off panel is a repeat as large as the panel.
- A report has at most one gap for each sixteenth of the repeat, 20 overlaps, one edge gap for each size, and one clash for each scheme and pair of groups. If a piece is too thin, it has only those faults.
- Two pieces are the same if they have the same shape and group, and lie corner on corner, in order, within the tolerance, in the same repeat or another. In different groups, they overlap.

### Counts
- A piece is whole if it sticks out of the panel by no more than half the tolerance. One that reaches no further than that into the panel isn't laid, and if that leaves too wide a gap, the size has an `edge_gap`.
- A tile that the panel's edge cuts is one border piece, even if it's cut in two. Offcuts aren't reused, and nothing is added for breakage.
- A glazed tile can't be laid face down, so a reflected piece is listed apart, as `mirrored`, unless its mirror image lies on its shape to within 0.05 mm all the way round.
- An unpublished version whose repeat doesn't fit has no counts.

### Colors
- Pieces touch if they run together, no more than the tolerance apart, for longer than the tolerance. If that's spread over edges that are each shorter, it has to come to twice the tolerance. So pieces that meet only at a corner don't touch, and at 4 mm nor do those that share 3 mm of an edge.
- Round tiles that meet at one point touch if their edges there are short enough to end less than the tolerance apart, even with a piece between them. So disks of 64 corners clash at 100 mm across, and don't at 120 mm.
- Edges that spread to more than the tolerance apart, as a slim ray's two neighbors do, don't touch if other pieces fill the wedge between them to within the tolerance of its point. They always touch if any part of it is bare for longer than the tolerance.
- Two glazes with the same color code are the same color. In a designer's own scheme, any other two count as contrasting, however close they are.
- Two colors are close if 2r² + 4g² + 3b² is under 3,600, where r, g and b are the differences in their channels. A proposal leaves close colors on touching, contrasting groups only if both keep the very glazes that their scheme gave them, and even those never share a color.
- A group may be marked as contrasting with itself, and then no two of its pieces may touch.
- A proposal changes only the groups whose glaze is retired, unless nothing works that way. Nearer colors are tried first, and it may give one color to groups that aren't marked.
- A scheme's proposals are `complete` unless the search had to stop early. So if they're complete and there are none, none exists. A search that stops before it knows whether the other groups can keep their glazes doesn't go on to change them.
- Proposals go by which pieces touch at the tolerance of that moment, as an approval would. If the pieces don't fit at that tolerance, asking for proposals gets 409 `has_faults`.
- No substitution is proposed for a retired shape, which takes a new design.

### The catalog
- Anyone may join as a dealer, and a master can't be demoted.
- Several versions of a pattern can be published at once. Any designer may read any version, and add to any pattern.
- A dealer can tell from a published version's number that the pattern has earlier ones, but learns nothing else about those that aren't published.
- Approving checks the version again, at the tolerance of that moment. A withdrawn version can be approved again, unless it needs a retired material.
- Retiring is final, and the name stays taken. It withdraws a whole version, even if only one of its schemes has the glaze. No new version may use a retired material.
- A new release doesn't check the catalog again, so a published version keeps its report and counts. Approving it again rechecks it, but if that's refused it stays listed until the master withdraws it.
- A looser tolerance leaves the catalog and its counts as they were.
- If tightening the tolerance is cut short or refused, the tolerance stays as it was and nothing is withdrawn, but versions that had already passed keep their new counts. Sending it again checks only the rest.
- If an approval and a change of tolerance cross, one may get 409 `try_again`.

### Unpublished versions
- Reading one, or its counts or drawing, goes by the tolerance of that moment, and saves nothing. If the design is past a limit on tiles at that tolerance, it goes by the report that it was saved with, as the lists always do.
- The master, or the designer who saved it, may delete a version that has never been published. That frees its room, and its number is never given again.
- A deletion is refused in this order: 403 for a dealer, 404 if there's no such version, 403 for another designer, and 409 `not_draft`.
- A recoloring that has begun still saves its new draft if the old one is deleted meanwhile.

### Limits
- The tolerance is 0.01 to 4 mm. A repeat's or a panel's side is 10 mm to 10 m. A shape has 3 to 64 corners, each within 1,000 mm of its origin on both axes.
- A design has up to 2,000 pieces with their copies, 16 groups, 256 contrasts, 12 sizes and 12 schemes. A placement has up to 8 `copies`, each with a `count` of 2 to 64.
- A panel has up to 1,100,000 tiles. Up to 5,000 may lie near one piece, or in one sixteenth of the repeat. Past either, the design gets 422.
- A check that takes over five minutes gets 503, and saves nothing.
- The workshop holds up to 1,000 glazes, 10,000 shapes and 10,000 versions.
