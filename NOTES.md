# Notes

## Rules that must always hold
1. No published panel has a gap or an overlap wider than the workshop's tolerance, along its outline and its openings as anywhere else, and however many pieces make the overlap.
2. Every tile that a panel needs is counted exactly once, even one that neighboring repeats share, and no other is.
3. A suggested substitution never gives the same color to touching pieces that are marked as contrasting, and nor does a published scheme. That includes a piece and a group that runs along it, however finely the group is divided.
4. Nothing in the catalog needs a retired shape or glaze.
5. Dealers see only what the master approved, and a version never changes once it's saved.
6. A proposal never brings close colors together on touching pieces that are marked as contrasting.
7. A version that has ever been published is never lost, and a pattern's version number never names two designs.
8. An unpublished version, read by itself, shows the faults that approving it then would find.
9. The border list always agrees with the counts, for each shape, glaze and side.
10. Only the master changes a glaze's color.
11. A glaze has one color at a time, the same wherever it's shown, and a correction that was answered with 200 survives a restart.
12. Repeating a request that succeeded, under the same key, changes nothing.

## Other rules
### Fit
- A gap or an overlap goes by its width: the widest circle that fits in it. A long hairline joint passes, and a small missing tile doesn't.
- An overlap is whatever is covered twice, by any number of pieces, along with the fine joints between those. README.md says which joints are fine, and when rims are refused where several pieces meet.
- Shapes are real tiles, so they are never scaled to a size.
- A gap is measured to about 0.001 mm along an edge. Among corners, one that's up to 2% under the tolerance may be refused. An overlap of two pieces is measured in the same way.
- The whole repeat has to fit, even a part that no size shows. A one-off panel is a repeat as large as the panel.
- A report has at most one gap for each sixteenth of the repeat, 20 overlaps, one edge gap for each size, and one clash for each scheme and pair of groups. If a piece is too thin, it has only those faults. An overlap that takes three or more pieces names the top two, and is only listed once no two pieces overlap too much by themselves.
- Two pieces are the same if they have the same shape and group, and lie corner on corner, in order, within the tolerance, in the same repeat or another. In different groups, they overlap.

### Shaped sizes
- The panel is what's inside a size's outline, or its rectangle if there's none, and outside every opening. Its edge includes the openings' edges.
- An outline lies within the rectangle, and may touch it. An opening lies inside the panel's outer edge, and neither touches that nor shares a point with another opening. That's judged exactly, with no tolerance.
- Distances go in a straight line to a figure's nearest point, and are measured as closely as gaps are. Past a corner of the rectangle itself, they go along each axis.
- A fault's place is in the pattern, as the placements are, even in a shaped size. Only figures and the border list are measured from the size's corner.

### Counts
- A tile is laid if any part of it is more than half the tolerance inside the panel. It's then whole if no part is more than that outside, so an opening or a notch that's no wider than the tolerance cuts nothing.
- A size has an `edge_gap` if a point more than half the tolerance inside the panel is further than that from every laid tile, or if no tile is laid.
- A tile that the panel's edge cuts is one border piece, however many parts it's cut into. Offcuts aren't reused, and nothing is added for breakage.
- A glazed tile can't be laid face down, so a reflected piece is listed apart, as `mirrored`, unless its mirror image lies on its shape to within 0.05 mm all the way round. README.md says how closely that's judged.
- An unpublished version whose repeat doesn't fit has no counts, and no border list.
- The border list goes by the tolerance that the counts do. An `area` is rounded to the nearest square millimeter, so it may be 0.
- A version that an earlier release counted differently keeps its counts. A border list that would disagree with them gets 409 `stale_counts`, until the master approves the version again.
- A `from` that isn't of that version's and size's border list gets its first page, as in the other lists.

### Colors
- Pieces touch if they run together, no more than the tolerance apart, for longer than the tolerance. If that's spread over edges that are each shorter, it has to come to twice the tolerance. So pieces that meet only at a corner don't touch, and at 4 mm nor do those that share 3 mm of an edge.
- Short joints that follow one another along a piece's outline add up, group by group. A group touches the piece if its joints in one such run come to more than twice the tolerance, even with other groups' short joints in between.
- A joint is short if it wouldn't make its two pieces touch by itself. A run ends at any other joint, or where the outline has none for longer than the tolerance. A piece that lies behind another adds nothing to it.
- Round tiles that meet at one point touch if their edges there are short enough to end less than the tolerance apart, even with a piece between them. So disks of 64 corners clash at 100 mm across, and don't at 120 mm.
- Edges that spread to more than the tolerance apart, as a slim ray's two neighbors do, don't touch if other pieces fill the wedge between them to within the tolerance of its point. They always touch if any part of it is bare for longer than the tolerance. The same goes for two rays whose sides end or bend before they're that far apart. Pieces count as rays if they meet at corners that are sharper than a right angle.
- Two glazes with the same color code are the same color. In a designer's own scheme, any other two count as contrasting, however close they are.
- Two colors are close if 2r² + 4g² + 3b² is under 3,600, where r, g and b are the differences in their channels. A proposal leaves close colors on touching, contrasting groups only if both keep the very glazes that their scheme gave them, and even those never share a color.
- A group may be marked as contrasting with itself, and then no two of its pieces may touch.
- A proposal changes only the groups whose glaze is retired, unless nothing works that way. Nearer colors are tried first, and it may give one color to groups that aren't marked.
- A scheme's proposals are `complete` unless the search had to stop early. So if they're complete and there are none, none exists. A search that stops before it knows whether the other groups can keep their glazes doesn't go on to change them.
- Proposals go by which pieces touch at the tolerance of that moment, as an approval would. If the pieces don't fit at that tolerance, asking for proposals gets 409 `has_faults`.
- No substitution is proposed for a retired shape, which takes a new design. Colors are still proposed for such a version, and for one with an `edge_gap`, though no colors would let it be published.

### Correcting a color
- A correction holds for every version, whenever it was saved, and changes no design, approval, count or border list. A retired glaze may be corrected, and stays retired.
- It's refused for a clash, with 409 `would_clash`, only if the glaze would get the very color of one that it touches and must contrast with, in a published version. Touching goes by the tolerance of that version's report. The refusal names the first such version.
- A draft or a withdrawn version never stops a correction. It may gain or lose a clash, which reading or approving it finds. The lists still show the report that it was saved with.
- If a correction crosses an approval, a change of tolerance or another correction, one may get 409 `try_again`. That takes two glazes that share a color, before or after, or a version that the tighter tolerance would withdraw for a clash.

### The catalog
- Anyone may join as a dealer, and a master can't be demoted.
- Several versions of a pattern can be published at once. Any designer may read any version, and add to any pattern.
- A dealer can tell from a published version's number that the pattern has earlier ones, but learns nothing else about those that aren't published.
- Approving checks the version again, at the tolerance of that moment. A withdrawn version can be approved again, unless it needs a retired material.
- Retiring is final, and the name stays taken. It withdraws a whole version, even if only one of its schemes has the glaze. No new version may use a retired material.
- A new release doesn't check the catalog again, so a published version keeps its report and counts. Approving it again rechecks it, but if that's refused it stays listed until the master withdraws it.
- A looser tolerance leaves the catalog and its counts as they were.
- If tightening the tolerance is cut short or refused, the tolerance stays as it was and nothing is withdrawn, but versions that had already passed keep their new counts. Sending it again checks only the rest.
- If an approval and a change of tolerance cross, one may get 409 `try_again`.

### Unpublished versions
- Reading one, or its counts, border list or drawing, goes by the tolerance of that moment, and saves nothing. If the design is past a limit on tiles at that tolerance, it goes by the report that it was saved with, as the lists always do.
- The master, or the designer who saved it, may delete a version that has never been published. That frees its room, and its number is never given again.
- A deletion is refused in this order: 403 for a dealer, 404 if there's no such version, 403 for another designer, and 409 `not_draft`.
- A recoloring that has begun still saves its new draft if the old one is deleted meanwhile.

### Limits
- The tolerance is 0.01 to 4 mm. A repeat's or a panel's side is 10 mm to 10 m. A shape has 3 to 64 corners, each within 1,000 mm of its origin on both axes.
- A design has up to 2,000 pieces with their copies, 16 groups, 256 contrasts, 12 sizes and 12 schemes. A placement has up to 8 `copies`, each with a `count` of 2 to 64.
- A size has up to 8 openings. A circle is at least 5 mm across, and a figure's polygon has 3 to 256 corners.
- A size's rectangle has up to 1,100,000 tiles, whatever its figures leave of it. Up to 5,000 may lie near one piece, or in one sixteenth of the repeat. Past either, the design gets 422.
- A check that takes over five minutes gets 503, and saves nothing. So does a read, which doesn't fall back on the saved report. A correction may take 12 hours, so that no catalog is too full for it.
- The workshop holds up to 1,000 glazes, 10,000 shapes and 10,000 versions.
