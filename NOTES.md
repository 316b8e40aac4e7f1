# Notes

## Rules that must always hold
1. No published panel has a gap or an overlap wider than the workshop's tolerance, along its outline and its openings as anywhere else, and however many pieces make the overlap.
2. Every tile that a panel needs is counted exactly once, even one that neighboring repeats share, and no other is. The border list always agrees with those counts, for each shape, glaze and side.
3. Neither a proposal nor a published scheme gives the same color to touching pieces that are marked as contrasting, and a proposal never brings close colors together on them. That includes a piece and a group that runs along it, however finely the group is divided.
4. Dealers see only what the master approved, and nothing in the catalog needs a retired shape or glaze.
5. A version never changes once it's saved, one that has ever been published is never lost, and a pattern's version number never names two designs.
6. An unpublished version, read by itself, shows the faults that approving it then would find.
7. A glaze has one color at a time, the same wherever it's shown. Only the master changes it, and a correction that was answered with 200 survives a restart.
8. Retrying a request that succeeded, under the same key, changes nothing.

## Other rules
### Fit
- A gap goes by its width: the widest circle that fits in it. A long hairline joint passes, and a small missing tile doesn't.
- A gap is measured to about 0.001 mm along an edge. Among corners, one that's up to 2% under the tolerance may be refused.
- The whole repeat has to fit, even a part that no size shows. A one-off panel is a repeat as large as the panel. Shapes are real tiles, so they are never scaled to a size.
- A report has at most one gap for each sixteenth of the repeat, 20 overlaps, one edge gap for each size, and one clash for each scheme and pair of groups. If a piece is too thin, it has only those faults.
- Two pieces are the same if they have the same shape and group, and lie corner on corner, in order, within the tolerance, in the same repeat or another. In different groups, they overlap.

### Counts
- A tile is laid if any part of it is more than half the tolerance inside the panel. It's then whole if no part is more than that outside, so an opening or a notch that's no wider than the tolerance cuts nothing.
- A size has an `edge_gap` if a point more than half the tolerance inside the panel is further than that from every laid tile, or if no tile is laid.
- Those distances go in a straight line to the nearest point of the panel's edge, and are measured as closely as gaps are. Past a corner of the size's own rectangle, they go along each axis.
- A tile that the panel's edge cuts is one border piece, however many parts it's cut into. Offcuts aren't reused, and nothing is added for breakage.
- The border list goes by the tolerance that the counts do. A `from` that isn't of that version's and size's list gets its first page, as in the other lists.

### Touching
- Pieces touch if they run together, no more than the tolerance apart, for longer than the tolerance. If that's spread over edges that are each shorter, it has to come to twice the tolerance. So pieces that meet only at a corner don't touch, and at 4 mm nor do those that share 3 mm of an edge.
- A joint is short if it wouldn't make its two pieces touch by itself. A group also touches a piece if its joints in one run of short ones along that piece's outline come to more than twice the tolerance, even with other groups' in between. A run ends at any other joint, or where the outline has none for longer than the tolerance. A piece that lies behind another adds nothing to it.
- Round tiles that meet at one point touch if their edges there are short enough to end less than the tolerance apart, even with a piece between them. So disks of 64 corners clash at 100 mm across, and don't at 120 mm.
- Edges that spread to more than the tolerance apart, as a slim ray's two neighbors do, don't touch if other pieces fill the wedge between them to within the tolerance of its point. They always touch if any part of it is bare for longer than the tolerance. The same goes for two rays whose sides end or bend before they're that far apart. Pieces count as rays if they meet at corners that are sharper than a right angle.
- A group may be marked as contrasting with itself, and then no two of its pieces may touch.

### Colors and proposals
- A clash takes two glazes with the very same color code. So a designer's own scheme, or a correction, may put any other two side by side, however alike they look.
- Two colors are close if 2r² + 4g² + 3b² is under 3,600, where r, g and b are the differences in their channels. A proposal leaves close colors on touching, contrasting groups only if both keep the very glazes that their scheme gave them, and even those never share a color.
- A proposal changes only the groups whose glaze is retired, unless it's known that nothing works that way. Nearer colors are tried first, and it may give one color to groups that aren't marked.
- Proposals go by which pieces touch at the tolerance of that moment, as an approval would. If the pieces don't fit at that tolerance, asking for proposals gets 409 `has_faults`.
- No substitution is proposed for a retired shape, which takes a new design. Colors are still proposed for such a version, and for one with an `edge_gap`, though no colors would let it be published.

### Correcting a color
- A correction holds for every version, whenever it was saved, and needs no new approval. A retired glaze may be corrected, and stays retired.
- It gets 409 `would_clash` if it would give a published version a clash, going by the tolerance of that version's report. The refusal has the `pattern` and `number` of the first such version.
- A draft or a withdrawn version never stops a correction, and may gain or lose a clash by it.

### The catalog
- A master can't be demoted.
- Several versions of a pattern can be published at once. Any designer may read any version, and add to any pattern.
- A dealer can tell from a published version's number that the pattern has earlier ones, but learns nothing else about those that aren't published.
- Approving checks the version again, at the tolerance of that moment. A withdrawn version can be approved again, unless it needs a retired material.
- Retiring is final, and the name stays taken. It withdraws a whole version, even if only one of its schemes has the glaze. No new version may use a retired material.
- A published version keeps its report and counts through a looser tolerance or a new release. If a new release would count it differently, its border list gets 409 `stale_counts` until it's approved again. If that approval is refused, it stays listed until the master withdraws it.
- If tightening the tolerance is cut short or refused, the tolerance stays as it was and nothing is withdrawn, but versions that had already passed keep their new counts. Sending it again checks only the rest.
- If an approval and a change of tolerance cross, one may get 409 `try_again`. So may one of a correction and an approval, a change of tolerance or another correction. That takes two glazes that share a color, before or after, or a version that the tighter tolerance would withdraw for a clash.

### Unpublished versions
- Reading one, or its counts, border list or drawing, checks it again at the tolerance and in the colors of that moment, and saves nothing. If its repeat doesn't fit, it has no counts and no border list.
- The lists show the report that it was saved with. So does reading it, if the design is now past a limit on tiles.
- The master, or the designer who saved it, may delete a version that has never been published, which frees its room. A deletion is refused in this order: 403 for a dealer, 404 if there's no such version, 403 for another designer, and 409 `not_draft`.
- A recoloring that has begun still saves its new draft if the old one is deleted meanwhile.

### Limits
- The tolerance is 0.01 to 4 mm. A repeat's or a panel's side is 10 mm to 10 m. A shape has 3 to 64 corners, each within 1,000 mm of its origin on both axes.
- A design has up to 2,000 pieces with their copies, 16 groups, 256 contrasts, 12 sizes and 12 schemes. A placement has up to 8 `copies`, each with a `count` of 2 to 64.
- A size's rectangle has up to 1,100,000 tiles, whatever its figures leave of it. Up to 5,000 may lie near one piece, or in one sixteenth of the repeat. Past either, the design gets 422 `too_many_tiles`.
- A check that takes over five minutes gets 503, and saves nothing. So does a read, which doesn't fall back on the saved report. A correction may take 12 hours, so that no catalog is too full for it.
- The workshop holds up to 1,000 glazes, 10,000 shapes and 10,000 versions.
