# Notes

## Open questions
SPEC.md is a brief, so these were decided without the owner.
- **How is a gap or an overlap measured?** By its width: the widest circle that fits in it. A long hairline joint passes, and a small missing tile doesn't.
- **What is a "size"?** A panel's width and height. Shapes are real tiles, so they are never scaled.
- **Do pieces that meet only at a corner touch?** No, or no checkerboard could be laid.
- **Who is a dealer?** Anyone who signs up. The master can't yet vet or remove dealers.
- **Should a new release check the catalog again?** It doesn't, so a version keeps the report and counts that an earlier release made, even if this one would find a fault. Approving it again rechecks it, but if that's refused it stays listed until the master withdraws it.
- **How different must contrasting colors be?** Any two color codes will do, so #fffffe can be proposed next to #ffffff. The alternative is a least difference.
- **Should a looser tolerance let short joints share a color?** It does: at 4 mm, pieces that share 3 mm of an edge don't touch. The alternative is a length of its own.
- **Do round tiles that meet at one point touch?** They do if their edges there are short enough to end less than the tolerance apart, even with a piece between them. So disks of 64 corners clash at 100 mm across, and don't at 120 mm. The alternative would refuse fewer designs, and could miss a joint along a curve.
- **Should a version that isn't published be checked again when it's read?** It shows the report and counts from when it was saved. So one that a tighter tolerance withdrew lists no faults, and its designer has to save it again to see them.
- **Can drafts be deleted?** No, and each check saves one, so after 10,000 checks the workshop can save no more.
- **Can a master be demoted?** No, not even one who was promoted by mistake.

## Rules that must always hold
1. No published panel has a gap or an overlap wider than the workshop's tolerance.
2. A piece that neighboring repeats share is counted exactly once.
3. A suggested substitution never gives the same color to touching pieces that are marked as contrasting, and nor does a published scheme.
4. Nothing in the catalog needs a retired shape or glaze.
5. Dealers see only what the master approved, and a version never changes once it's saved.

## Other rules
### Fit
- A gap is measured to about 0.001 mm along an edge. Among corners, one that's up to 2% under the tolerance may be refused. Overlaps are measured in the same way.
- The whole repeat has to fit, even a part that no size shows. A one-off panel is a repeat as large as the panel.
- A report has at most one gap for each sixteenth of the repeat, 20 overlaps, one edge gap for each size, and one clash for each scheme and pair of groups. If a piece is too thin, it has only those faults.
- Two pieces are the same if they have the same shape and group, and lie corner on corner, in order, within the tolerance, in the same repeat or another. In different groups, they overlap.

### Counts
- A piece is whole if it sticks out of the panel by no more than half the tolerance. One that reaches no further than that into the panel isn't laid, and if that leaves too wide a gap, the size has an `edge_gap`.
- A tile that the panel's edge cuts is one border piece, even if it's cut in two. Offcuts aren't reused, and nothing is added for breakage.
- A glazed tile can't be laid face down, so a reflected piece is listed apart, as `mirrored`, unless its mirror image lies on its shape to within 0.05 mm all the way round.
- A draft whose repeat doesn't fit has no counts.

### Colors
- Pieces touch if they run together, no more than the tolerance apart, for longer than the tolerance. If that's spread over edges that are each shorter, it has to come to twice the tolerance.
- Edges that spread to more than the tolerance apart, as a slim ray's two neighbors do, don't touch if other pieces fill the wedge between them to within the tolerance of its point. They always touch if any part of it is bare for longer than the tolerance.
- Two glazes with the same color code are the same color. Any other two count as contrasting, however close they are.
- A group may be marked as contrasting with itself, and then no two of its pieces may touch.
- A proposal changes only the groups whose glaze is retired, unless nothing works that way. Nearer colors are tried first, and it may give one color to groups that aren't marked.
- Proposals go by which pieces touch at the tolerance of that moment, as an approval would. If the pieces don't fit at that tolerance, asking for proposals gets 409 `has_faults`.
- No substitution is proposed for a retired shape, which takes a new design.

### The catalog
- Several versions of a pattern can be published at once. Any designer may read any version, and add to any pattern.
- A dealer can tell from a published version's number that the pattern has earlier ones, but learns nothing else about those that aren't published.
- Approving checks the version again, at the tolerance of that moment. A withdrawn version can be approved again, unless it needs a retired material.
- Retiring is final, and the name stays taken. It withdraws a whole version, even if only one of its schemes has the glaze. No new version may use a retired material.
- A looser tolerance leaves the catalog and its counts as they were.
- If tightening the tolerance is cut short or refused, the tolerance stays as it was and nothing is withdrawn, but versions that had already passed keep their new counts. Sending it again checks only the rest.
- If an approval and a change of tolerance cross, one may get 409 `try_again`.

### Limits
- The tolerance is 0.01 to 4 mm. A repeat's or a panel's side is 10 mm to 10 m. A shape has 3 to 64 corners, each within 1,000 mm of its origin on both axes.
- A design has up to 2,000 pieces with their copies, 16 groups, 256 contrasts, 12 sizes and 12 schemes. A placement has up to 8 `copies`, each with a `count` of 2 to 64.
- A panel has up to 1,100,000 tiles. Up to 5,000 may lie near one piece, or in one sixteenth of the repeat. Past either, the design gets 422.
- A check that takes over five minutes gets 503, and saves nothing.
- The workshop holds up to 1,000 glazes, 10,000 shapes and 10,000 versions.
