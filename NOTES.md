# Notes

## Open questions
SPEC.md is a brief, so these were decided without the owner.
- **How is a gap or an overlap measured?** By its width: the widest circle that fits in it. A long hairline joint passes, and a small missing tile doesn't.
- **What is a "size"?** A panel's width and height. Shapes are real tiles, so they are never scaled.
- **Do pieces that meet only at a corner touch?** No, or no checkerboard could be laid.
- **Who is a dealer?** Anyone who signs up. The master can't yet vet or remove dealers.

## Rules that must always hold
1. No published panel has a gap or an overlap wider than the workshop's tolerance.
2. A piece that neighboring repeats share is counted exactly once.
3. A suggested substitution never gives the same color to touching pieces that are marked as contrasting, and nor does a published scheme.
4. Nothing in the catalog needs a retired shape or glaze.
5. Dealers see only what the master approved, and a version never changes once it's saved.
