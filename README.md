# Tile Patterns That Close

An HTTP service for a Moroccan mosaic workshop. Designers define polygon pieces, and place them by turns, reflections and repeats. The service finds gaps, overlaps and touching pieces whose colors should differ, and counts the whole and border pieces for each size and color scheme. The master approves versions for dealers to browse. Retiring a shape or a glaze withdraws the versions that need it, and the service proposes other colors.

## Running it

    stet build
    MASTER_NAME=maalem MASTER_PASSWORD='a long password' tmp/main

It listens on `HOST` (127.0.0.1) and `PORT` (8080), and keeps its data in the folder `DATA` (data). The two `MASTER_` settings make the master's account. In another shell, this publishes the star and cross pattern in examples/:

```sh
url=127.0.0.1:8080
token=$(curl -s $url/login --json '{"name": "maalem", "password": "a long password"}' | jq -r .token)
api() { path=$1; shift; curl -s "$url$path" -H "Authorization: Bearer $token" "$@"; echo; }

api /glazes --json '{"name": "white", "color": "#f4efe1"}'
api /glazes --json '{"name": "cobalt", "color": "#1f4e9c"}'
api /glazes --json '{"name": "green", "color": "#1d6b4f"}'
api /glazes --json '{"name": "honey", "color": "#d99a2b"}'
api /shapes --json @examples/khatam.json
api /shapes --json @examples/arm.json

api /patterns/star/versions --json @examples/star-and-cross.json
api /patterns/star/versions/1/approve -X POST
api '/patterns/star/versions/1/counts?size=table&scheme=fez'
api /patterns/star/versions/1/drawing > tmp/star.svg

api /glazes/cobalt/retire -X POST
api /patterns/star/versions/1/substitutions
```

## Routes
Whoever joins is a dealer. A designer may do all that a dealer may, and the master all that a designer may. `V` stands for `/patterns/:pattern/versions/:number`.

| Who | Route | What it does |
|-|-|-|
| Anyone | `POST /join`, `POST /login` | Takes `{name, password}`, and returns a bearer `token`, which `POST /logout` ends |
| Dealer | `GET /catalog` | Lists the published versions, with their sizes and schemes |
| Dealer | `GET V/counts?size=&scheme=` | Counts whole and border pieces by shape and glaze, for every size and scheme unless one is chosen |
| Dealer | `GET V/borders?size=&scheme=` | Lists the border pieces, for the first size and scheme unless others are chosen |
| Dealer | `GET V/drawing?size=&scheme=` | Draws the panel as SVG |
| Dealer | `GET /tolerance` | Returns `{mm}`, which starts at 0.5 |
| Designer | `GET /glazes`, `GET /shapes`, `POST /shapes` | A shape is `{name, outline}` |
| Designer | `POST /patterns/:pattern/versions` | Checks a design, and saves it as the pattern's next version, with a `report` of its faults |
| Designer | `GET /patterns`, `GET /patterns/:pattern/versions`, `GET V` | Lists versions, or returns one with its design. One that isn't published is checked again at the tolerance of that moment, as it is for its counts, border list and drawing |
| Designer | `DELETE V` | Removes a draft that they saved, or for the master any draft. One that has ever been published gets 409 `not_draft` |
| Designer | `GET V/substitutions` | Proposes up to three schemes for each one that has a retired glaze, if the pieces fit |
| Designer | `POST V/recolor` | Takes `{schemes}`, and saves the same design with just those as a new draft |
| Master | `POST V/approve`, `POST V/withdraw` | Puts a version in the catalog if it has no faults, or takes it out |
| Master | `POST /glazes` | Takes `{name, color}` |
| Master | `PUT /glazes/:name/color` | Takes `{color}`, and corrects the glaze in every version. It gets 409 `would_clash`, with a published version's `pattern` and `number`, if touching pieces that must contrast there would share a color |
| Master | `POST /glazes/:name/retire`, `POST /shapes/:name/retire` | Returns the versions that were withdrawn, each with the path of its substitutions |
| Master | `PUT /tolerance` | Takes `{mm}`. If that's tighter, it checks the catalog again and withdraws what fails |
| Master | `PUT /members/:name/role` | Takes `{role}`: `dealer`, `designer` or `master` |

A list returns `{items, next}`, and takes `?limit=` and `?from=NEXT`. An error is `{error, message}`. `GET /healthz` says whether the server is up.

## A design
examples/star-and-cross.json is a whole one. Lengths are millimeters, to three places, with y up. Angles are degrees counterclockwise, to six places. Names have lower-case letters, digits and hyphens.

- `repeat` is `{width, height, shift}`. Each row of repeats lies `shift` to the right of the one below, which suits bricks and hexagons.
- Each of `placements` is `{shape, group, flip, turn, at, copies}`. The shape is flipped top to bottom, turned about its origin, and moved. Each of `copies` then applies to all that came before it:
  - `{"by": "turn", "around": [x, y], "count": 8}`
  - `{"by": "mirror", "through": [x, y], "angle": 45}`
  - `{"by": "step", "offset": [x, y], "count": 3}`
- `contrast` lists the pairs of groups whose pieces must differ in color wherever they touch.
- Each of `sizes` is `{name, width, height, from, outline, openings}`, where `from` is the place in the pattern of that rectangle's bottom left corner. Without the last two, the panel is the rectangle.
- Each of `schemes` is `{name, glazes}`, which gives every group a glaze.

A fault has a place, `at`, and a `kind`: `gap`, `overlap`, `clash` (of colors), `edge_gap` (along one size's edge or its openings) or `too_thin` (a piece that's no wider than the tolerance). NOTES.md says how each is judged, and lists the limits.

## Round tables and other shapes
A size's `outline` is one figure, and its `openings` are up to eight. The panel is what's inside the outline and outside every opening, and the rest of its drawing is transparent. A figure is one of these:
- `{"kind": "circle", "center": [x, y], "diameter": d}`
- `{"kind": "polygon", "corners": [[x, y], ...]}`, which may be concave, and go either way round

Figures are measured from the rectangle's bottom left corner, so changing `from` slides the pattern under them. One that touches itself or is out of place gets 400, with a `field` such as `sizes[1].openings[0]`.

This makes the star a round table with a hole for a parasol. Run it before cobalt is retired. The table takes 124 whole and 41 border pieces, where a square one takes 169 and 24.

```sh
jq '.sizes = [{
  "name": "round", "width": 600, "height": 600,
  "outline": {"kind": "circle", "center": [300, 300], "diameter": 600},
  "openings": [{"kind": "circle", "center": [300, 300], "diameter": 40}]
}]' examples/star-and-cross.json | api /patterns/round-star/versions --json @-
api '/patterns/round-star/versions/1/counts?scheme=fez'
api '/patterns/round-star/versions/1/borders?limit=5'
api /patterns/round-star/versions/1/drawing > tmp/round.svg
```

## The border list
Any size has one, shaped or not. Each item is `{shape, glaze, mirrored, corners, area}`. `corners` are those of the uncut tile where it lies, measured as figures are, and `area` is how many square millimeters of it are inside the panel. Items are in order of their lowest y, and then of their lowest x.

## Substitutions
Each scheme that lost a glaze gets `{scheme, proposals, complete}`. No proposal brings close colors together on touching pieces that must contrast, and NOTES.md says which colors are close.

The search has a limit of 300 million steps for a request, which is about three seconds, divided equally among the design's schemes. It takes many touching groups and a crowd of similar glazes to reach that. If a scheme's search does, `complete` is false, and `proposals` has what was found. Those all work, but there may be more, or nearer ones. No proposals, with `complete` true, means that none exists.

## What's proved, and what's tested
The proofs are about calls that return, and take the store's word that it keeps its rows. They stop wherever floating point is used, as each part below says. There, made-up mosaics with shifted rows are compared with a plain model that shares no code with the service (src/mosaics.tests and src/plain.tests).

**Gaps and overlaps.** Each piece and each figure is turned into regions that reach half the tolerance past its outline, on both sides. Going by those, and on a grid of 0.001 mm, it's proved that a report with no faults means all of this:
- Every point of the repeat is within half the tolerance of a tile.
- No point is more than half the tolerance inside two tiles, and no piece is too thin.
- In every size, some tile is laid. Around each sliver that isn't, and each tile that an outline or an opening rules out, every point that's more than half the tolerance inside the panel is that close to a tile that's laid.

A circle's regions are proved to be exact. Placing pieces by turns, mirrors and steps, making a polygon's regions, and giving each panel its size's figures are only tested. So is that a panel's edge makes no gap except beside those tiles, that a design that fits isn't refused, and that a figure that's out of place is.

**What's published.** A report gets into the catalog in a verdict, which is proved to be the inspection of that version's own design, outlines and colors. If a color has been corrected since, it's proved to be listed only where the same glazes still share a color, and then to have no clash in the new colors. Approving, and tightening the tolerance, are proved to list it under that version. It's proved that no route lists a report that was made at a looser tolerance than the workshop's. That the report has no faults is checked on every write.

**What isn't published.** The report that's made for reading one such version is proved to be the inspection that approving it would make, unless that's past a limit, and its counts to come from that report. That the reply and the drawing go by that report, and by the saved one past a limit, is only tested.

**Counting once.** It's proved that of the drawn pieces that lie corner on corner, in any repeat, no two are kept, and that no other piece is dropped. Each repeat's copy of a kept piece is listed exactly once if its bounds reach the panel. A listed tile with a corner more than half the tolerance inside the panel is laid. In a shaped panel, a tile is laid just if the rectangle would take it and it has a point that far inside. One that's laid adds exactly one to the count of its shape and group, as a border piece just if it sticks out by more than half the tolerance. For a published version, each size's cutting list is proved to come from that size's counts in the latest inspection, and each of its lines to add up the groups that have that shape, glaze and side. Where there are figures, all of that goes by their regions, and by the convex parts that the tile is cut into. Making those parts, whether the rectangle takes a tile that has no corner in it, and telling mirrored from plain, are only tested.

**The border list.** That it has as many tiles as the counts have border pieces, for each shape, group and side, is checked on every call. It's proved that the check passes for counts that this release made, that no tile is in the list twice, and that each item has its tile's shape, glaze and side. Its order, its pages, its corners and its areas are only tested, and so is that it goes by the same report as the counts.

**Colors.** It's proved that every two neighboring tiles of contrasting groups are tried, until a place is found where those groups touch. Groups that are found to touch never get the same color, in any scheme of a report with no faults or in any proposal. Nor does a proposal give them close colors, unless both keep their scheme's glazes. For a proposal, those two rules are checked on every call, as each glaze is chosen, so they don't rest on the search, which is only tested. A proposal is also proved to give each of its scheme's groups a glaze that isn't retired, and to be made only for pieces that fit. Judging whether two given tiles touch is only tested. So are the order of the proposals, and that a `complete` entry has one whenever one exists, by comparing them with a model that tries every coloring.

**Correcting a color.** It's proved that a correction changes that glaze's color and nothing else, and that it gives no published version a clash, going by the pieces as they lay when it checked them. It's also proved that the version that's found to stand in its way is published, and would have one. That only the master changes a color is checked on every write. That the replies, the catalog and the drawings show the new color, and that it survives a restart, are only tested.

**The catalog.** It's proved that no route publishes a version that needs a retired shape or glaze, that retiring withdraws just the versions that need it, that no saved version or outline ever changes, and that no glaze is removed or renamed. It's also proved that no route deletes a version that has ever been published, or gives a deleted draft's number again. Who may delete a draft is only tested. That only the master changes the catalog is checked on every write. It's proved that the counts, the border lists, the drawings and the refusals that are made for a dealer don't depend on the design or report of any version that isn't published. That the routes pass on the caller's real role, and that no other route gives such a version away, are tested by running the server with and without one.

**Drawings** are only tested, by reading the SVG back and comparing its colors and its clipping with tiles and figures laid by hand. Reading requests and writing JSON are only tested too.

The catalog and its counts are compared with a plain list through generated saves, deletions, approvals, retirements, tolerances and crashes. Crashes, a failing disk and racing requests are tested in simulation. test/largest.py runs the largest designs through the built server, where 2,000 pieces of 64 corners take about 2 seconds to check. test/shaped.py does that for shaped sizes, where a million tiles among nine figures of 256 corners take about a second, or 7 seconds if nearly all are cut. test/hardest.py takes the search for proposals to its limit, and test/room.py deletes one of 10,000 drafts. slow/fullest.py, which is run by hand, fills the catalog with 10,000 versions and then lists them, corrects a color, tightens the tolerance and retires materials. A correction lays out only the published versions where it would give one color to a marked pair of groups. That takes about 10 seconds for those 10,000, and 60 ms for each of the largest designs. slow/correcting.py does it for 1,000 large ones, while more are approved.
