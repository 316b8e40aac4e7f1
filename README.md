# Tile Patterns That Close

An HTTP service for a Moroccan mosaic workshop. Designers define polygon pieces, and place them by turns, reflections and repeats. The service finds gaps, overlaps and touching pieces whose colors should differ, and counts the whole and border pieces for each size and color scheme. The master approves versions for dealers to browse. Retiring a shape or a glaze withdraws the versions that need it, and the service proposes other colors.

## Running it

    stet build
    MASTER_NAME=maalem MASTER_PASSWORD='a long password' tmp/main

It listens on `HOST` (127.0.0.1) and `PORT` (8080), and keeps its data in the folder `DATA` (data). The two `MASTER_` settings make the master's account. In another shell, this publishes the star and cross pattern in examples/:

```sh
url=127.0.0.1:8080
token=$(curl -s $url/login --json '{"name": "maalem", "password": "a long password"}' | jq -r .token)
api() { path=$1; shift; curl -s "$url$path" -H "Authorization: Bearer $token" "$@"; echo; }

api /glazes --json '{"name": "white", "color": "#f4efe1"}'
api /glazes --json '{"name": "cobalt", "color": "#1f4e9c"}'
api /glazes --json '{"name": "green", "color": "#1d6b4f"}'
api /glazes --json '{"name": "honey", "color": "#d99a2b"}'
api /shapes --json @examples/khatam.json
api /shapes --json @examples/arm.json

api /patterns/star/versions --json @examples/star-and-cross.json
api /patterns/star/versions/1/approve -X POST
api '/patterns/star/versions/1/counts?size=table&scheme=fez'
api /patterns/star/versions/1/drawing > tmp/star.svg

api /glazes/cobalt/retire -X POST
api /patterns/star/versions/1/substitutions
```

## Routes
Whoever joins is a dealer. A designer may do all that a dealer may, and the master all that a designer may. `V` stands for `/patterns/:pattern/versions/:number`.

| Who | Route | What it does |
|-|-|-|
| Anyone | `POST /join`, `POST /login` | Takes `{name, password}`, and returns a bearer `token`, which `POST /logout` ends |
| Dealer | `GET /catalog` | Lists the published versions, with their sizes and schemes |
| Dealer | `GET V/counts?size=&scheme=` | Counts whole and border pieces by shape and glaze, for every size and scheme unless one is chosen |
| Dealer | `GET V/borders?size=&scheme=` | Lists the border pieces, for the first size and scheme unless others are chosen |
| Dealer | `GET V/drawing?size=&scheme=` | Draws the panel as SVG |
| Dealer | `GET /tolerance` | Returns `{mm}`, which starts at 0.5 |
| Designer | `GET /glazes`, `GET /shapes`, `POST /shapes` | A shape is `{name, outline}` |
| Designer | `POST /patterns/:pattern/versions` | Checks a design, and saves it as the pattern's next version, with a `report` of its faults |
| Designer | `GET /patterns`, `GET /patterns/:pattern/versions`, `GET V` | Lists versions, or returns one with its design. One that isn't published is checked again at the tolerance of that moment, as it is for its counts, border list and drawing |
| Designer | `DELETE V` | Removes a draft that they saved, or for the master any draft. One that has ever been published gets 409 `not_draft` |
| Designer | `GET V/substitutions` | Proposes up to three schemes for each one that has a retired glaze, if the pieces fit |
| Designer | `POST V/recolor` | Takes `{schemes}`, and saves the same design with just those as a new draft |
| Master | `POST V/approve`, `POST V/withdraw` | Puts a version in the catalog if it has no faults, or takes it out |
| Master | `POST /glazes` | Takes `{name, color}` |
| Master | `PUT /glazes/:name/color` | Takes `{color}`, and corrects the glaze in every version. It gets 409 `would_clash`, with a published version's `pattern` and `number`, if touching pieces that must contrast there would share a color |
| Master | `POST /glazes/:name/retire`, `POST /shapes/:name/retire` | Returns the versions that were withdrawn, each with the path of its substitutions |
| Master | `PUT /tolerance` | Takes `{mm}`. If that's tighter, it checks the catalog again and withdraws what fails |
| Master | `PUT /members/:name/role` | Takes `{role}`: `dealer`, `designer` or `master` |

A list returns `{items, next}`, and takes `?limit=` and `?from=NEXT`. An error is `{error, message}`. `GET /healthz` says whether the server is up.

## Sending a request again
A request that changes patterns, materials or the tolerance may have an `Idempotency-Key` header. If it succeeded, sending it again with the same key gets the first reply and changes nothing, whatever has happened since. A key belongs to one account, and lasts for 24 hours, even through a restart. After that, the request is carried out anew.

A request that was refused runs again, and a different one under a used key gets 409 `key_reused`. The caller still needs the route's role. If the server's memory was half full, a reply of over 2,000 bytes isn't kept, and its repeat gets 409 `already_done`.

## A design
examples/star-and-cross.json is a whole one. Lengths are millimeters, to three places, with y up. Angles are degrees counterclockwise, to six places. Names have lower-case letters, digits and hyphens.

- `repeat` is `{width, height, shift}`. Each row of repeats lies `shift` to the right of the one below, which suits bricks and hexagons.
- Each of `placements` is `{shape, group, flip, turn, at, copies}`. The shape is flipped top to bottom, turned about its origin, and moved. Each of `copies` then applies to all that came before it:
  - `{"by": "turn", "around": [x, y], "count": 8}`
  - `{"by": "mirror", "through": [x, y], "angle": 45}`
  - `{"by": "step", "offset": [x, y], "count": 3}`
- `contrast` lists the pairs of groups whose pieces must differ in color wherever they touch.
- Each of `sizes` is `{name, width, height, from, outline, openings}`, where `from` is the place in the pattern of that rectangle's bottom left corner. Without the last two, the panel is the rectangle.
- Each of `schemes` is `{name, glazes}`, which gives every group a glaze.

A fault has a place, `at`, and a `kind`: `gap`, `overlap`, `clash` (of colors), `edge_gap` (along one size's edge or its openings) or `too_thin` (a piece that's no wider than the tolerance). NOTES.md says how each is judged, and lists the limits.

## Overlaps of several pieces
An overlap goes by its width, whether one piece lies under a tile or many.
- A joint under a tile doesn't excuse it if the joint is at most half as wide as the tile, and no wider than the tolerance. Where the tile on top is itself narrower than the tolerance, that's a twentieth.
- Two pieces may overlap along an edge by the whole tolerance. Where more meet, their rims add up, and may be refused a little before they're that wide. Rims of two thirds of the tolerance pass where four squares meet, and of about 2.5/N of it where N equal tips do. Along a piece that's hardly wider than the tolerance, rims of a quarter of it pass.
- Corners are kept to 0.001 mm, so an overlap may be missed where all of its pieces are under 0.003 mm wide, as the tips of 2,000 rays are.

## Finely divided groups
Short joints only add up along one piece's outline. So two groups don't touch if both are so finely divided that no piece has more than twice the tolerance of the other, as where the ends of two rings of slim rays meet.

## Round tables and other shapes
A size's `outline` is one figure, and its `openings` are up to eight. The panel is what's inside the outline and outside every opening, and the rest of its drawing is transparent. A figure is one of these:
- `{"kind": "circle", "center": [x, y], "diameter": d}`
- `{"kind": "polygon", "corners": [[x, y], ...]}`, which may be concave, and go either way round

Figures are measured from the rectangle's bottom left corner, so changing `from` slides the pattern under them. One that touches itself or is out of place gets 400, with a `field` such as `sizes[1].openings[0]`.

This makes the star a round table with a hole for a parasol. Run it before cobalt is retired. The table takes 124 whole and 41 border pieces, where a square one takes 169 and 24.

```sh
jq '.sizes = [{
  "name": "round", "width": 600, "height": 600,
  "outline": {"kind": "circle", "center": [300, 300], "diameter": 600},
  "openings": [{"kind": "circle", "center": [300, 300], "diameter": 40}]
}]' examples/star-and-cross.json | api /patterns/round-star/versions --json @-
api '/patterns/round-star/versions/1/counts?scheme=fez'
api '/patterns/round-star/versions/1/borders?limit=5'
api /patterns/round-star/versions/1/drawing > tmp/round.svg
```

## Mirrored pieces
A reflected piece is listed as `mirrored` unless its mirror image can be laid on its shape to within 0.05 mm all the way round. If the best way to lay it is within 0.045 mm, it's never listed apart. Between those two, it may be.

## The border list
Any size has one, shaped or not. Each item is `{shape, glaze, mirrored, corners, area}`. `corners` are those of the uncut tile where it lies, measured as figures are, and `area` is how many square millimeters of it are inside the panel. Items are in order of their lowest y, and then of their lowest x.

## Substitutions
Each scheme that lost a glaze gets `{scheme, proposals, complete}`. No proposal brings close colors together on touching pieces that must contrast, and NOTES.md says which colors are close.

The search has a limit of 300 million steps for a request, which is about three seconds, divided equally among the design's schemes. It takes many touching groups and a crowd of similar glazes to reach that. If a scheme's search does, `complete` is false, and `proposals` has what was found. Those all work, but there may be more, or nearer ones. No proposals, with `complete` true, means that none exists.

## What's proved, and what's tested
The proofs are about calls that return, and take the store's word that it keeps its rows. They cover the reports that this release makes, and a version that an earlier one published keeps its old report. They stop wherever floating point is used, as each part below says. There, made-up mosaics with shifted rows are compared with a plain model that shares no code with the service (src/mosaics.tests and src/plain.tests).

**Gaps and overlaps.** It's proved, for points on a grid of 0.001 mm, that a report with no faults means all of this:
- Every point of the repeat is within half the tolerance of a tile.
- No two tiles by themselves overlap by more than the tolerance, and no piece is too thin.
- In every size, some tile is laid, and leaving out a sliver or a tile that a figure rules out opens no gap wider than the tolerance.

Those distances go by a margin of half the tolerance on each side of every piece's and figure's outline. A circle's margins are proved to be exact. These are only tested:
- finding an overlap that takes three or more pieces, with tiles and layers that are laid on made-up strips and rays
- making a polygon's margins, placing pieces by turns, mirrors and steps, and giving each panel its size's figures
- that a panel's edge makes no other gap
- that a design that fits isn't refused, and that a figure that's out of place is

**What's published.** It's proved that approving a version, or tightening the tolerance, lists a report of that version's own design, shapes and glazes, and never one made at a looser tolerance than the workshop's. If a color is corrected during the check, it's proved that the version still isn't listed with a clash. That the report has no faults is checked on every write.

**What isn't published.** It's proved that reading such a version makes the report that approving it would, unless the design is past a limit on tiles, and that its counts come from that report. That the reply and the drawing go by that report, and by the saved one past a limit, is only tested.

**Counting once.** For a report with no faults, it's proved that:
- Pieces of one shape and group that lie corner on corner, in any repeat, are kept once, and no other piece is dropped.
- Each repeat's copy of a kept piece is considered exactly once, if it reaches the panel.
- A rectangle takes every tile that has a corner more than half the tolerance inside it. A shaped panel takes just those of its rectangle's tiles that have a point that far inside the panel.
- A tile that's laid adds exactly one to the count of its shape and group. It's a border piece just if it sticks out by more than half the tolerance.
- Each size's cutting list comes from that size's counts in the report. Its totals are right, and each of its lines adds up the groups that have that shape, glaze and side.

These are only tested: whether a rectangle takes a tile that has no corner in it, cutting a tile into convex parts to try it against a figure, telling mirrored from plain, and that a cutting list has every line.

**The border list.** That it has as many tiles as the counts have border pieces, for each shape, group and side, is checked on every call. It's proved that the check passes for counts that this release made, that no tile is in the list twice, and that each item has its tile's shape, glaze and side. Its order, its pages, its corners and its areas are only tested, and so is that it goes by the same report as the counts.

**Colors.** Judging whether a group touches a piece, by one long joint or a run of short ones, is only tested. Going by that judgment:
- It's proved that no touching pair of contrasting groups is missed, and that no scheme in a report with no faults gives such a pair the same color code.
- No proposal gives such a pair the same color, or close colors unless both keep their scheme's glazes. That's checked on every call, as each glaze is chosen.

It's also proved that a proposal gives each group a glaze that isn't retired, and is made only if the repeat fits. A size may still have an `edge_gap`. The search for proposals is only tested, against a model that tries every coloring. That covers their order, and that a `complete` entry has one whenever one exists.

**Correcting a color.** It's proved that a correction changes that glaze's color and nothing else, and that it gives no published version a clash. A clash takes the very same color code, so a correction may still make neighbors look alike. It's also proved that the version that's found to stand in its way was published when it was checked, and would have had a clash. That only the master changes a color is checked on every write. That the replies, the catalog and the drawings show the new color, and that it survives a restart, are only tested.

**The catalog.** It's proved that:
- No version that needs a retired shape or glaze is published, and retiring one withdraws just the versions that need it.
- No saved version or shape ever changes, and no glaze is removed or renamed.
- No version that has ever been published is deleted, and a deleted draft's number is never given again.
- The counts, border lists and drawings that are made for a dealer, and their refusals, don't depend on the design or report of any unpublished version.

That only the master publishes or withdraws a version is checked on every write. Otherwise, who may use each route is only tested, as is who may delete a draft. That no route gives an unpublished version away to a dealer is tested by running the server with and without one.

**Repeats** are only tested, by sending each kind of write again after others, and at the same time as its first try.

**Drawings** are only tested, by reading the SVG back and comparing its colors and its clipping with tiles and figures laid by hand. Reading requests and writing JSON are only tested too.

The catalog and its counts are compared with a plain list through generated saves, deletions, approvals, retirements, tolerances and crashes. Crashes, a failing disk and racing requests are tested in simulation. test/largest.py runs the largest designs through the built server, where 2,000 pieces of 64 corners take about 2 seconds to check. Pieces that lap each other add a few seconds, or about 20 if all 2,000 do so by just the tolerance. Hundreds of long, curved pieces that lie close together can take minutes, and 2,000 rays in a slanted outline about 30 seconds. test/shaped.py runs the largest shaped sizes, where a million tiles among nine figures of 256 corners take about a second, or 7 seconds if nearly all are cut. test/sunbursts.py has up to 2,000 rays, with and without a center. test/hardest.py takes the search for proposals to its limit, and test/room.py deletes one of 10,000 drafts. slow/fullest.py, which is run by hand, fills the catalog with 10,000 versions and then lists them, corrects a color, tightens the tolerance and retires materials. A correction lays out only the published versions where it would give one color to a marked pair of groups. That takes about 10 seconds for those 10,000, and 60 ms for each of the largest designs. slow/correcting.py does it for 1,000 large ones, while more are approved.
