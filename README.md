# Tile Patterns That Close

This is an HTTP service for a Moroccan mosaic workshop, which makes sure that a pattern can really be laid before it's offered for sale.

A designer draws polygon pieces, and places them in a *repeat*, which is the unit that fills a panel over and over. The service finds any gap or overlap that's wider than the workshop's *tolerance*, and any touching pieces whose colors should differ but don't. It then counts the whole and border pieces to cut for each size and color scheme. The master approves versions for dealers to browse. Retiring a shape or a glaze withdraws the versions that need it, and the service proposes other colors.

## Publishing a pattern
Build the service and start it, from the top of the project:

    stet build
    MASTER_NAME=maalem MASTER_PASSWORD='a long password' tmp/main

It listens on `HOST` (127.0.0.1) and `PORT` (8080), and keeps its data in the folder `DATA` (data). The two `MASTER_` settings make the master's account.

Run the examples on this page in order, in a second shell in the same folder. They need curl and jq. This one logs in, stocks the workshop, and publishes the star and cross pattern in examples/:

```sh
url=127.0.0.1:8080
token=$(curl -s $url/login --json '{"name": "maalem", "password": "a long password"}' | jq -r .token)
api() { route=$1; shift; curl -s "$url$route" -H "Authorization: Bearer $token" "$@"; echo; }

api /glazes --json '{"name": "white", "color": "#f4efe1"}'
api /glazes --json '{"name": "cobalt", "color": "#1f4e9c"}'
api /glazes --json '{"name": "green", "color": "#1d6b4f"}'
api /glazes --json '{"name": "honey", "color": "#d99a2b"}'
api /shapes --json @examples/khatam.json
api /shapes --json @examples/arm.json

api /patterns/star/versions --json @examples/star-and-cross.json
api /patterns/star/versions/1/approve -X POST
api '/patterns/star/versions/1/counts?size=table&scheme=fez'
api /patterns/star/versions/1/drawing > tmp/star.svg
```

Each glaze and shape comes back as it was saved. The design comes back as a draft, with a report that has no faults, and approving it gives the same with the status `published`:

```json
{"pattern": "star", "number": 1, "title": "Star and cross", "designer": "maalem",
 "saved_at": "2027-01-09T08:59:22.235Z", "status": "draft",
 "report": {"tolerance": 0.500, "pieces_per_repeat": 5, "faults": []}}
```

The counts say what to cut for a table of 600 by 400 mm, and tmp/star.svg is a picture of it:

```json
{"counts": [{"size": "table", "scheme": "fez", "whole": 111, "border": 20, "pieces": [
  {"shape": "arm", "glaze": "cobalt", "mirrored": false, "whole": 48, "border": 0},
  {"shape": "arm", "glaze": "green", "mirrored": false, "whole": 48, "border": 0},
  {"shape": "khatam", "glaze": "white", "mirrored": false, "whole": 15, "border": 20}]}]}
```

## Routes
Anyone may join, and starts as a dealer. A designer may do all that a dealer may, and the master all that a designer may. `V` stands for `/patterns/:pattern/versions/:number`. NOTES.md has the limits, and the finer rules that this page doesn't give.

| Who | Route | What it does |
|-|-|-|
| Anyone | `POST /join`, `POST /login` | Takes `{name, password}`, and returns a bearer `token`, which `POST /logout` ends |
| Dealer | `GET /catalog` | Lists the published versions, with their sizes and schemes |
| Dealer | `GET V/counts?size=&scheme=` | Counts whole and border pieces by shape and glaze, for every size and scheme unless one is chosen |
| Dealer | `GET V/borders?size=&scheme=` | Lists the border pieces, for the first size and scheme unless others are chosen |
| Dealer | `GET V/drawing?size=&scheme=` | Draws the panel as SVG |
| Dealer | `GET /tolerance` | Returns `{mm}`, which starts at 0.5 |
| Designer | `GET /glazes`, `GET /shapes`, `POST /shapes` | Lists the materials, or adds a shape, which is `{name, outline}` |
| Designer | `POST /patterns/:pattern/versions` | Checks a design, and saves it as the pattern's next version, with a `report` of its faults |
| Designer | `GET /patterns`, `GET /patterns/:pattern/versions`, `GET V` | Lists versions, or returns one with its design |
| Designer | `DELETE V` | Deletes a draft |
| Designer | `GET V/substitutions` | Proposes other colors for each scheme that has a retired glaze |
| Designer | `POST V/recolor` | Takes `{schemes}`, and saves the same design with just those as a new draft |
| Master | `POST V/approve`, `POST V/withdraw` | Puts a version in the catalog if it has no faults, or takes it out |
| Master | `POST /glazes` | Takes `{name, color}`, and adds a glaze |
| Master | `PUT /glazes/:name/color` | Takes `{color}`, and corrects the glaze's color |
| Master | `POST /glazes/:name/retire`, `POST /shapes/:name/retire` | Returns the versions that were withdrawn, each with the path of its substitutions |
| Master | `PUT /tolerance` | Takes `{mm}`. If that's tighter, it checks the catalog again and withdraws what fails |
| Master | `PUT /members/:name/role` | Takes `{role}`, which is `dealer`, `designer` or `master` |

A list returns `{items, next}`, and takes `?limit=` and `?from=NEXT`. An error is `{error, message}`. `GET /healthz` says whether the server is up.

## Writing a design
examples/star-and-cross.json is a whole one. Lengths are millimeters, to three places, with y up. Angles are degrees counterclockwise, to six places. Names have lower-case letters, digits and hyphens.

- `repeat` is `{width, height, shift}`. Each row of repeats lies `shift` to the right of the one below, which suits bricks and hexagons.
- Each of `placements` is `{shape, group, flip, turn, at, copies}`. The shape is flipped top to bottom, turned about its origin, and moved. Each of `copies` then applies to all that came before it:
  - `{"by": "turn", "around": [x, y], "count": 8}`
  - `{"by": "mirror", "through": [x, y], "angle": 45}`
  - `{"by": "step", "offset": [x, y], "count": 3}`
- `contrast` lists the pairs of groups whose pieces must differ in color wherever they touch.
- Each of `sizes` is `{name, width, height, from, outline, openings}`, where `from` is the place in the pattern of that rectangle's bottom left corner. The last two are for shaped sizes.
- Each of `schemes` is `{name, glazes}`, which gives every group a glaze.

A fault has a place in the pattern, `at`, and a `kind`: `gap`, `overlap`, `clash` (of colors), `edge_gap` (along one size's edge) or `too_thin` (a piece that's no wider than the tolerance).

### Overlaps
An overlap is whatever is covered twice, by any number of pieces, along with the fine joints between those. It goes by its width, which is that of the widest circle that fits in it.
- Two pieces may overlap along an edge by the whole tolerance, which is measured to about 0.001 mm. Among corners, an overlap that's up to 2% under it may be refused.
- Where more pieces meet, their rims add up, and may be refused a little before they're that wide. Rims of two thirds of the tolerance pass where four squares meet, and of about 2.5/N of it where N equal tips do. Along a piece that's hardly wider than the tolerance, rims of a quarter of it pass.
- A joint under a tile is fine if it's at most half as wide as the tile, and no wider than the tolerance. Where the tile on top is itself narrower than the tolerance, that's a twentieth.
- Corners are kept to 0.001 mm, so an overlap may be missed where all of its pieces are under 0.003 mm wide, as the tips of 2,000 rays are.
- An overlap that takes three or more pieces names the top two, and is only listed once no two pieces overlap too much by themselves.

### Finely divided groups
Two groups don't touch if both are so finely divided that no piece has more than twice the tolerance of the other, as where the ends of two rings of slim rays meet. So no clash is found between them.

### Round tables and other shapes
A size's `outline` is one figure, and its `openings` are up to eight. The panel is what's inside the outline, or the rectangle if there's none, and outside every opening. Its edge includes the openings' edges, and the rest of its drawing is transparent. A figure is one of these:
- `{"kind": "circle", "center": [x, y], "diameter": d}` is at least 5 mm across.
- `{"kind": "polygon", "corners": [[x, y], ...]}` has 3 to 256 corners. It may be concave, and go either way round.

Figures are measured from the rectangle's bottom left corner, so changing `from` slides the pattern under them. An outline lies within the rectangle, and may touch it. An opening lies inside the panel's outer edge, and neither touches that nor shares a point with another opening. That's judged exactly, with no tolerance. A figure that touches itself or is out of place gets 400, with a `field` such as `sizes[1].openings[0]`.

This makes the star a round table with a hole for a parasol. It takes 124 whole and 41 border pieces, where a square one takes 169 and 24.

```sh
jq '.sizes = [{
  "name": "round", "width": 600, "height": 600,
  "outline": {"kind": "circle", "center": [300, 300], "diameter": 600},
  "openings": [{"kind": "circle", "center": [300, 300], "diameter": 40}]
}]' examples/star-and-cross.json | api /patterns/round-star/versions --json @-
api '/patterns/round-star/versions/1/counts?scheme=fez'
api '/patterns/round-star/versions/1/borders?limit=5'
api /patterns/round-star/versions/1/drawing > tmp/round.svg
```

## Cutting the pieces
A glazed tile can't be laid face down, so a reflected piece is listed apart, as `mirrored`, unless its mirror image can be laid on its shape to within 0.05 mm all the way round. If the best way to lay it is within 0.045 mm, it's never listed apart. Between those two, it may be.

Every size has a border list, whose items are `{shape, glaze, mirrored, corners, area}`. `corners` are those of the uncut tile where it lies, measured as figures are. `area` is how much of it is inside the panel, to the nearest square millimeter, so it may be 0. Items are in order of their lowest y, and then of their lowest x.

## Retiring a glaze
This withdraws the star, and asks for other colors:

```sh
api /glazes/cobalt/retire -X POST
api /patterns/star/versions/1/substitutions
```

Each scheme that lost a glaze gets up to three proposals, any of which can be sent to `recolor`:

```json
{"retired": [{"kind": "glaze", "name": "cobalt"}], "schemes": [{"scheme": "fez", "proposals": [
  {"name": "fez", "glazes": {"star": "white", "across": "honey", "upright": "green"}}],
  "complete": true}]}
```

The search has a limit of 300 million steps for a request, which is about three seconds, divided equally among the design's schemes. It takes many touching groups and a crowd of similar glazes to reach that. If a scheme's search does, `complete` is false. The proposals that it found all work, but there may be more, or nearer ones. If `complete` is true and there are no proposals, none exists.

## Retrying a request
A request that changes patterns, materials or the tolerance may have an `Idempotency-Key` header. If it succeeded, sending it again with the same key gets the first reply, whatever has happened since. A key belongs to one account, and lasts for 24 hours, even through a restart. After that, the request is carried out anew.

A request that was refused runs again, and a different one under a used key gets 409 `key_reused`. The caller still needs the route's role. If the server's memory was half full, a reply of over 2,000 bytes isn't kept, and a retry gets 409 `already_done`.

## What's proved, and what's only tested
`stet prove` checks the proofs, and `stet test --scripts` runs the tests. The proofs cover calls that return and reports that this release makes, and take the store's word that it keeps its rows.

These things are proved:
- **The pieces fit.** If a report has no faults, the repeat has no gap wider than the tolerance, no two tiles overlap too much by themselves, and no piece is too thin. Each size has some tile, and leaving out slivers, or tiles that its figures rule out, opens no such gap. That's for points on a grid of 0.001 mm, going by a margin of half the tolerance around each outline.
- **Each tile is counted once.** A piece that's drawn twice is kept once, and no other is dropped. Each copy of it that reaches the panel is considered once. A rectangle takes every tile with a corner more than half the tolerance inside it, and a shaped panel takes just those of its rectangle's that have a point that far inside. Each tile that's taken adds one to the right count, as a border piece just if it sticks out by more than that. A cutting list's lines and totals add those up. The border list has no tile twice, and gives each its own shape, glaze and side.
- **Contrasting pieces differ.** Every tile near a piece is tried, so one that touches it by itself is never missed, and nor is a group that's judged to touch it. No scheme in a report with no faults gives such pieces one color, and no correction does in a published version, even during an approval. A correction changes nothing but that color.
- **Proposals can be made.** They give every group a glaze that isn't retired, and only come if the repeat fits.
- **The catalog is sound.** A published report is of that version's own design, and never looser than the workshop's tolerance. Retiring withdraws just the versions that need the material, and none of those is published again. Reading an unpublished version makes the report that approving it would, unless it's past a limit on tiles.
- **Nothing is lost or given away.** No saved version or shape changes, no glaze is removed, nothing that was published is deleted, and no version number is given twice. A dealer's counts, border lists and drawings don't depend on any unpublished design.

Some rules are checked on every call instead. A published report has no faults, a proposal keeps contrasting pieces' colors apart, a border list agrees with its counts, and only the master changes the catalog or a color.

The rest is only tested:
- **The measuring is tested** on made-up mosaics, mostly against a plain model that shares no code with the service. That covers placing pieces, making a polygon's margins, overlaps of three or more pieces, judging a joint, adding up runs of short ones, and telling mirrored from plain. It also covers that a sound design isn't refused.
- **A panel's edge is tested** in the same way. That covers checking and applying its figures, tiles that reach it with no corner inside, and that it makes no other gap.
- **The search for proposals is tested** against a model that tries every coloring, which covers their order and `complete`.
- **Requests and replies are tested** by running the server in a simulation, with crashes, a failing disk and races (src/scenes/). That covers who may use each route, retries, JSON, drawings, and the border list's order, pages, corners and areas. It also covers that a cutting list has every line, that replies go by the right report, and that a corrected color is shown everywhere and kept.

The scripts in test/ send the largest inputs through the built server, and those in slow/ are run by hand. Each prints how long its slower requests take. Most checks of the largest designs take seconds, but hundreds of long, curved pieces that lie close together can take minutes.
