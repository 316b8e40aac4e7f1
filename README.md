# Tile Patterns That Close

An HTTP service for a Moroccan mosaic workshop. Designers define polygon pieces, and place them by turns, reflections and repeats. The service finds gaps, overlaps and touching pieces whose colors should differ, and counts the whole and border pieces for each size and color scheme. The master approves versions for dealers to browse. Retiring a shape or a glaze withdraws the versions that need it, and the service proposes other colors.

## Running it

    stet build
    MASTER_NAME=maalem MASTER_PASSWORD='a long password' tmp/main

It listens on `HOST` (127.0.0.1) and `PORT` (8080), and keeps its data in the folder `DATA` (data). The two `MASTER_` settings make the master's account. In another shell, this publishes the star and cross pattern in examples/:

```sh
url=127.0.0.1:8080
token=$(curl -s $url/login --json '{"name": "maalem", "password": "a long password"}' | jq -r .token)
api() { path=$1; shift; curl -s "$url$path" -H "Authorization: Bearer $token" "$@"; echo; }

api /glazes --json '{"name": "white", "color": "#f4efe1"}'
api /glazes --json '{"name": "cobalt", "color": "#1f4e9c"}'
api /glazes --json '{"name": "green", "color": "#1d6b4f"}'
api /glazes --json '{"name": "honey", "color": "#d99a2b"}'
api /shapes --json @examples/khatam.json
api /shapes --json @examples/arm.json

api /patterns/star/versions --json @examples/star-and-cross.json
api /patterns/star/versions/1/approve -X POST
api '/patterns/star/versions/1/counts?size=table&scheme=fez'
api /patterns/star/versions/1/drawing > tmp/star.svg

api /glazes/cobalt/retire -X POST
api /patterns/star/versions/1/substitutions
```

## Routes
Whoever joins is a dealer. A designer may do all that a dealer may, and the master all that a designer may. `V` stands for `/patterns/:pattern/versions/:number`.

| Who | Route | What it does |
|-|-|-|
| Anyone | `POST /join`, `POST /login` | Takes `{name, password}`, and returns a bearer `token`, which `POST /logout` ends |
| Dealer | `GET /catalog` | Lists the published versions, with their sizes and schemes |
| Dealer | `GET V/counts?size=&scheme=` | Counts whole and border pieces by shape and glaze, for every size and scheme unless one is chosen |
| Dealer | `GET V/drawing?size=&scheme=` | Draws the panel as SVG |
| Dealer | `GET /tolerance` | Returns `{mm}`, which starts at 0.5 |
| Designer | `GET /glazes`, `GET /shapes`, `POST /shapes` | A shape is `{name, outline}` |
| Designer | `POST /patterns/:pattern/versions` | Checks a design, and saves it as the pattern's next version, with a `report` of its faults |
| Designer | `GET /patterns`, `GET /patterns/:pattern/versions`, `GET V` | Lists versions, or returns one with its design |
| Designer | `GET V/substitutions` | Proposes up to three schemes for each one that has a retired glaze |
| Designer | `POST V/recolor` | Takes `{schemes}`, and saves the same design with just those as a new draft |
| Master | `POST V/approve`, `POST V/withdraw` | Puts a version in the catalog if it has no faults, or takes it out |
| Master | `POST /glazes` | Takes `{name, color}` |
| Master | `POST /glazes/:name/retire`, `POST /shapes/:name/retire` | Returns the versions that were withdrawn, each with the path of its substitutions |
| Master | `PUT /tolerance` | Takes `{mm}`. If that's tighter, it checks the catalog again and withdraws what fails |
| Master | `PUT /members/:name/role` | Takes `{role}`: `dealer`, `designer` or `master` |

A list returns `{items, next}`, and takes `?limit=` and `?from=NEXT`. An error is `{error, message}`. `GET /healthz` says whether the server is up.

## A design
examples/star-and-cross.json is a whole one. Lengths are millimeters, to three places, with y up. Angles are degrees counterclockwise, to six places. Names have lower-case letters, digits and hyphens.

- `repeat` is `{width, height, shift}`. Each row of repeats lies `shift` to the right of the one below, which suits bricks and hexagons.
- Each of `placements` is `{shape, group, flip, turn, at, copies}`. The shape is flipped top to bottom, turned about its origin, and moved. Each of `copies` then applies to all that came before it:
  - `{"by": "turn", "around": [x, y], "count": 8}`
  - `{"by": "mirror", "through": [x, y], "angle": 45}`
  - `{"by": "step", "offset": [x, y], "count": 3}`
- `contrast` lists the pairs of groups whose pieces must differ in color wherever they touch.
- Each of `sizes` is `{name, width, height, from}`, where `from` is the panel's bottom left corner in the pattern.
- Each of `schemes` is `{name, glazes}`, which gives every group a glaze.

A fault has a place, `at`, and a `kind`: `gap`, `overlap`, `clash` (of colors), `edge_gap` (along one size's edge) or `too_thin` (a piece that's no wider than the tolerance). NOTES.md says how each is judged, and lists the limits.

## What's proved, and what's tested
**Gaps and overlaps.** It's proved that the search misses no point, on a grid of 0.001 mm, that the regions it's given leave bare, and reports no other. It's also proved that no route lists a report that was made at a looser tolerance than the workshop's. That the report has no faults is checked on every write. Turning pieces into those regions, and choosing where to search, are only tested, in part against plain measuring of distances.

**Counting once.** It's proved that of the pieces that are recognized as the same, just one is kept, and that no other is dropped. Each repeat's copy of a kept piece is listed exactly once if its bounds reach the panel. Each listed tile that's judged whole or border adds exactly one to that count, and adding up by glaze keeps the totals. Recognizing the same piece, judging whole from border or mirrored from plain, and which glaze's line a piece goes on are only tested.

**Substitutions.** It's proved that a proposal gives every group a glaze from the palette it was handed, and never gives the same color to contrasting groups that were found to touch. Finding which groups touch, leaving retired glazes out of the palette, writing the reply, and that a proposal is found whenever one exists are only tested. So is finding clashes in a designer's own schemes.

**The catalog.** It's proved that no route publishes a version that needs a retired shape or glaze, that retiring withdraws just the versions that need it, and that no saved version, outline or color ever changes. That only the master changes the catalog is checked on every write. That dealers see nothing unpublished is proved of the lookup behind counts and drawings, and tested for the routes.

Crashes, a failing disk and racing requests are tested in simulation. test/largest.py runs the largest designs through the built server, where 2,000 pieces of 64 corners take about 2 seconds to check.
