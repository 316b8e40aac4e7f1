// The routes that dealers browse.
import json { Json }
import server/http { Request, SignedIn }
import server/verbs { Verbs }
import ./design { Schemes, Sizes }
import ./materials { Color }
import ./paging { Page, Wanted }
import ./state { database }

pub fn add_routes(edit router: http.Router<Text>) { router.read("GET /catalog", list) }

data Entry is Json {
  pattern: Text,
  number: Int,
  title: Text,
  approved_at: Moment,
  sizes: Sizes,
  schemes: Schemes,
  colors: Map<Text, Color>,  // of the schemes' glazes
}

fn list(_: SignedIn<Text>, request: Request, wanted: Wanted) -> Page<Entry> {
  database.read(request, state => {
    Page.of(state.published.all().page(wanted.from, wanted.limit, (key, listing) => {
      design = state.versions.get(key)?.design else panic("a listing is of a version")
      Entry {
        pattern: key.0,
        number: key.1,
        title: design.title,
        approved_at: listing.approved_at,
        sizes: design.sizes,
        schemes: design.schemes,
        colors: state.stock(design).colors,
      }
    }))
  })
}
