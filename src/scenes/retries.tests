// Sending a request again, with its Idempotency-Key.
import server/scenarios { kill, Reply, start, TestClient, wait }
import /src/blueprints { Blueprint, example, sized, square, squares }
import /src/main { with_server }
import ./designs { heap }
import ./steps {
  add_glaze, add_shape, approve, bodies, correct, cross, first_version, hire, open_workshop,
  publish_example, save, save_sound, set_tolerance, totals, versions,
}

fn with_key(client: TestClient, key: Str) -> TestClient {
  client.with_header("idempotency-key", key)
}

// The last column of these squares sticks out by 0.2 mm.
fn short_squares() -> Blueprint { squares(100, sized(599.8, 400)) }

// Stocks the workshop for those, saves them as the first version, and returns the master.
fn start_with_short_squares() -> TestClient {
  master = open_workshop(shapes: [square(100)])
  expect save(master, short_squares()).status() == 201
  master
}

const in_green = `{"schemes":[{"name":"plain","glazes":{"a":"green"}}]}`

// A request for each route that changes patterns, materials or the tolerance.
table Write    | method: Str | path: Str                            | body: Str {
  add_glaze    | "POST"      | "/glazes"                            | `{"name":"black","color":"#101010"}`
  add_shape    | "POST"      | "/shapes"                            | `{"name":"half","outline":[[0,0],[9,0],[0,9]]}`
  save         | "POST"      | "/patterns/star/versions"            | "the design"
  recolor      | "POST"      | "/patterns/star/versions/2/recolor"  | in_green
  tighten      | "PUT"       | "/tolerance"                         | `{"mm":0.1}`
  loosen       | "PUT"       | "/tolerance"                         | `{"mm":0.5}`
  approve      | "POST"      | "/patterns/star/versions/1/approve"  | ""
  correct      | "PUT"       | "/glazes/white/color"                | `{"color":"#fffff0"}`
  correct_back | "PUT"       | "/glazes/white/color"                | `{"color":"#f4efe1"}`
  delete       | "DELETE"    | "/patterns/star/versions/2"          | ""
  withdraw     | "POST"      | "/patterns/star/versions/1/withdraw" | ""
  retire_glaze | "POST"      | "/glazes/green/retire"               | ""
  retire_shape | "POST"      | "/shapes/square-100/retire"          | ""
}

fn Write.send(self, client: TestClient) -> Reply {
  client.call(@method, @path, if self is :save { short_squares().text() } else { @body })
}

fn everything(master: TestClient) -> List<Text> {
  lists: List<Text> = ["/tolerance", "/glazes", "/shapes", "/patterns", "/catalog"]
  bodies(master, lists) + [master.get("{first_version}/counts").body]
}

type Writes = List<Write> where it.size <= 6

test "a late retry of a tighter tolerance leaves the counts alone" with scenarios {
  with_server(() => {
    master = start_with_short_squares()
    first = with_key(master, "k1").put("/tolerance", `{"mm":0.1}`)
    set_tolerance(master, "0.5")
    expect master.post(approve, "").status() == 200

    again = with_key(master, "k1").put("/tolerance", `{"mm":0.1}`)
    expect again.status() == 200 and again.body == first.body
    expect master.get("/tolerance").json_at("mm") == "0.500"
    expect totals(master, "{first_version}/counts") == ["table plain: 24 + 0"]
  })
}

test "a recoloring is retried after the old draft has been deleted" with scenarios {
  with_server(() => {
    master = start_with_short_squares()
    second = save_sound(master, short_squares())
    first = with_key(master, "k2").post("{second}/recolor", in_green)
    expect master.delete(second).status() == 204

    again = with_key(master, "k2").post("{second}/recolor", in_green)
    expect again.status() == 201 and again.body == first.body and again.int_at("number") == 3
    list = master.get(versions)
    expect list.int_at("items.size") == 2
    expect list.int_at("items.0.number") == 1 and list.int_at("items.1.number") == 3
  })
}

test "whatever has happened since, a retry gets the first reply and changes nothing" (
  extra: Writes,
  pause: Write,
) with scenarios {
  with_server(() => {
    master = start_with_short_squares()
    var done = List<(TestClient, Write, Reply)>()
    for writes in [Write.all[..Int(pause)] + extra, copy Write.all[Int(pause)..]] {
      for write in writes {
        client = with_key(master, "key-{done.size}")
        reply = write.send(client)
        if reply.status() < 300 { done.push((client, write, reply)) }
      }

      before = everything(master)
      for (client, write, first) in done {
        again = write.send(client)
        expect again.status() == first.status() and again.body == first.body
      }

      expect everything(master) == before
    }

    if extra.is_empty() { expect done.size == Write.all.size }
  })
}

test "a retry gets the first reply even if its design could no longer be checked" with scenarios {
  with_server(() => {
    master = open_workshop(shapes: [square(250)])
    first = save(with_key(master, "k"), heap())
    set_tolerance(master, "0.1")
    expect save(master, heap()).text_at("error") == "too_many_tiles"

    again = save(with_key(master, "k"), heap())
    expect again.status() == 201 and again.body == first.body
  })
}

test "a key lasts for a day, through a restart, and is for just one request" with scenarios {
  with_server(() => {
    master = start_with_short_squares()
    keyed = with_key(master, "k")
    first = keyed.put("/tolerance", `{"mm":0.1}`)
    set_tolerance(master, "0.5")
    expect master.post(approve, "").status() == 200
    before = everything(master)

    wait(23h + 50m)
    kill()
    start([])
    expect keyed.put("/tolerance", `{"mm":0.1}`).body == first.body
    expect keyed.put("/tolerance", `{"mm":0.2}`).text_at("error") == "key_reused"
    expect everything(master) == before

    wait(20m)
    expect keyed.put("/tolerance", `{"mm":0.1}`).status() == 200
    expect master.get("/tolerance").json_at("mm") == "0.100"
  })
}

test "a key belongs to one account, which still needs the route's role" with scenarios {
  with_server(() => {
    (master, amina) = publish_example()
    (first, second) = (with_key(amina, "k"), with_key(hire(master, "driss"), "k"))
    expect [first, second, first].map(client => save(client, example()).int_at("number"))
      == [2, 3, 2]

    expect master.put("/members/amina/role", `{"role":"dealer"}`).status() == 204
    expect save(first, example()).status() == 403
  })
}

test "a request that was refused runs again under the same key" with scenarios {
  with_server(() => {
    (master, amina) = publish_example()
    (keyed, path) = (with_key(amina, "k"), "{first_version}/recolor")
    in_black =
      `{"schemes":[{"name":"night","glazes":{"star":"black","across":"cobalt","upright":"green"}}]}`
    refusal = keyed.post(path, in_black)
    expect refusal.status() == 422 and refusal.text_at("error") == "unknown_material"
    expect refusal.text_at("field") == "schemes[0].glazes.star"

    add_glaze(master, "black", "#101010")
    for _ in 0..2 {
      reply = keyed.post(path, in_black)
      expect reply.status() == 201 and reply.int_at("number") == 2
    }
  })
}

test "a retry that overlaps its first try gets the same reply, and undoes nothing later"
    with scenarios {
  with_server(() => {
    master = start_with_short_squares()
    _ = save_sound(master, short_squares())
    expect master.post(approve, "").status() == 200

    (write, later) =
      each((Write.tighten, [Write.loosen, :approve]), (:recolor, [:delete, :approve]))
    replies = cross(
      () => {
        reply = write.send(with_key(master, "k"))
        for next in later { expect next.send(master).status() < 300 }
        reply
      },
      () => write.send(with_key(master, "k")),
    )

    expect replies[0].status() < 300 and replies[1].body == replies[0].body
    expect totals(master, "{first_version}/counts") == ["table plain: 24 + 0"]
  })
}
