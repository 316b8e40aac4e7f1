// Approving and withdrawing versions, and reading those that aren't published.
import server/scenarios
import /src/blueprints { Blueprint, example, example_with, placed, Repeat, sized, square }
import /src/main { with_server }
import ./designs { bar, bars, crumbs, gapped, heap }
import ./steps {
  approve, catalog_size, first_version, hire, open_workshop, save, set_tolerance, sign_up, versions,
}

test "dealers see a version from its approval until it's withdrawn" with scenarios {
  with_server(() => {
    master = open_workshop()
    amina = hire(master, "amina")
    dealer = sign_up("dealer")
    expect save(amina, example()).text_at("status") == "draft"
    expect amina.post(approve, "").status() == 403
    expect master.post("{first_version}/withdraw", "").text_at("error") == "not_published"
    expect catalog_size(dealer) == 0

    expect master.post(approve, "").status() == 200
    entry = dealer.get("/catalog")
    expect entry.text_at("items.0.title") == "Star and cross"
    expect entry.text_at("items.0.schemes.0.glazes.star") == "white"
    expect entry.text_at("items.0.colors.white") == "#f4efe1"

    expect master.post("{first_version}/withdraw", "").text_at("status") == "withdrawn"
    expect catalog_size(dealer) == 0
    expect master.post(approve, "").text_at("status") == "published"
    expect catalog_size(dealer) == 1
  })
}

test "even the master can't publish a gap, an overlap or a clash" with scenarios {
  with_server(() => {
    master = open_workshop()
    amina = hire(master, "amina")
    faulty = [
      (gapped(), "gap"),
      (Blueprint { ..example(), repeat: Repeat { width: 98, height: 100 } }, "overlap"),
      (example_with("cobalt", "white"), "clash"),
    ]
    for (design, kind) in faulty {
      refusal = master.post("{versions}/{save(amina, design).int_at("number")}/approve", "")
      expect refusal.status() == 409 and refusal.text_at("report.faults.0.kind") == kind
    }

    expect catalog_size(master) == 0
  })
}

test "an unpublished version reads as if it had just been saved, and as approving it finds"
    with scenarios {
  with_server(() => {
    master = open_workshop([:black, :white], [bar, square(2.5)])

    // Between them, these have gaps, overlaps, clashes, slivers and thin pieces that come and go.
    design = each(
      bars(),
      Blueprint {
        ..bars(),
        repeat: Repeat { width: 99, height: 100 },
        placements: [placed(bar, "a"), placed(bar, "b", at: (49.4, 0))],
      },
      bars(:white, :white),
      Blueprint { ..bars(), sizes: [sized(600.22, 400)] },
      crumbs(),
    )
    set_tolerance(master, each("0.1", "0.5"))
    saved = save(master, design).json_at("report")
    if each(false, true) and master.post(approve, "").status() == 200 {
      expect master.post("{first_version}/withdraw", "").status() == 200
    }

    for mm in ["0.1", "0.42", "4", "0.5"] {
      set_tolerance(master, mm)
      fresh = save(master, design)
      twin = "{versions}/{fresh.int_at("number")}"
      report = master.get(first_version).json_at("report")
      expect report == fresh.json_at("report")
      expect report == master.post("{twin}/approve", "").json_at("report")
      for part in ["counts", "borders", "drawing"] {
        expect master.get("{first_version}/{part}").body == master.get("{twin}/{part}").body
      }

      for list in [versions, "/patterns"] {
        expect master.get(list).json_at("items.0.report") == saved
      }
    }
  })
}

test "a draft that's past a limit at the new tolerance is read as it was saved" with scenarios {
  with_server(() => {
    master = open_workshop(shapes: [square(250)])
    amina = hire(master, "amina")
    expect save(amina, heap()).text_at("report.faults.0.kind") == "overlap"
    paths = ["", "/counts", "/borders", "/drawing"].map(part => "{first_version}{part}")
    replies = paths.map(path => amina.get(path))
    expect replies.map(reply => reply.status()) == [200, 409, 409, 200]

    set_tolerance(master, "0.1")
    expect master.post(approve, "").text_at("error") == "too_many_tiles"
    expect paths.map(path => amina.get(path).body) == replies.map(reply => reply.body)
  })
}
