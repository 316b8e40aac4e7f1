// Drawing a panel. src/drawing.tests reads the SVG back.
import server/scenarios
import /src/blueprints { example_with, square }
import /src/main { with_server }
import ./designs { crumbs }
import ./steps { approve, first_version, hire, open_workshop, save, sign_up, totals }

test "a dealer gets a drawing of a published panel, in the chosen size and scheme" with scenarios {
  with_server(() => {
    master = open_workshop()
    amina = hire(master, "amina")
    dealer = sign_up("dealer")
    _ = save(amina, example_with("Star and cross", "Star <&> cross"))
    expect dealer.get("{first_version}/drawing").status() == 404
    expect amina.get("{first_version}/drawing").contains(`viewBox="0 0 600 400"`)

    _ = master.post(approve, "")
    picture = dealer.get("{first_version}/drawing?size=fountain&scheme=desert")
    expect picture.header("content-type").starts_with("image/svg+xml")
    expect picture.body.contains(`viewBox="0 0 1250 2000"`)
    expect picture.body.contains("Star &lt;&amp;&gt; cross")
    expect picture.contains("#d99a2b") and not picture.contains("#1f4e9c")
    expect dealer.get("{first_version}/drawing?scheme=night").status() == 404
  })
}

test "a drawing shows its size's part of the pattern, as it was when it was inspected"
    with scenarios {
  with_server(() => {
    master = open_workshop(shapes: [square(2.5)])
    amina = hire(master, "amina")
    expect save(amina, crumbs()).int_at("report.pieces_per_repeat") == 16
    expect master.post(approve, "").status() == 200
    expect totals(amina, "{first_version}/counts") == ["table plain: {7 * 3} + {9 * 5 - 7 * 3}"]

    picture = amina.get("{first_version}/drawing").body
    expect picture.contains("translate(-1,3) scale(1,-1)")
    expect master.put("/tolerance", `{"mm":4}`).status() == 200
    expect amina.get("{first_version}/drawing").body == picture
  })
}
