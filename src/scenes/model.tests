// Compares the catalog with a plain list of versions, through generated actions and crashes.
import server/scenarios { kill, start, TestClient }
import /src/blueprints { Blueprint, placed, Repeat, scheme, sized, square }
import /src/geometry { Millimeters }
import /src/main { with_server }
import ./steps {
  approve, catalog_size, open_workshop, save, set_tolerance, sign_up, totals, versions,
}

// A tolerance, and a joint in micrometers that fits it but no finer one.
table Fineness | mm: Str | joint: Int {
  fine         | "0.1"   | 0
  usual        | "0.5"   | 250
  coarse       | "1"     | 700
}

type Dye = white | cobalt | green
type Pick = Int where 0 <= it < 3

type Action =
  | save(Fineness, Dye)
  | approve(Pick)
  | withdraw(Pick)
  | delete(Pick)
  | retire(Dye)
  | set(Fineness)
  | crash

type Actions = List<Action> where it.size <= 14

// `listed_at` is the tolerance that it was last checked to, if it's in the catalog.
data ModelVersion {
  needs: Fineness,
  dye: Dye,
  listed_at: Fineness? = none,
  was_approved: Bool = false,
  is_deleted: Bool = false,
}

// A row of as many squares as its number, which ends 0.2 mm into one more.
fn row_of_squares(number: Int, version: ModelVersion) -> Blueprint {
  pitch = 50_000 + version.needs.joint
  Blueprint {
    repeat: Repeat { width: Millimeters.units(pitch), height: 50 },
    placements: [placed(square(50), "a")],
    sizes: [sized(Millimeters.units(number * pitch + 200), 50)],
    schemes: [scheme([("a", version.dye.name)])],
  }
}

data Model { tolerance: Fineness = :usual, retired: List<Dye> = [], saved: List<ModelVersion> = [] }

// Takes the action on both the server and the model.
fn Model.act(edit self, master: TestClient, action: Action) {
  match action {
    :save(needs, dye) => {
      version = ModelVersion { needs, dye }
      reply = save(master, row_of_squares(@saved.size + 1, version))
      expect reply.status() == if @retired.has(dye) { 409 } else { 201 }
      if reply.status() == 201 {
        @saved.push(version)
        expect reply.int_at("number") == @saved.size
      }
    }
    :approve(pick) => {
      index = pick % @saved.size
      edit version = @saved[index]
      is_fit = Int(version.needs) <= Int(@tolerance) and not @retired.has(version.dye)
      status = master.post("{versions}/{index + 1}/approve", "").status()
      expect status == if version.is_deleted { 404 } else if is_fit { 200 } else { 409 }
      if status == 200 {
        (version.listed_at, version.was_approved) = (@tolerance, true)
      }
    }
    :withdraw(pick) => {
      index = pick % @saved.size
      expect master.post("{versions}/{index + 1}/withdraw", "").status()
        == if @saved[index].is_deleted {
          404
        } else if @saved[index].listed_at is none {
          409
        } else {
          200
        }

      @saved[index].listed_at = none
    }
    :delete(pick) => {
      index = @saved.size - 1 - pick % @saved.size
      edit version = @saved[index]
      status = master.delete("{versions}/{index + 1}").status()
      expect status
        == if version.is_deleted { 404 } else if version.was_approved { 409 } else { 204 }
      if status == 204 { version.is_deleted = true }
    }
    :retire(dye) => {
      expect master.post("/glazes/{dye.name}/retire", "").status() == 200
      @retired.push(dye)
      for edit version in @saved {
        if version.dye == dye { version.listed_at = none }
      }
    }
    :set(tolerance) => {
      set_tolerance(master, tolerance.mm)
      @tolerance = tolerance
      for edit version in @saved {
        if version.listed_at is some(was) and Int(tolerance) < Int(was) {
          version.listed_at = if Int(version.needs) <= Int(tolerance) { tolerance } else { none }
        }
      }
    }
    :crash => {
      kill()
      start([])
    }
  }
}

test "what a dealer sees agrees with a plain list of versions" (actions: Actions) with scenarios {
  with_server(() => {
    master = open_workshop(shapes: [square(50)])
    dealer = sign_up("dealer")

    opening: List<Action> = [
      :save(:fine, :white),
      :save(:usual, :cobalt),
      :approve(0),
      :approve(1),
      :save(:usual, :green),
    ]
    var model = Model {}
    for action in opening + actions {
      model.act(master, action)
      expect catalog_size(dealer) == model.saved.count(version => version.listed_at is not none)
      for index, version in model.saved {
        counts = "{versions}/{index + 1}/counts"
        if version.listed_at is some(tolerance) {
          border = if tolerance is :fine { 1 } else { 0 }
          expect totals(dealer, counts) == ["table plain: {index + 1} + {border}"]
          expect dealer.get("{versions}/{index + 1}/borders").int_at("items.size") == border
        } else {
          expect dealer.get(counts).status() == 404
        }
      }
    }
  })
}
