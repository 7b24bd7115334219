// The routes for products and their label figures.
import error
import json { Json }
import server/http { Created, Reply, Request, Response }
import server/verbs { Verbs }
import ./access { Manager, Worker }
import ./amounts { Concentration, ConcentrationUnit }
import ./labels { Active, Days, Hours, Label }
import ./names { Name }
import ./paging { Page, Wanted }
import ./state { database, Correction, OldLabel, Reason, State }

pub fn add_routes(edit router: http.Router<Text>) {
  router.write("POST /products", add)
  router.read("GET /products", list)
  router.write("POST /label-corrections", correct)
  router.read("GET /label-corrections", list_corrections)
}

data ActiveJson { name: Name, concentration: Concentration }
type Actives = List<ActiveJson> where 1 <= it.size <= 20, "needs 1 to 20 ingredients"

// No figure has a default, since an interval that was left out mustn't be read as no wait.
data LabelJson is Json {
  name: Name,
  concentration_unit: ConcentrationUnit,
  ingredients: Actives,
  reentry_hours: Hours,
  preharvest_days: Days,
}

// An ingredient has to be known already, so that a misspelled one can't escape its limit. `path`
// is where the label is in the request.
fn read_label(state: State, given: LabelJson, path: Str = "") -> Label {
  var actives = List<Active>()
  for at, active in given.ingredients {
    key = names.key_of(active.name)
    if not state.ingredients.has(key) {
      unknown =
        error.bad_request("add this ingredient and its limit first", code: "unknown_ingredient")
      fail error.with_field(unknown, "{path}ingredients[{at}].name")
    }

    if actives.any(earlier => earlier.ingredient == key) {
      fail error.with_field(error.bad_request("is listed twice"), "{path}ingredients[{at}].name")
    }

    actives.push(Active { ingredient: key, concentration: active.concentration })
  }

  Label {
    name: given.name,
    concentration_unit: given.concentration_unit,
    actives: Frozen.of(actives),
    reentry_hours: given.reentry_hours,
    preharvest_days: given.preharvest_days,
  }
}

fn view(state: State, label: Label) -> LabelJson {
  LabelJson {
    name: label.name,
    concentration_unit: label.concentration_unit,
    ingredients: label.actives.map(active => {
      ActiveJson {
        name: state.ingredient(active.ingredient).name,
        concentration: active.concentration,
      }
    }),
    reentry_hours: label.reentry_hours,
    preharvest_days: label.preharvest_days,
  }
}

fn add(caller: Manager, request: Request, new: LabelJson) -> Response {
  database.write(request, caller, (state, _) => {
    key = names.key_of(new.name)
    if state.labels.has(key) {
      fail error.conflict("a product already has that name", code: "name_taken")
    }

    label = read_label(state, new)
    state.labels.insert(key, label)
    Created(view(state, label)).respond()
  })
}

fn list(_: Worker, request: Request, wanted: Wanted) -> Page<LabelJson> {
  database.read(request, state => {
    wanted.page_of(state.labels.all(), (_, label) => view(state, label))
  })
}

data NewCorrection is Json { label: LabelJson, reason: Reason }

// A correction says what the label has said all along, so it applies to sprays already logged.
fn correct(caller: Manager, request: Request, new: NewCorrection) -> Response {
  database.write(request, caller, (state, tx) => {
    key = names.key_of(new.label.name)
    replaced = OldLabel {
      label: error.found(state.labels.get(key)),
      correction: Correction { by: tx.user_id, at: tx.now, reason: new.reason },
    }

    label = read_label(state, new.label, "label.")
    state.old_labels.insert((key, tx.new_id()), replaced)
    state.labels.put(key, label)
    http.json_of(200, view(state, label))
  })
}

data CorrectionView is Json { replaced: LabelJson, correction: Correction }

fn list_corrections(_: Worker, request: Request, wanted: Wanted) -> Page<CorrectionView> {
  database.read(request, state => {
    wanted.page_of(state.old_labels.all(), (_, row) => {
      CorrectionView { replaced: view(state, row.label), correction: row.correction }
    })
  })
}
