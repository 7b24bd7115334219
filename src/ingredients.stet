// The routes for active ingredients and their seasonal limits.
import error
import json { Json }
import server/http { Created, Reply, Request, Response, WithSlashes }
import server/verbs { Verbs }
import ./access { Manager, Worker }
import ./amounts { SeasonLimit }
import ./names { Name, VisibleName }
import ./paging { Page, Wanted }
import ./state { database, Ingredient, State }

pub fn add_routes(edit router: http.Router<Text>) {
  router.write("POST /ingredients", add)
  router.read("GET /ingredients", list)
  router.write("PUT /ingredients/:name*/limit", set_limit)
}

data IngredientJson is Json { name: Name, limit_lb_per_acre: SeasonLimit }

fn view(ingredient: Ingredient) -> IngredientJson {
  IngredientJson { name: ingredient.name, limit_lb_per_acre: ingredient.limit }
}

data NewIngredient is Json { name: VisibleName, limit_lb_per_acre: SeasonLimit }
data Existing { name: Text }
data Taken is Json { error: Text = "name_taken", message: Text, existing: Existing }

// Of older ingredients that are twins, this prefers the one that's spaced as the name is.
fn named_like(state: State, name: Str) -> Ingredient? {
  claim every key: Text {
    if state.ingredients.row(key) is some(row)
        and names.bare_key_of(row.name) == names.bare_key_of(name) {
      result is not none
    }
  }

  if state.ingredients.get(names.key_of(name)) is some(found) { return found }
  for row in state.ingredients.all_with_key(it => it.bare_name, names.bare_key_of(name)) {
    return row.value()
  }

  none
}

fn add(caller: Manager, request: Request, new: NewIngredient) -> Response {
  database.write(request, caller, (state, _) => {
    if named_like(state, new.name) is some(found) {
      existing = Existing { name: found.name }
      taken = Taken { message: "an ingredient already has that name", existing }
      return http.json(409, json.encode(taken))
    }

    ingredient = Ingredient { name: new.name, limit: new.limit_lb_per_acre }
    state.ingredients.insert(names.key_of(new.name), ingredient)
    Created(view(ingredient)).respond()
  })
}

fn list(_: Worker, request: Request, wanted: Wanted) -> Page<IngredientJson> {
  database.read(request, state => {
    wanted.page_of(state.ingredients.all(), (_, row) => view(row))
  })
}

data NewLimit is Json { limit_lb_per_acre: SeasonLimit }

// This never adds an ingredient, or a misspelled name would leave the real limit as it was.
fn set_limit(caller: Manager, request: Request, name: WithSlashes, new: NewLimit) -> Response {
  database.write(request, caller, (state, _) => {
    key = names.key_of(name.text)
    var ingredient = error.found(state.ingredients.get(key))
    ingredient.limit = new.limit_lb_per_acre
    state.ingredients.put(key, ingredient)
    http.json_of(200, view(ingredient))
  })
}
