// The routes for active ingredients and their seasonal limits.
import error
import json { Json }
import server/http { Created, Reply, Request, Response, WithSlashes }
import server/verbs { Verbs }
import ./access { Manager, Worker }
import ./amounts { SeasonLimit }
import ./names { Name }
import ./paging { Page, Wanted }
import ./state { database, Ingredient }

pub fn add_routes(edit router: http.Router<Text>) {
  router.write("POST /ingredients", add)
  router.read("GET /ingredients", list)
  router.write("PUT /ingredients/:name*/limit", set_limit)
}

data IngredientJson is Json { name: Name, limit_lb_per_acre: SeasonLimit }

fn view(ingredient: Ingredient) -> IngredientJson {
  IngredientJson { name: ingredient.name, limit_lb_per_acre: ingredient.limit }
}

fn add(caller: Manager, request: Request, new: IngredientJson) -> Response {
  database.write(request, caller, (state, _) => {
    key = names.key_of(new.name)
    if state.ingredients.has(key) {
      fail error.conflict("an ingredient already has that name", code: "name_taken")
    }

    state.ingredients.insert(key, Ingredient { name: new.name, limit: new.limit_lb_per_acre })
    Created(new).respond()
  })
}

fn list(_: Worker, request: Request, wanted: Wanted) -> Page<IngredientJson> {
  database.read(request, state => {
    page = state.ingredients.all().page(wanted.from, wanted.limit, (_, row) => view(row))
    Page { items: page.items, next: page.next }
  })
}

data NewLimit is Json { limit_lb_per_acre: SeasonLimit }

// This never adds an ingredient, or a misspelled name would leave the real limit as it was.
fn set_limit(caller: Manager, request: Request, name: WithSlashes, new: NewLimit) -> Response {
  database.write(request, caller, (state, _) => {
    key = names.key_of(name.text)
    var ingredient = error.found(state.ingredients.get(key))
    ingredient.limit = new.limit_lb_per_acre
    state.ingredients.put(key, ingredient)
    http.json_of(200, view(ingredient))
  })
}
