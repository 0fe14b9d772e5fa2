// Staff define the facts that forms are built from.
import error
import json { Json }
import server/http { Request, Response, SignedIn, Staff }
import server/verbs { Verbs }
import ./fact { Fact, FactId, Kind }
import ./paging { Page, Wanted }
import ./state { database }

pub fn add_routes(edit router: http.Router<Text>) {
  router.read("GET /facts", list)

  // allow(mass-assignment): staff set every field of a fact.
  router.write("PUT /facts/:id", define)
}

data FactView is Json { id: Text, label: Text, kind: Kind, fresh_days: Int }

fn fact_view(id: Str, fact: Fact) -> FactView {
  FactView { id, label: fact.label, kind: fact.kind, fresh_days: fact.fresh_days }
}

fn list(_: SignedIn<Text>, request: Request, wanted: Wanted) -> Page<FactView> {
  database.read(request, state => {
    page = state.facts.all().page(wanted.from, wanted.limit, (id, fact) => fact_view(id, fact))
    Page { items: page.items, next: page.next }
  })
}

fn define(caller: Staff<Text>, request: Request, id: FactId, fact: Fact) -> Response {
  database.write(request, caller, (state, _) => {
    earlier = state.facts.get(id)
    if earlier is some(current) and not current.may_become(fact) {
      fail error.conflict("a fact can't change its kind or lose an option", code: "fact_narrowed")
    }

    state.facts.put(id, fact)
    http.json_of(if earlier is none { 201 } else { 200 }, fact_view(id, fact))
  })
}
