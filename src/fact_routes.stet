// Staff define the facts that forms are built from.
import error
import json { Json }
import server/http { Request, Response, SignedIn, Staff }
import server/verbs { Verbs }
import ./covering { Covers, tidied }
import ./fact { Fact, FactId, Kind }
import ./paging { Page, Wanted }
import ./state { database }

pub fn add_routes(edit router: http.Router<Text>) {
  router.read("GET /facts", list)

  // A revision follows every chain of covers from each of 500 options.
  router.with(http.Options { cpu: 2s }, group => {
    // allow(mass-assignment): staff set every field of a fact.
    group.write("PUT /facts/:id", define)
  })
}

data FactView is Json { id: Text, label: Text, kind: Kind, fresh_days: Int, covers: Covers? }

fn fact_view(id: Str, fact: Fact) -> FactView {
  covers = if fact.covers.is_empty() { none } else { some(fact.covers) }
  FactView { id, label: fact.label, kind: fact.kind, fresh_days: fact.fresh_days, covers }
}

fn list(_: SignedIn<Text>, request: Request, wanted: Wanted) -> Page<FactView> {
  database.read(request, state => {
    page = state.facts.all().page(wanted.from, wanted.limit, (id, fact) => fact_view(id, fact))
    Page { items: page.items, next: page.next }
  })
}

fn define(caller: Staff<Text>, request: Request, id: FactId, sent: Fact) -> Response {
  fact = Fact { ..sent, covers: tidied(sent.covers) }
  database.write(request, caller, (state, _) => {
    if not sent.has_valid_covers() {
      fail error.new(
        422,
        "covers must be at most 1,000 pairs of the fact's own options, with no loop",
        code: "bad_covers",
      )
    }

    earlier = state.facts.get(id)
    if earlier is some(current) and not current.may_become(fact) {
      fail error.conflict("a fact can't change its kind or lose an option", code: "fact_narrowed")
    }

    if earlier is some(current) and not current.covers_alike(fact) {
      fail error.conflict(
        "a fact can't change which of its earlier options cover which",
        code: "covers_changed",
      )
    }

    state.facts.put(id, fact)
    http.json_of(if earlier is none { 201 } else { 200 }, fact_view(id, fact))
  })
}
