// The routes for each library's dated address ranges.
import error
import json { Json }
import time { Date }
import server/http { Request, Response, Staff }
import server/verbs { Verbs }
import ./access { Librarian }
import ./addresses { Range }
import ./bad_fields { ends_before_it_starts }
import ./holdings { Holding }
import ./state { database, State }

// Only an admin changes ranges. A librarian who could would be able to claim anyone's readers.
pub fn add_routes(edit router: http.Router<Text>) {
  router.read("GET /libraries/:library/ranges", list)
  router.write("POST /libraries/:library/ranges", add)
  router.write("PUT /libraries/:library/ranges/:id", correct)
  router.write("DELETE /libraries/:library/ranges/:id", remove)
}

data RangeForm is Json { addresses: Text, from: Date, through: Date? }
data RangeView { id: Text, addresses: Text, from: Date, through: Date? }
RangeView is Json { writes_null = true }
data RangeList is Json { ranges: List<RangeView> }

fn holding_of(library: Str, form: RangeForm) -> Holding {
  range = error.check_field(
    "addresses",
    Range.parse(form.addresses),
    "must be like 192.0.2.0/24, 192.0.2.10-192.0.2.50 or 192.0.2.7",
  )

  if form.through is some(last) and last < form.from { fail ends_before_it_starts() }

  Holding { library, range, from: form.from, through: form.through }
}

fn view(id: Str, holding: Holding) -> RangeView {
  RangeView { id, addresses: holding.range.text(), from: holding.from, through: holding.through }
}

fn list(librarian: Librarian, request: Request) -> RangeList {
  database.read(request, state => {
    if not state.libraries.has(librarian.library) { fail error.not_found() }
    rows = state.holdings.all_with_key(it => it.library, librarian.library).to_list()
    RangeList { ranges: rows.map(((id, holding)) => view(id, holding)) }
  })
}

// A refusal says which range is in the way, so that the admin can end or correct it.
data Overlap is Json { error: Text, message: Text, library: Text, range: RangeView }

fn save(edit state: State, id: Str, holding: Holding, status: u16) -> Response {
  if state.overlapping(id, holding) is some((other_id, other)) {
    overlap = Overlap {
      error: "ranges_overlap",
      message: "Another range has some of these addresses on some of these dates.",
      library: other.library,
      range: view(other_id, other),
    }

    return http.json(409, json.encode(overlap))
  }

  state.holdings.put(id, holding)
  http.json_of(status, view(id, holding))
}

fn check_range_exists(state: State, library: Str, id: Str) {
  if error.found(state.holdings.get(id)).library != library { fail error.not_found() }
}

fn add(admin: Staff<Text>, request: Request, library: Str, form: RangeForm) -> Response {
  holding = holding_of(library, form)
  database.write(request, admin, (state, tx) => {
    if not state.libraries.has(library) { fail error.not_found() }
    save(edit state, tx.new_id(), holding, 201)
  })
}

// To end a range, give it a `through` here. The library then keeps its earlier use.
fn correct(
  admin: Staff<Text>,
  request: Request,
  library: Str,
  id: Str,
  form: RangeForm,
) -> Response {
  holding = holding_of(library, form)
  database.write(request, admin, (state, _) => {
    check_range_exists(state, library, id)
    save(edit state, id, holding, 200)
  })
}

// This is for a range that the library never held.
fn remove(admin: Staff<Text>, request: Request, library: Str, id: Str) -> Response {
  database.write(request, admin, (state, _) => {
    check_range_exists(state, library, id)
    state.holdings.remove(id)
    http.empty(204)
  })
}
