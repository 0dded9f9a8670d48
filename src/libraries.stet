// The routes for libraries.
import error
import json { Json }
import server/http { Request, Response, Staff }
import server/verbs { Verbs }
import ./access { Librarian }
import ./names { Label, LibraryId }
import ./state { database, Library }

pub fn add_routes(edit router: http.Router<Text>) {
  router.read("GET /libraries", list)
  router.read("GET /libraries/:library", show)
  router.write("PUT /libraries/:library", save)
}

data LibraryForm is Json { name: Label }
data LibraryView is Json { id: Text, name: Text }
data LibraryList is Json { libraries: List<LibraryView> }

fn list(_: Staff<Text>, request: Request) -> LibraryList {
  database.read(request, state => {
    rows = state.libraries.all().to_list()
    LibraryList { libraries: rows.map(((id, library)) => LibraryView { id, name: library.name }) }
  })
}

fn show(librarian: Librarian, request: Request) -> LibraryView {
  library = error.found(database.read(request, state => state.libraries.get(librarian.library)))
  LibraryView { id: librarian.library, name: library.name }
}

fn save(admin: Staff<Text>, request: Request, library: LibraryId, form: LibraryForm) -> Response {
  database.write(request, admin, (state, _) => {
    status: u16 = if state.libraries.has(library) { 200 } else { 201 }
    state.libraries.put(library, Library { name: form.name })
    http.json_of(status, LibraryView { id: library, name: form.name })
  })
}
