// The routes for libraries.
import json { Json }
import server/http { Request, Response, Staff }
import server/verbs { Verbs }
import ./names { Label, LibraryId }
import ./state { database, Library }

pub fn add_routes(edit router: http.Router<Text>) { router.write("PUT /libraries/:library", save) }

data LibraryForm is Json { name: Label }
data LibraryView is Json { id: Text, name: Text }

fn save(admin: Staff<Text>, request: Request, library: LibraryId, form: LibraryForm) -> Response {
  database.write(request, admin, (state, _) => {
    status: u16 = if state.libraries.has(library) { 200 } else { 201 }
    state.libraries.put(library, Library { name: form.name })
    http.json_of(status, LibraryView { id: library, name: form.name })
  })
}
