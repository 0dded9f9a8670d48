// The routes by which an admin issues and revokes keys.
import codec
import error
import json { Json }
import server/auth
import server/http { Request, Response, Staff }
import server/verbs { Verbs }
import ./bad_fields { bad_field }
import ./names { Label, LibraryId }
import ./state { database, ApiKey, Role }

pub fn add_routes(edit router: http.Router<Text>) {
  router.read("GET /keys", list)
  router.write("POST /keys", issue)
  router.write("DELETE /keys/:id", revoke)
}

type RoleName = website | editor | librarian
data KeyForm is Json { label: Label, role: RoleName, library: LibraryId? }
data KeyView is Json { id: Text, label: Text, role: RoleName, library: Text? }
data KeyList is Json { keys: List<KeyView> }

fn role_of(form: KeyForm) -> Role {
  match (form.role, form.library) {
    (:librarian, some(library)) => :librarian(library)
    (:website, none) => :website
    (:editor, none) => :editor
    else => fail bad_field("library", "is needed for a librarian, and only for one")
  }
}

fn view(id: Str, key: ApiKey) -> KeyView {
  match key.role {
    :website => KeyView { id, label: key.label, role: :website, library: none }
    :editor => KeyView { id, label: key.label, role: :editor, library: none }
    :librarian(library) => KeyView { id, label: key.label, role: :librarian, library }
  }
}

fn list(_: Staff<Text>, request: Request) -> KeyList {
  database.read(request, state => KeyList {
    keys: state.keys.all().to_list().map(((id, key)) => view(id, key)),
  })
}

// Only the token's hash is saved, so this reply is the one chance to read it.
fn issue(admin: Staff<Text>, request: Request, form: KeyForm) -> Response {
  role = role_of(form)
  token = auth.new_token()
  database.write(request, admin, (state, tx) => {
    if role is :librarian(library) and not state.libraries.has(library) {
      fail bad_field("library", "isn't registered")
    }

    id = tx.new_id()
    key = ApiKey { label: form.label, role, hash: codec.hex(token.hash) }
    state.keys.insert(id, key)
    http.json_of(201, view(id, key)).with_token("token", token)
  })
}

fn revoke(admin: Staff<Text>, request: Request, id: Str) -> Response {
  database.write(request, admin, (state, tx) => {
    if not state.keys.has(id) { fail error.not_found() }
    tx.allow_when_full()
    state.keys.remove(id)
    http.empty(204)
  })
}
