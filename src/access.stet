// Who is calling, and what they may do. Handlers don't test the caller themselves: they take one of
// the callers below, or `Staff` for an admin. An admin may also do all that the others may.
import codec
import error
import server/auth
import server/config
import server/http { SignedIn }
import server/verbs { NoDatabase }
import ./state { database, Role }

pub const admin_rank = 1
const key_rank = 0

// An admin's token comes from the settings, and anyone else's is a key that an admin has issued.
pub fn sign_in(admins: config.Tokens, request: http.SignInRequest) -> auth.SignIn<Text> {
  if auth.verify_token(request.bearer(), admins) is some(proof) {
    return auth.by_proof(proof, admin_rank)
  }

  auth.by_hash(request.bearer(), hash => {
    (id, _) = database.state().keys.find(it => it.hash, codec.hex(hash)) else return :unknown
    :found(id, key_rank)
  })
}

type Identity = admin | key(Role)

fn identify(caller: SignedIn<Text>) -> Identity {
  claim if succeeds { (result is :admin) == (caller.role == admin_rank) }

  if caller.role == admin_rank { return :admin }
  key = database.state().keys.get(caller.id) else fail error.new(401, code: "key_revoked")
  :key(key.role)
}

fn may_see_library(who: Identity, library: Str) -> Bool {
  claim result == (who is :admin or (who is :key(:librarian(own)) and own == library))

  match who {
    :admin => true
    :key(:librarian(own)) => own == library
    :key(:website | :editor) => false
  }
}

// Someone who may see the library that the path names. Others get 403 whether or not it exists.
pub check Librarian { pub readonly library: Text, pub readonly caller: SignedIn<Text> }

data InLibrary { library: Text }

pub Librarian is verbs.Caller<Text> {
  checks = ["librarian of this library"]
  fn admit(take by: SignedIn<Text>, given: InLibrary, edit _tx: NoDatabase) -> Librarian {
    claim if succeeds { may_see_library(library: result.library) returned true }
    claim succeeds == any identify(caller) returned who {
      caller.id == by.id and may_see_library(who, given.library)
    }

    if not may_see_library(identify(by), given.library) { fail error.forbidden() }
    Librarian { library: given.library, caller: by }
  }
}

// Only an admin gets this far with a library that isn't registered.
pub fn refuse_unknown_library(librarian: Librarian) {
  if not database.state().libraries.has(librarian.library) { fail error.not_found() }
}

// The journal's website, which publishes the articles and reports their use.
pub check Website { pub readonly caller: SignedIn<Text> }

pub Website is verbs.Caller<Text> {
  checks = ["website"]
  fn admit(take by: SignedIn<Text>, _given: (), edit _tx: NoDatabase) -> Website {
    claim succeeds
      == any identify(caller) returned who { caller.id == by.id and who is :admin | :key(:website) }

    if identify(by) is not :admin | :key(:website) { fail error.forbidden() }
    Website { caller: by }
  }
}

// Someone who may see the whole journal's totals, which name no library.
pub check Editor {}

pub Editor is verbs.Caller<Text> {
  checks = ["editor"]
  fn admit(take by: SignedIn<Text>, _given: (), edit _tx: NoDatabase) -> Editor {
    claim succeeds
      == any identify(caller) returned who { caller.id == by.id and who is :admin | :key(:editor) }

    if identify(by) is not :admin | :key(:editor) { fail error.forbidden() }
    Editor {}
  }
}
