// The routes by which an administrator issues and revokes keys.
import codec
import error
import json { Json }
import server/auth
import server/http { Request, Response, Staff }
import server/verbs { Verbs }
import /src/state { ApiKey, database, Role }
import /src/values { Label, Name }

pub fn add_routes(edit router: http.Router<Text>) {
  router.write("POST /keys", issue)
  router.read("GET /keys", list)
  router.write("DELETE /keys/:id", revoke)
}

data NewKey is Json { holder: Label, role: Role, sites: List<Name> = [] }
data KeyReply is Json { id: Text, holder: Label, role: Role, sites: List<Name> }
data KeyList is Json { keys: List<KeyReply> }

fn reply_for(id: Str, key: ApiKey) -> KeyReply {
  KeyReply { id, holder: key.holder, role: key.role, sites: key.sites }
}

fn issue(admin: Staff<Text>, request: Request, new: NewKey) -> Response {
  if (new.role is :site_manager) == new.sites.is_empty() {
    fail error.bad_request("A site manager's key needs sites, and no other key takes them.")
  }

  database.write(request, admin, (state, tx) => {
    (id, token) = (tx.new_id(), auth.new_token())
    key = ApiKey {
      holder: new.holder,
      role: new.role,
      sites: new.sites,
      hash: codec.hex(token.hash),
    }

    state.keys.insert(id, key)
    http.json_of(201, reply_for(id, key)).with_token("token", token)
  })
}

fn list(_: Staff<Text>, request: Request) -> KeyList {
  database.read(request, state => {
    KeyList { keys: state.keys.all().map(row => reply_for(row.key(), row.value())) }
  })
}

fn revoke(admin: Staff<Text>, request: Request, id: Str) -> Response {
  database.write(request, admin, (state, _) => {
    if not state.keys.has(id) { fail error.not_found() }
    state.keys.remove(id)
    http.empty(204)
  })
}
