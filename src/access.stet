// Who is calling, and what they may do.
import codec
import server/auth
import server/config
import server/http
import ./state { admin_role, database }

// An administrator's token comes from the settings. Anyone else is known by the id of their key.
pub fn sign_in(admins: config.Tokens, request: http.SignInRequest) -> auth.SignIn<Text> {
  if auth.verify_token(request.bearer(), admins) is some(admin) {
    return auth.by_proof(admin, admin_role)
  }

  auth.by_hash(request.bearer(), hash => {
    (id, _) = database.state().keys.find(it => it.hash, codec.hex(hash)) else return :unknown
    :found(id, 0)
  })
}
