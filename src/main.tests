// These tests run the real server on a simulated network, disk and clock. Today is 2027-03-01.
import json
import server/scenarios { Reply, TestClient, anonymous, as_user, kill, start }

with scenarios

const admin_token = "a-long-token-for-the-tests"

fn with_server(scene: fn()) {
  scenarios.run(main, settings: ["ADMIN_TOKENS=root:{admin_token}"], scene)
}

fn admin() -> TestClient {
  as_user("root").with_header("authorization", "Bearer {admin_token}")
}

fn issue_key(holder: Str, role: Str, sites: List<Text> = []) -> Reply {
  admin().post(
    "/keys",
    json.object().put("holder", holder).put("role", role).put("sites", sites).finish(),
  )
}

test "a key outlasts a crash, and works until it's revoked" {
  with_server(() => {
    issued = issue_key("ann", "analyst")
    ann = as_user("ann").with_login(issued)
    kill()
    start([])
    expect admin().get("/keys").text_at("keys.0.holder") == "ann"
    expect not admin().get("/keys").contains(issued.text_at("token"))
    expect ann.get("/keys").status() == 403
    expect anonymous().get("/keys").status() == 401

    expect admin().delete("/keys/{issued.text_at("id")}").status() == 204
    expect ann.get("/keys").status() == 401
  })
}

test "a site manager's key has sites, and no other does" {
  with_server(() => {
    expect issue_key("max", "site_manager", ["leeds"]).status() == 201
    expect issue_key("max", "site_manager").status() == 400
    expect issue_key("aud", "auditor", ["leeds"]).status() == 400
  })
}
