// For tests of what a route shows, which have no server to sign in to.
pub fn person_with(role: Role, sites: List<Name> = []) -> Person {
  Person { key: ApiKey { holder: "ann", role, sites, hash: "" } }
}
