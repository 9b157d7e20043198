import keys
import server/scenarios { anonymous }
import ./scene { Person, admin, new_person, status_and_code, with_server, with_token }

with scenarios
with Keys, KeyChecks = scene.fake_keys()

test "only a coordinator lists accounts or hands out tokens" {
  with_server(() => {
    (ama, efua) = (new_person("Ama"), new_person("Efua", "coordinator"))
    expect anonymous().get("/accounts").status() == 401
    expect ama.client.get("/accounts").status() == 403
    expect ama.client.post("/accounts/{efua.id}/token", "").status() == 403
    expect efua.client.get("/accounts").json_at("items.1")
      == `{"id":2,"name":"Ama","role":"volunteer"}`
  })
}

test "a new token ends the last one" {
  with_server(() => {
    efua = new_person("Efua", "coordinator")
    expect admin().post("/accounts/{efua.id}/token", "").status() == 201
    expect efua.client.get("/accounts").status() == 401
    expect admin().post("/accounts/99/token", "").status() == 404
  })
}

test "the admin's account can't be given a second token" {
  with_server(() => {
    refused = new_person("Efua", "coordinator").client.post("/accounts/1/token", "")
    expect status_and_code(refused) == "409 admin_account"
    expect admin().get("/accounts").status() == 200
  })
}

type Holder = admin | coordinator | volunteer
type Replacements = List<Holder> where it.size <= 6

test "each account's newest token works, and no other does" (replacements: Replacements) {
  with_server(() => {
    // This has every token that there has been, and begins with one for each Holder.
    var issued: List<Person> = [
      Person { id: 1, client: admin() },
      new_person("Efua", "coordinator"),
      new_person("Ama"),
    ]

    for holder in replacements {
      id = issued[Int(holder)].id
      reply = admin().post("/accounts/{id}/token", "")
      if holder == :admin and reply.status() == 409 { continue }
      issued.push(Person { id, client: with_token("{holder}", reply.text_at("token")) })
    }

    for at, person in issued {
      is_newest = issued[at + 1..].all(later => later.id != person.id)
      expect person.client.get("/routes").status() == if is_newest { 200 } else { 401 }
    }
  })
}
