// These tests run the real server on a simulated network, disk and clock.
import json
import server/access_test { Customer }
import server/request_search
import server/scenarios { Reply, TestClient, anonymous, as_user, kill, start }

with scenarios

fn with_server(scene: fn()) {
  scenarios.run(
    main,
    settings: ["HISTORIAN_NAME=hilda", "HISTORIAN_PASSWORD=hilda password"],
    scene,
  )
}

fn sign_up(name: Str) -> TestClient {
  as_user(name).with_login(anonymous().post("/join", "name={name}&password={name}+password", :form))
}

fn log_in(name: Str) -> TestClient {
  as_user(name)
    .with_login(anonymous().post("/login", "name={name}&password={name}+password", :form))
}

fn add_version(client: TestClient, name: Str) -> Reply {
  client.post(
    "/versions",
    json.object().put("name", name).put("rules", "Throw four sticks.").finish(),
  )
}

test "only the historian adds versions, and their names differ" {
  with_server(() => {
    hilda = log_in("hilda")
    expect add_version(sign_up("ann"), "Race").status() == 403
    expect add_version(hilda, " ").status() == 400
    expect add_version(hilda, "Race").int_at("id") == 1

    kill()
    start([])
    expect add_version(hilda, "race ").contains("name_taken")
    for id in 2..=24 { expect add_version(hilda, "Siege {id}").int_at("id") == id }
    expect add_version(hilda, "Hunt").contains("too_many_versions")
  })
}

// Makes one volunteer, and sends each route a request that works, for the next two tests to copy.
fn set_up_customer(name: Str) -> Customer {
  (volunteer, hilda) = (sign_up(name), log_in("hilda"))
  Customer { people: [volunteer], staff: [hilda], staff_only: ["/versions/*"] }
}

test "each route keeps volunteers apart" {
  set_time_limit(5m)
  access_test.run(with_server, set_up_customer)
}

test "no sequence of requests breaks a rule" (seed: request_search.Seed) {
  request_search.run(with_server, seed, set_up_customer)
}
