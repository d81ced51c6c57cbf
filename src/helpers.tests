// Steps that the scenes share. A scene runs the real server on a simulated network, disk and clock.
import json
import server/scenarios { Reply, TestClient, anonymous, as_user }
import ./main
import ./state { Role, Skill }

pub fn with_server(scene: fn()) {
  settings: List<Text> = ["COORDINATOR_NAME=cora", "COORDINATOR_PASSWORD=cora password"]
  scenarios.run(main.main, settings: settings, scene)
}

pub fn log_in(name: Str) -> TestClient {
  as_user(name)
    .with_login(anonymous().post("/login", "name={name}&password={name}+password", :form))
}

pub fn join(name: Str) -> TestClient {
  as_user(name).with_login(anonymous().post("/join", "name={name}&password={name}+password", :form))
}

pub fn appoint(by: TestClient, person: TestClient, role: Role, skills: [Skill]) -> Reply {
  body = json.object().put("role", role.name).put("skills", skills.map(skill => "{skill.name}"))
  by.put("/people/{person.get("/me").text_at("id")}", body.finish())
}

pub fn volunteer(cora: TestClient, name: Str, skills: [Skill]) -> TestClient {
  person = join(name)
  expect appoint(cora, person, :volunteer, skills).status() == 200
  person
}
