// Steps that the scenes share. A scene runs the real server on a simulated network, disk and clock.
import json
import server/scenarios { Reply, TestClient, anonymous, as_user }
import ./main
import ./parts { Skill }
import ./state { Role }

pub fn with_server(scene: fn()) {
  settings: List<Text> = ["COORDINATOR_NAME=cora", "COORDINATOR_PASSWORD=cora password"]
  scenarios.run(main.main, settings: settings, scene)
}

// Sends a name and a password to /join or /login.
pub fn send_login(path: Str, name: Str, password: Str) -> Reply {
  anonymous().post(path, "name={name}&password={password.percent_encode()}", :form)
}

pub fn log_in(name: Str) -> TestClient {
  as_user(name).with_login(send_login("/login", name, "{name} password"))
}

pub fn join(name: Str) -> TestClient {
  as_user(name).with_login(send_login("/join", name, "{name} password"))
}

// A refusal's status and error, as in "409 in_use".
pub fn refusal_in(reply: Reply) -> Text { "{reply.status()} {reply.text_at("error")}" }

// One field of each item in a list, as in "Gray, Rust".
pub fn labels(reply: Reply, list: Str, field: Str = "label") -> Text {
  List.filled_by(reply.int_at("{list}.size"), i => reply.text_at("{list}.{i}.{field}")).join(", ")
}

pub fn id_of(person: TestClient) -> Text { person.get("/me").text_at("id") }

pub fn appoint(by: TestClient, person: TestClient, role: Role, skills: [Skill]) -> Reply {
  body = json.object().put("role", role.name).put("skills", skills.map(skill => "{skill.name}"))
  by.put("/people/{id_of(person)}", body.finish())
}

pub fn replace_by_id(by: TestClient, old_id: Str, new_id: Str) -> Reply {
  by.post("/people/{old_id}/replace", json.object().put("with", new_id).finish())
}

pub fn replace_account(by: TestClient, former: TestClient, successor: TestClient) -> Reply {
  replace_by_id(by, id_of(former), id_of(successor))
}

pub fn volunteer(cora: TestClient, name: Str, skills: [Skill]) -> TestClient {
  person = join(name)
  expect appoint(cora, person, :volunteer, skills).status() == 200
  person
}

// Returns the bike's id.
pub fn donate(by: TestClient, label: Str) -> Text {
  by.post("/bikes", json.object().put("label", label).finish()).text_at("id")
}

// Returns the path of the first job that puts this bike on the stand.
pub fn job_on(by: TestClient, bike: Str) -> Text {
  "/jobs/{by.get("/bikes/{bike}").text_at("jobs.0.id")}"
}

// Claims that job, and returns its path.
pub fn claim_on(by: TestClient, bike: Str) -> Text {
  job = job_on(by, bike)
  expect by.post("{job}/claim", "").status() == 200
  job
}

// Turns words such as "seatpost d=27.2 cracked" into a part's JSON fields.
fn part_fields(words: Str) -> Text {
  var fields = List<Text>(), sizes = json.object()
  for i, word in words.words().list() {
    match word.cut('=') {
      (name, some(value)) => sizes = sizes.put(name, value)
      _ => fields.push("\"{if i == 0 { "kind" } else { "condition" }}\":\"{word}\"")
    }
  }

  "{fields.join(",")},\"sizes\":{sizes.finish()}"
}

pub fn inspection(listed: [Str], frame_is_sound: Bool = true) -> Text {
  objects = listed.map(words => "\{{part_fields(words)}}")
  "\{\"frame_is_sound\":{frame_is_sound},\"parts\":[{objects.join(",")}]}"
}

// Takes in a bike and inspects it. Returns its id.
pub fn inspected_bike(
  by: TestClient,
  label: Str,
  listed: [Str],
  frame_is_sound: Bool = true,
) -> Text {
  bike = donate(by, label)
  report = inspection(listed, frame_is_sound)
  expect by.post("{claim_on(by, bike)}/inspected", report).status() == 200
  bike
}

// A coordinator, and two volunteers who have every skill.
pub fn crew() -> (TestClient, TestClient, TestClient) {
  cora = log_in("cora")
  (cora, volunteer(cora, "ann", Skill.all), volunteer(cora, "bo", Skill.all))
}

// Puts a part in a bin, and returns its id.
pub fn stocked(by: TestClient, words: Str) -> Text {
  by.post("/stock", "\{{part_fields(words)},\"bin\":\"A1\"}").text_at("id")
}

pub fn decide_on(by: TestClient, bike: Str, decision: Str) -> Reply {
  by.put("/bikes/{bike}/decision", json.object().put("decision", decision).finish())
}

pub fn set_price(by: TestClient, kind: Str, cents: Int) -> Reply {
  by.put("/prices/{kind}", json.object().put("price", cents).finish())
}

// The id of the bike's first part of this kind.
pub fn part_of(by: TestClient, bike: Str, kind: Str) -> Text {
  shown = by.get("/bikes/{bike}")
  for at in 0..shown.int_at("parts.size") {
    if shown.text_at("parts.{at}.kind") == kind { return shown.text_at("parts.{at}.id") }
  }

  panic("the bike has a part of that kind")
}

pub fn order(by: TestClient, need: Str) -> Reply {
  by.post("/orders", json.object().put("need", need).finish())
}

// Orders the bike's first part of this kind, and returns the order's path.
pub fn order_on(by: TestClient, bike: Str, kind: Str) -> Text {
  "/orders/{order(by, part_of(by, bike, kind)).text_at("id")}"
}

pub fn arrive(by: TestClient, order_path: Str, sizes: Str = `{}`) -> Reply {
  by.post("{order_path}/arrived", "\{\"bin\":\"N1\",\"sizes\":{sizes}}")
}

pub fn standing_of(by: TestClient, bike: Str) -> Text {
  shown = by.get("/bikes/{bike}")
  [needs, shortages, on_order, jobs] = ["needs", "shortages", "on_order", "jobs.size"].map(
    field => shown.int_at(field)
  ) else panic("there are four")
  "needs {needs}, shortages {shortages}, on order {on_order}, jobs {jobs}"
}
