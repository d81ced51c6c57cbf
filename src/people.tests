import server/scenarios { anonymous, kill, start }
import ./helpers { join, with_server }

test "someone who joins is an outsider, and is remembered after a crash" with scenarios {
  with_server(() => {
    ann = join("ann")
    kill()
    start([])
    expect ann.get("/me").text_at("role") == "outsider"
    expect anonymous().get("/me").status() == 401
  })
}
