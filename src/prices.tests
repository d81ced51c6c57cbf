import server/scenarios { kill, start }
import ./helpers { crew, log_in, set_price, with_server }

test "a coordinator sets and removes prices, and volunteers can read them" with scenarios {
  with_server(() => {
    (cora, ann, _) = crew()
    expect ann.get("/prices").body == `{"prices":{}}`
    expect set_price(cora, "stem", 0).body == `{"kind":"stem","price":0}`
    expect set_price(cora, "chain", 1_000_000).status() == 200
    expect set_price(cora, "chain", 800).status() == 200
    expect set_price(ann, "chain", 1).status() == 403
    expect ann.delete("/prices/chain").status() == 403

    kill()
    start([])
    expect ann.get("/prices").body == `{"prices":{"chain":800,"stem":0}}`
    for _ in 0..2 { expect cora.delete("/prices/stem").status() == 204 }
    expect ann.get("/prices").body == `{"prices":{"chain":800}}`
  })
}

test "a price is whole cents from 0 to 1,000,000, for a kind that's known" with scenarios {
  with_server(() => {
    cora = log_in("cora")
    for bad in ["-1", "1000001", "8.5", `"800"`, "null"] {
      expect cora.put("/prices/chain", "\{\"price\":{bad}}").status() == 400
    }

    expect cora.put("/prices/chain", `{}`).status() == 400
    expect set_price(cora, "bell", 800).status() == 404
    expect cora.delete("/prices/bell").status() == 404
    expect cora.get("/prices").body == `{"prices":{}}`
  })
}
