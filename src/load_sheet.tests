import calls { Edit }
import test_tabs
import server/scenarios { anonymous }
import ./loads { collecting, recording, requesting }
import ./main { play }
import ./reservations { owner_with }
import ./seasons { open_farm }
import ./account

test "the farm downloads what was collected, and nobody else can" with scenarios {
  play(() => {
    (farmer, ann, bo) = (open_farm(200), owner_with("ann", 60), owner_with("bo", 50))
    _ = ann.send(requesting(ann, 20, note: "=1+1"))
    farmer.send(collecting(ann, bales: 18))
    farmer.send(recording(bo, 5, "2027-02-01"))
    _ = bo.send(requesting(bo, 7))

    expect farmer.get("/loads.csv").body.replace("\"", "").lines()
      == ["Collected on,Owner,Bales,Note", "2027-02-01,bo,5,", "2027-03-01,ann,18,'=1+1"]
    expect ann.get("/loads.csv").status() == 403 and anonymous().get("/loads.csv").status() == 401
  })
}

test "the order book links to the download" with scenarios, test_tabs {
  play(() => {
    // A test's tab doesn't follow a link to a file on the server, so this fetches it.
    farmer = open_farm(200)
    link = farmer.open_tab("/owners").attribute("Download collected loads", "href") else never
    expect farmer.get(link).header("content-disposition").contains("collected-loads.csv")
  })
}

test "the download tells apart two owners who have the same name" with scenarios {
  play(() => {
    (farmer, ann, bo) = (open_farm(200), owner_with("ann", 60), owner_with("bo", 50))
    for owner in [copy ann, copy bo] { farmer.send(recording(owner, 20, "2027-03-01")) }
    _ = bo.send(Server.account.rename(Edit.of("bo", "ann")))

    lines = farmer.get("/loads.csv").body.lines()
    expect lines.size == 3 and lines[1] != lines[2]
  })
}
