import test_tabs { css, open_tab }
import server/scenarios
import ./account { joined }
import ./main { play }
import ./people { invited }

test "a family adds a variety once, and anyone sees it" with scenarios, test_tabs {
  play(() => {
    (quispe, _) = invited("quispe")
    for name in ["Peruanita", "huayro"] {
      _ = quispe.send(Server.varieties.add(Description { name }))
    }

    expect quispe.send(Server.varieties.add(Description { name: " PERUANITA" })) fails e
      and e.message == "There's already a variety with that name."
    expect open_tab("/").texts(css("main li")) == ["huayro", "Peruanita"]
  })
}

test "a visitor can't add a variety" with scenarios {
  play(() => {
    expect joined("tourist").send(Server.varieties.add(Description { name: "Russet" })) fails e
      and e.kind is :forbidden
  })
}
