// A reply can move another row under a finger that's about to tap again. These run in Chromium.
import test_tabs { BoundingBox, BrowserTab, css, in_row }
import server/scenarios { becomes_true, wait }
import ./account { joined }
import ./community { Community }
import ./handovers
import ./inbox
import ./main { play }
import ./people
import ./seed

// Taps whatever is in the middle of `spot` by now.
fn tap_at(tab: BrowserTab, spot: BoundingBox) {
  page = tab.bounding_box(css("html"))
  (x, y) = (spot.x + spot.width / 2.0 - page.x, spot.y + spot.height / 2.0 - page.y)
  tab.finger_down(css("html"), x, y)
  tab.finger_up()
}

// Taps `first`, and then the same spot, `pause` after `next` has moved there.
fn tap_twice(tab: BrowserTab, first: Str, next: Str, reply_time: Duration, pause: Duration) {
  spot = tab.bounding_box(first)
  if reply_time > 0s { tab.set_network(:late_request(reply_time)) }
  tap_at(tab, spot)
  expect becomes_true(5s, () => tab.bounding_box(next).overlaps(spot))
  wait(pause)
  tap_at(tab, spot)
  wait(3s)
}

fn visitors(ayllu: Community) -> List<Text> {
  ayllu.rosa.send(Server.people.list()).filter(it => it.role is :visitor).map(it => copy it.name)
}

test "a second tap doesn't let in the next visitor" with scenarios, test_tabs {
  play(() => {
    ayllu = community.three_offers()
    for name in ["Huanca", "Stranger"] { _ = joined(name) }
    tab = ayllu.rosa.open_tab("/people")
    tab.resize(360, 740)
    (reply_time, pause) = each((1s, 200ms), (0s, 500ms))
    tap_twice(tab, "Let in huanca@example.com", "Let in stranger@example.com", reply_time, pause)
    expect visitors(ayllu) == ["Stranger"]

    tab.tap("Let in stranger@example.com")
    expect visitors(ayllu).is_empty()
  })
}

test "a second tap doesn't answer the next request" with scenarios, test_tabs {
  play(() => {
    ayllu = community.three_offers()
    for (offer, count) in [("Mamani's Maki", 10), ("Mamani's Ruki", 20)] {
      _ = ayllu.quispe.send(Server.handovers.ask(ayllu.id(offer), ayllu.id("Pampa"), count))
    }

    tab = ayllu.mamani.open_tab("/seed")
    tab.resize(360, 740)
    answer = each("We handed it over", "Decline")
    (reply_time, pause) = each((1s, 200ms), (0s, 500ms))
    tap_twice(tab, in_row("Ruki", answer), in_row("Maki", answer), reply_time, pause)
    waiting = ayllu.mamani.send(Server.inbox.requests()).our_turn
    expect waiting.map(it => "{it.count} {it.variety.name}") == ["10 Maki"]
    expect tab.texts(css("#offers li")).has("Maki 10 asked for 12 spare")
  })
}
