// A reply can move another row under a finger that's about to tap again. These run in Chromium.
import test_tabs { BoundingBox, BrowserTab, css, in_row, role }
import server/scenarios { wait }
import ./account { joined, signed_in }
import ./community { Community }
import ./handovers
import ./inbox { Inbox }
import ./main { play }
import ./people { id_of }
import ./seed
import ./village
import ./zones { Placement }
import ./farm { OwnField }

// Taps whatever is in the middle of `spot` by now.
fn tap_at(tab: BrowserTab, spot: BoundingBox) {
  page = tab.bounding_box(css("html"))
  (x, y) = (spot.x + spot.width / 2.0 - page.x, spot.y + spot.height / 2.0 - page.y)
  tab.finger_down(css("html"), x, y)
  tab.finger_up()
}

// `becomes_true` looks too seldom to time a tap by.
fn wait_until(is_done: fn() -> Bool) {
  for _ in 0..100 {
    if is_done() { return }
    wait(20ms)
  }

  expect is_done()
}

// Taps `first`, and then the same spot, `pause` after `next` has moved there.
fn tap_twice(tab: BrowserTab, first: Str, next: Str, reply_time: Duration, pause: Duration) {
  spot = tab.bounding_box(first)
  if reply_time > 0s { tab.set_network(:late_request(reply_time)) }
  tap_at(tab, spot)
  wait_until(() => tab.bounding_box(next).overlaps(spot))
  wait(pause)
  tap_at(tab, spot)
  wait(3s)
}

fn visitors(ayllu: Community) -> List<Text> {
  ayllu.rosa.send(Server.people.list()).filter(it => it.role is :visitor).map(it => copy it.name)
}

test "a second tap doesn't let in the next visitor" with scenarios, test_tabs {
  play(() => {
    ayllu = community.three_offers()
    for name in ["Huanca", "Stranger"] { _ = joined(name) }
    tab = ayllu.rosa.open_tab("/people")
    tab.resize(360, 740)
    (reply_time, pause) = each((1s, 200ms), (0s, 500ms))
    tap_twice(tab, "Let in huanca@example.com", "Let in stranger@example.com", reply_time, pause)
    expect visitors(ayllu) == ["Stranger"]

    tab.tap("Let in stranger@example.com")
    expect visitors(ayllu).is_empty()
  })
}

test "a second tap doesn't answer the next request" with scenarios, test_tabs {
  play(() => {
    ayllu = community.three_offers()
    for (offer, count) in [("Mamani's Maki", 10), ("Mamani's Ruki", 20)] {
      _ = ayllu.quispe.send(Server.handovers.ask(ayllu.id(offer), ayllu.id("Pampa"), count))
    }

    tab = ayllu.mamani.open_tab("/seed")
    tab.resize(360, 740)
    answer = each("We handed it over", "Decline")
    (reply_time, pause) = each((1s, 200ms), (0s, 500ms))
    tap_twice(tab, in_row("Ruki", answer), in_row("Maki", answer), reply_time, pause)
    waiting = ayllu.mamani.send(Server.inbox.requests()).our_turn
    expect waiting.map(it => "{it.count} {it.variety.name}") == ["10 Maki"]
    expect tab.texts(css("#offers li")).has("Maki 10 asked for 12 spare")
  })
}

// ## Every way that a button can come under a finger

// Mamani coordinates too, and has two rows or more to decide on under People, Seed and Suggestions.
fn busy_community() -> Community {
  ayllu = community.three_offers()
  for name in ["Huanca", "Stranger"] { _ = joined(name) }
  signed_in("admin").send(Server.people.set_role(id_of(ayllu.rosa, "Mamani"), :coordinator))
  for (offer, count) in [("Mamani's Maki", 10), ("Mamani's Ruki", 20)] {
    _ = ayllu.quispe.send(Server.handovers.ask(ayllu.id(offer), ayllu.id("Pampa"), count))
  }

  // With no zone for Loma, Leona and Bole are both suggested for Wayqo.
  loma = Placement { field_id: ayllu.id("Loma"), zone_id: ayllu.id("B") }
  ayllu.rosa.send(Server.zones.place([loma], none))
  _ = ayllu.mamani.send(Server.seed.offer(ayllu.id("Bole"), 20))
  ayllu
}

// All that one tap of Mamani's can change.
fn outcome(ayllu: Community) -> (List<Text>, Inbox, List<OwnField>) {
  mamani = ayllu.mamani
  (visitors(ayllu), mamani.send(Server.inbox.requests()), mamani.send(Server.farm.fields()))
}

// `buttons` are those on the screen that save at one tap.
table Cause           | address: Str   | buttons: Str {
  let_in              | "/people"      | "td button.small"
  let_in_by_another   | "/people"      | "td button.small"
  page_turned         | "/people"      | "td button.small"
  menu_closed         | "/people"      | "td button.small"
  handed_over         | "/seed"        | ".about + .row button"
  canceled_by_another | "/seed"        | ".about + .row button"
  form_saved          | "/seed"        | ".about + .row button"
  form_canceled       | "/seed"        | ".about + .row button"
  suggestion_followed | "/suggestions" | "article button"
}

// This returns just as the rows move, or are uncovered.
fn bring_about(cause: Cause, ayllu: Community, tab: BrowserTab) {
  count = tab.count(css(cause.buttons))
  match cause {
    :let_in => slowly(tab, "Let in huanca@example.com")
    :let_in_by_another => ayllu.rosa.send(Server.people.let_in(id_of(ayllu.rosa, "Huanca")))
    :page_turned => {
      for n in 0..25 {
        ayllu.rosa.send(Server.people.invite("{n}", "{n}@example.com", :visitor))
      }

      tab.reload()
      return tab.tap("Next page")
    }
    :menu_closed => {
      tab.tap("Change huanca@example.com")
      return tab.tap(role(:menuitemradio, "Visitor"))
    }
    :handed_over => slowly(tab, in_row("Ruki", "We handed it over"))
    :canceled_by_another => {
      id = ayllu.quispe.send(Server.inbox.requests()).their_turn[0].progress.id
      village.take_step(ayllu.quispe, id, :asked, :canceled)
    }
    :form_saved => {
      tab.tap("Change Bole")
      tab.click("Change the number")
      tab.type("Seed potatoes", "21")
      slowly(tab, "Save")
      wait_until(() => not tab.is_visible("Save"))
      return
    }
    :form_canceled => {
      tab.tap("Offer seed")
      return tab.tap("Cancel")
    }
    :suggestion_followed => slowly(tab, "Ask Quispe for seed")
  }

  wait_until(() => tab.count(css(cause.buttons)) < count)
}

fn slowly(tab: BrowserTab, button: Str) {
  tab.set_network(:late_request(1s))
  tab.tap(button)
}

// The finger could be anywhere, so this taps every button.
test "no button takes a tap for a second after it has moved or been uncovered, and then each does"
    with scenarios, test_tabs {
  set_time_limit(5m)
  play(() => {
    ayllu = busy_community()
    cause = each(Cause.all)
    tab = ayllu.mamani.open_tab(cause.address)
    tab.resize(1280, 2000)
    bring_about(cause, ayllu, tab)
    wait(each(0s, 900ms))
    before = outcome(ayllu)
    spots = tab.bounding_boxes(css(cause.buttons))
    for spot in spots { tap_at(tab, spot) }
    wait(3s)
    expect outcome(ayllu) == before

    tap_at(tab, spots[0])
    expect outcome(ayllu) != before
  })
}

test "a pause ends with its screen" with scenarios, test_tabs {
  play(() => {
    tab = busy_community().mamani.open_tab("/seed")
    tab.tap("Offer seed")
    tab.tap("Cancel")
    expect tab.is_disabled(in_row("Ruki", "Decline"))
    tab.tap("Suggestions")
    expect tab.count(css("article button")) == 2 and tab.count(css("article button:disabled")) == 0
  })
}
