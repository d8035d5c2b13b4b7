// The example in README.md, step by step. If this has to change, so does that.
import test_tabs { BrowserTab, css, in_row, open_tab, role }
import server/scenarios
import ./account { sign_in_by_form }
import ./main { play }

fn go_to(tab: BrowserTab, screen: Str) { tab.click(css("nav a", text: screen)) }

fn fill_in(tab: BrowserTab, button: Str, entries: [(Str, Str)]) {
  tab.click(button)
  for (label, text) in entries { tab.type(label, text) }
  tab.click("Save")
}

test "a newcomer takes one variety from at risk to protected" with scenarios, test_tabs {
  play(() => {
    tab = open_tab("/")
    tab.click("Sign in")
    sign_in_by_form(tab, "admin", "a-password")
    expect tab.is_visible("Nothing is planned for this season yet")

    go_to(tab, "Varieties")
    fill_in(tab, "Add a variety", [("Name", "Ruki")])
    expect tab.texts(css(".portrait .badge")) == ["Not planted"]

    go_to(tab, "Fields")
    for name in ["Pampa", "Loma"] {
      fill_in(tab, "Add a field", [("Name", name), ("Room", "50")])
    }

    planting = [("Variety", "Ruki"), ("Seed potatoes", "20")]
    fill_in(tab, in_row("Pampa", "Plant a variety"), planting)
    expect tab.texts(css("article li")) == ["Ruki Zone unknown 20"]

    go_to(tab, "Zones")
    for (zone, height, field) in [("Puna", "4100", "Pampa"), ("Valley", "3600", "Loma")] {
      fill_in(tab, "Add a zone", [("Name", zone), ("Height in meters", height)])
      tab.click(in_row(field, css("input")))
      tab.click("Move the ticked fields to")
      tab.click(role(:menuitem, zone))
    }

    go_to(tab, "Risk")
    expect tab.is_visible("1 variety is one frost or blight away from being lost")
    expect tab.texts(css(".outcome h2, .outcome li")) == ["If Puna failed", "Ruki"]

    go_to(tab, "Suggestions")
    expect tab.texts(css("[aria-label='Waiting for seed'] .variety-link")) == ["Ruki"]
    fill_in(tab, "Offer seed", [("Seed potatoes", "12")])
    expect tab.texts(css("[aria-label='For your fields'] :is(h3, .route, dd)"))
      == ["Ruki", "Puna Valley", "10 seed potatoes from Admin", "Loma · Admin"]

    tab.click("Plant our own seed")
    expect tab.is_visible("No variety needs another zone right now.")
    go_to(tab, "Risk")
    expect tab.is_visible("Every planted variety is in at least two zones")
    go_to(tab, "Fields")
    expect tab.texts(css("article li")) == ["Ruki Protected 20", "Ruki Protected 10"]
  })
}
