// A dialog on Fields may be left open while the family's other phone changes the field.
import calls { Edit, Seen }
import test_tabs { css }
import server/scenarios { wait }
import ./community { Community }
import ./farm
import ./main { play }
import ./village { close_season, first_field }
import ./seed

// Each is about Pampa, or about just its Ruki.
table Question | menu: Str?     | choice: Str {
  all_lost     | "Change Pampa" | "Report everything lost"
  remove_field | "Change Pampa" | "Remove the field"
  ruki_lost    | "Change Ruki"  | "Report it lost"
  unplant_ruki | "Change Ruki"  | "Take it out of the plan"
  start_empty  | none           | "Start empty"
}

type Meanwhile = nothing | fewer_ruki | more_leona | new_ruki | ruki_handed_over | no_ruki | bole

fn do_on_another_phone(ayllu: Community, meanwhile: Meanwhile) {
  (quispe, pampa, ruki) = (ayllu.quispe, ayllu.id("Pampa"), ayllu.id("Ruki"))
  match meanwhile {
    :nothing => {}
    :fewer_ruki => _ = quispe.send(Server.farm.change_count(pampa, ruki, Edit.of(5, 4)))
    :more_leona => {
      _ = quispe.send(Server.farm.change_count(pampa, ayllu.id("Leona"), Edit.of(8, 9)))
    }
    :new_ruki => {
      ayllu.lose(["Ruki"])
      quispe.send(Server.farm.plant(pampa, ruki, 20))
    }
    :ruki_handed_over => {
      offer = ayllu.mamani.send(Server.seed.offer(ruki, 20))
      village.pass_seed(ayllu.mamani, quispe, offer, pampa, 20)
    }
    :no_ruki => quispe.send(Server.farm.unplant(pampa, Seen.of(first_field(quispe).plantings[1])))
    :bole => quispe.send(Server.farm.plant(pampa, ayllu.id("Bole"), 4))
  }
}

test "an answer takes all the plantings that its question was about, or none, and never another"
    with scenarios, test_tabs {
  set_time_limit(5m)
  play(() => {
    ayllu = community.three_fields()
    question = each(Question.all)
    meanwhile = each(Meanwhile.all)
    if question is :start_empty { close_season(ayllu.rosa) }
    tab = ayllu.quispe.open_tab("/fields")
    if question.menu is some(menu) {
      tab.click(menu)
      tab.click(question.choice)
    } else {
      tab.click(test_tabs.in_row("Pampa", question.choice))
    }

    shown = ayllu.in_pampa().filter(it => question.menu != "Change Ruki" or it == "5 Ruki")

    // An old plan can only change by being planned again, and is then old after the next close.
    needs_a_season = question is :start_empty and meanwhile is not :nothing
    if needs_a_season {
      ayllu.quispe.send(Server.farm.replan(ayllu.id("Pampa"), true))
    }

    do_on_another_phone(ayllu, meanwhile)
    if needs_a_season { close_season(ayllu.rosa) }

    wait(each(0s, 15s))
    before = ayllu.in_pampa()
    tab.click(css("dialog .danger"))
    after = ayllu.in_pampa()
    taken = before.filter(it => not after.has(it))
    expect taken == shown or (after == before and meanwhile is not :nothing)
  })
}
