// Fields that several forms share.
import messages
import text_search
import widgets/combobox { Option, SearchableSelect }
import ../../share/potato { Variety }
import ../../share/spelling
import ../../src/varieties
import ./layout { Input }

const most_options = 50

// Gives its form a `variety_id`.
pub view VarietyPicker(initial: Variety? = none) {
  live catalog = Server.varieties.list()
  var typed = ""
  live options = @catalog.map(listed => matching(listed, @typed))

  <div>
    <label>
      {say(:variety)}
      <SearchableSelect
        name="variety_id"
        aria-label={say(:variety)}
        options={@options}
        initial={initial.map(as_option)}
        no_options={say(:no_match)}
        on.search={@typed = value}
        required
      />
      <small><a href="/varieties">{say(:add_first)}</a></small>
    </label>
  </div>
}

// A whole name comes first, since typing more can't bring it into the list.
fn matching(
  listed: [varieties.ListedVariety],
  typed: Str,
  most: Size = most_options,
) -> List<Option> {
  wanted = searchable(typed)
  var found = listed.filter(it => searchable(it.variety.name).contains(wanted))
  found.sort_by(it => searchable(it.variety.name) != wanted)
  found.truncate(most)
  found.map(it => as_option(it.variety))
}

fn searchable(name: Str) -> Text { text_search.fold(spelling.plain(name)) }

fn as_option(variety: Variety) -> Option { Option { value: variety.id, label: variety.name } }

pub view CountInput(hint: Str = "", ...Input) {
  <Input label={say(:count)} hint={hint} inputmode="numeric" autocomplete="off" required .../>
}

table Say   | text: Literal? {
  variety   | `Variety`
  no_match  | `No variety has that name.`
  add_first | `Not listed? Add it to the catalog first.`
  count     | `Seed potatoes`
}

Say is translated
