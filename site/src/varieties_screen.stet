// The catalog of varieties, which anyone may read.
import ../../src/varieties
import ./shell { Shell }

view VarietiesScreen() at "/" in Shell {
  live listed = await Server.varieties.list()

  <h1>"Varieties"</h1>
  <ul class="list">
    for entry in @listed key entry.variety.id { <li>{entry.variety.name}</li> }
  </ul>
}
