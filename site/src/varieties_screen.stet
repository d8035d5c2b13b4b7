// The catalog of varieties, which anyone may read.
import ../../src/varieties
import ./layout { Layout }

view VarietiesScreen() at "/" in Layout {
  live listed = await Server.varieties.list()

  <h1>"Varieties"</h1>
  <ul class="list">
    for variety in @listed { <li>{variety.name}</li> }
  </ul>
}
