// The first screen.
import ../../src/factories
import ./layout { Shell }

view Home() at "/" in Shell {
  live listed = await Server.factories.list()

  <h1>"Factories"</h1>
  <ul class="list">
    for factory in @listed { <li>{factory.name}</li> }
  </ul>
}
