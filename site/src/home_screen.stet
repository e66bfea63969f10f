// The first screen.
import ../../src/properties
import ./layout { Shell }
import ./properties_screen { PropertyList }

view HomeScreen() at "/" in Shell {
  live owned = await Server.properties.list()

  <PropertyList owned={@owned}/>
}
