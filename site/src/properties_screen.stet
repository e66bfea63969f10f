// An owner's properties, for an agent whose first screen is her overview.
import ../../src/properties
import ./layout { Shell }
import ./property_list { PropertyList }

view PropertiesScreen() at "/properties" in Shell {
  live owned = await Server.properties.list()

  <PropertyList owned={@owned}/>
}
