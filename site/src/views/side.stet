// The panel beside the map, which shows any hint, what you have, who is here, and either their
// cards or your notebook.
import widgets/tabs
import ../game
import ./directions { Enquiry }
import ./magpie { Magpie }
import ./meeting { Company, show_card }
import ./notebook { Notebook }
import ./roll { Roll }
import ./satchel { Satchel }
import ./welcome { Prologue }

type Leaf = here | notebook

pub view Side() {
  var leaf = Leaf.here

  // Wherever you arrive, the people there come first.
  task turn_to_the_company {
    restart on game.now.turn

    @leaf = :here
  }

  <section class="side">
    <Magpie/>
    if not game.has_begun { <Prologue/> }
    <Satchel/>
    <Roll
      on.choose={
        @leaf = :here
        show_card(value)
      }
    />
    <tabs.Tabs
      id="leaves"
      aria-label="Panel"
      items={Leaf.all}
      selected={@leaf}
      on.select={@leaf = value}
    >
      view label(item) {
        if item == :here { {game.here.label} } else { "Notebook" }
      }
    </tabs.Tabs>
    <Enquiry/>
    <tabs.Panel id="leaves" class="leaf" key={game.now.turn}>
      match @leaf {
        :here => <Company/>
        :notebook => <Notebook/>
      }
    </tabs.Panel>
  </section>
}
