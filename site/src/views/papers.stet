// The tabs beside the room. The first has the round's own page, and the second has the notebook.
import widgets/tabs
import ../watching { Paper }
import ./notebook { Notebook }

pub view Papers(title: Str, children: view()) {
  <div class="papers">
    <tabs.Tabs
      id="papers"
      aria-label="Your papers"
      items={Paper.all}
      selected={watching.paper}
      on.select={watching.turn_to(value)}
    >
      view label(paper) {
        if paper == :notebook { "Notebook" } else { {title} }
      }
    </tabs.Tabs>
    <tabs.Panel id="papers">
      if watching.paper == :notebook { <Notebook/> } else { children() }
    </tabs.Panel>
  </div>
}
