// The tabs beside the room. The first has the round's own page, and the second has the notebook.
import widgets/tabs
import ../watching { Paper }
import ./notebook { Notebook }

// On a phone only the tabs are on the first screen, so the page has to be brought up too.
fn open(paper: Paper) {
  watching.turn_to(paper)
  Window.scroll_into_view("desk")
}

pub view Papers(title: Str, children: view()) {
  <div id="desk" class="papers">
    <tabs.Tabs
      id="papers"
      aria-label="Your papers"
      items={Paper.all}
      selected={watching.paper}
      on.select={open(value)}
    >
      view label(paper) {
        // The widget doesn't report a tap on the tab that's already selected.
        <span class="label" role="presentation" on.click={open(paper)}>
          if paper == :notebook { "Notebook" } else { {title} }
        </span>
      }
    </tabs.Tabs>
    <tabs.Panel id="papers">
      if watching.paper == :notebook { <Notebook/> } else { children() }
    </tabs.Panel>
  </div>
}
