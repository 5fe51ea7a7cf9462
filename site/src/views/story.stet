// The family tree in words, which also suits a keyboard or a screen reader.
import extra/tree_view { Item, Tree }
import ../game
import ../rules/cascade { Cascade, Flight }
import ../rules/family { children }
import ../rules/words { fate }

fn branch(flights: [Flight], id: Size) -> Item {
  Item {
    id: "{id}",
    label: fate(flights[id], game.letters),
    children: children(flights, id).map(child => branch(flights, child)),
    starts_open: true,
  }
}

pub view Story(cascade: Cascade) {
  live selected = game.lit_flights.last().map(id => "{id}")

  <Tree
    class="story"
    items={[branch(cascade.flights, 0)]}
    label="What became of each troupe"
    selects_branches
    selected={@selected}
    on.select={game.spotlight(Size.of(value.to_int() else return))}
  />
}
