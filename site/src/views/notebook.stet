// The throws that have been made on this paper.
import fields
import icons { Icon }
import extra/data_table { Table, column }
import ../game

data Entry { number: Int, angle: Int, power: Int, rabbits: Int }
pub Entry is fields.Fields

live entries = List.filled_by(game.sitting.throws.size, index => {
  made = game.sitting.throws[index]
  Entry { number: index + 1, angle: made.aim.angle, power: made.aim.power, rabbits: made.total }
})

pub view Notebook() {
  // A heading keeps room for its sort arrow even when that's hidden, and all five must fit a phone.
  live columns = [
    column("number", "Throw", width: 66),
    column("angle", "Angle", width: 64),
    column("power", "Power", width: 66),
    column("rabbits", "Rabbits", width: 74),
    data_table.actions_column("Aim again", width: 48),
  ]
  live table = data_table.table(
    @entries,
    entry => "{entry.number}",
    @columns,
    default_sort: "-number",
    is_paged: false,
  )
  live passes = game.exam.trials.count(trial => trial.total == game.exam.target)

  <Table
    class="notebook"
    table={@table}
    label="Your throws"
    empty="You haven't thrown a rabbit yet."
    cards={false}
  >
    view cell(entry, field) {
      match field {
        "actions" => <AimAgain number={entry.number}/>
        "rabbits" => <b class.exact={entry.rabbits == game.exam.target}>"{entry.rabbits}"</b>
        "angle" => "{entry.angle}°"
        else => "{@table.cell_text(entry, field)}"
      }
    }
  </Table>
  <p class="trials">
    "The examiner tried all {game.exam.trials.size} aims, and {@passes} of them made {game.exam.target}."
  </p>
}

view AimAgain(number: Int) {
  <button
    class="icon ghost small"
    aria-label="Aim as for throw {number}"
    disabled={game.phase == :flying}
    on.click={
      game.set_aim(game.sitting.throws[number - 1].aim)
      Window.focus("stage")
    }
  >
    <Icon name={icons.crosshair}/>
  </button>
}
