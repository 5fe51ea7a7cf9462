// The throws that have been made on this paper.
import fields
import icons { Icon }
import extra/data_table { Table, column }
import ../game
import ../keys
import ../rules/letters { in_letter_order }

data Entry { number: Int, angle: Int, power: Int, rabbits: Int }
pub Entry is fields.Fields

live entries = List.filled_by(game.sitting.throws.size, index => {
  made = game.sitting.throws[index]
  Entry { number: index + 1, angle: made.aim.angle, power: made.aim.power, rabbits: made.total }
})

pub view Notebook() {
  // style.css finds the spells by their place, which is fourth.
  live columns = [
    column("number", "Throw"),
    column("angle", "Angle"),
    column("power", "Power"),
    column("spells", "Spells", sortable: false, has_data: false),
    column("rabbits", "Rabbits"),
    data_table.actions_column("Aim again", width: 48),
  ]
  live table = data_table.table(
    @entries,
    entry => "{entry.number}",
    @columns,
    default_sort: "-number",
    is_paged: false,
  )
  live passes = game.exam.trials.count(trial => trial.total == game.target)

  <Table
    class="notebook"
    table={@table}
    label="Your throws"
    empty="You haven't thrown a rabbit yet."
    cards={false}
  >
    view cell(entry, field) {
      match field {
        "actions" => <AimAgain number={entry.number}/>
        "spells" => <SpellList number={entry.number}/>
        "rabbits" => <b class.exact={entry.rabbits == game.target}>"{entry.rabbits}"</b>
        "angle" => "{entry.angle}°"
        else => "{@table.cell_text(entry, field)}"
      }
    }
  </Table>
  <p class="trials">
    "The examiner tried all {game.exam.trials.size} aims"
    if not game.spells.is_empty() { " in the hall with no spells" }
    ", and {@passes} of them made {game.target}."
  </p>
}

view SpellList(number: Int) {
  live spells = game.sitting.throws.get(number - 1)?.spells

  for hat in in_letter_order(game.exam.hall) {
    rule = @spells?.rule_for(hat) else continue
    <span class="cast rule-{rule.name}">"{game.letters[hat]} {rule.sign} "</span>
  }
}

fn aim_again(number: Int) {
  game.aim_as_for(number)

  // This scrolls to the aim, and takes the keys from the records, for a pointer or the keyboard.
  keys.show_stage()
}

view AimAgain(number: Int) {
  <button
    class="icon ghost small"
    aria-label="Aim as for throw {number}"
    disabled={game.phase == :flying}
    on.click={aim_again(number)}
  >
    <Icon name={icons.crosshair}/>
  </button>
}
