// The list of costs that scenes are timed by. Each change here is made at once.
import icons { Icon }
import ../dialogs
import ../rules/board { Cost }
import ../rules/fix { Name }
import ../rules/frame { CostId, Side }
import ../state
import ./form_dialog { FormDialog }

fn add(cost: Cost) { state.change(board => board.add_cost(cost)) }

fn rename(id: CostId, cost: Cost) { state.change(board => board.replace_cost(id, cost)) }

fn remove(id: CostId) {
  name = copy (state.board.costs.get(id)?.name else "")
  if state.change(board => board.remove_cost(id)) {
    state.offer_undo("Deleted “{name}” and its times.")
  }
}

pub view CostsEditor() {
  var problem: Text? = none
  var new_logic = ""
  var new_drawing = ""

  live has_new_name = not @new_logic.is_blank() or not @new_drawing.is_blank()

  <FormDialog class="editor stack" aria-label="Costs" has_changes={@has_new_name}>
    <h2>"Costs"</h2>
    <p class="lead">
      "Split each side as your profiler does. A side's time is the sum of its costs."
    </p>
    <div class="sides">
      <SideCosts side={:logic} new_name={edit @new_logic} problem={edit @problem}/>
      <SideCosts side={:drawing} new_name={edit @new_drawing} problem={edit @problem}/>
    </div>
    // The message shares the button's row, so that it can't move the button during a click.
    <div class="ending">
      if @problem is some(message) { <p class="danger" role="alert">{message}</p> }
      <button class="primary" on.click={dialogs.dismiss(@has_new_name)}>"Done"</button>
    </div>
  </FormDialog>
}

view SideCosts(side: Side, edit new_name: Text, edit problem: Text?) {
  // Gives the name if a cost can have it, and otherwise says why not.
  fn checked_name(typed: Str, id: CostId?) -> Name? {
    name = Name.of(typed.trim())
    is_taken = state.board.costs.any((other, cost) => other != id and cost.name == name)
    @problem = if name is none {
      "A cost needs a name."
    } else if is_taken {
      "There's already a cost with that name."
    } else {
      none
    }

    if is_taken { none } else { name }
  }

  <div class="side" data-side={side.name} tabindex="-1">
    <h3>{side.label}</h3>
    for id, cost in state.board.costs if cost.side == side key id {
      // As a Text, a blank name reaches the handler, which says what's wrong.
      typed: Text = cost.name
      <div class="cost">
        <input
          aria-label="Name of {cost.name}"
          value={typed}
          on.change={
            name = checked_name(value, id) else return
            rename(id, Cost { name, side }) catch refusal { @problem = refusal.message }
          }
        />
        <button
          class="ghost icon"
          aria-label="Delete {cost.name}"
          on.click={
            @problem = none
            remove(id) catch refusal { @problem = refusal.message }
          }
        >
          <Icon name={icons.trash_2}/>
        </button>
      </div>
    }
    <form
      class="cost"
      on.submit={
        name = checked_name(@new_name, none) else return
        add(Cost { name, side })
        @new_name = ""
      }
    >
      <input aria-label="New {side.name} cost" placeholder="New cost" value={edit @new_name}/>
      <button class="icon" aria-label="Add {side.name} cost"><Icon name={icons.plus}/></button>
    </form>
  </div>
}
