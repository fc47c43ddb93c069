// Every scene's times in one table, to type in or to paste from a spreadsheet.
import fields
import icons { Icon }
import extra/data_table { column }
import widgets/toasts
import ../dialogs
import ../rules/board { Board }
import ../rules/fix { SceneId }
import ../rules/frame { CostId }
import ../rules/pasting { paste_times, read_cell }
import ../rules/time_entry { allowed_times, entry_of }
import ../state
import ./baseline_note { BaselineNote }
import ./time_input { TimeCell, reader_decimal_mark }

data Row { id: Int, name: Text }
Row is fields.Fields

// A cost's column has its id for a field name.
fn columns_for(board: Board) -> List<data_table.Column> {
  var columns: List<data_table.Column> = [column("name", "Scene", sortable: false)]
  for id in board.costs_by_side() {
    cost = board.costs.get(id) else continue
    columns.push(column("{Int(id)}", cost.name, numeric: true, has_data: false))
  }

  columns
}

fn set_time(scene: SceneId, cost: CostId, cell: Str) {
  time = read_cell(cell, reader_decimal_mark()) else {
    toasts.show("Nothing was changed, since “{cell}” isn't a time {allowed_times}.", kind: :warning)
    return
  }

  state.change(board => board.set_time(scene, cost, time))
}

fn paste(scene: SceneId, cost: CostId, block: [List<Text>]) {
  decimal_mark = reader_decimal_mark()
  state.change(
    board => paste_times(edit board, scene, cost, block, decimal_mark: decimal_mark)
  ) catch error {
    toasts.show(error.message(), kind: :warning)
  }
}

pub view Times() {
  live rows = state.board.scenes.map((id, scene) => Row { id: Int(id), name: scene.name })
  live columns = columns_for(state.board)
  live table = data_table.table(@rows, row => "{row.id}", @columns)

  <div class="intro">
    <p class="lead">
      "Milliseconds in each scene, without the board's fixes. Type over a cell, or paste a block from a spreadsheet."
    </p>
    <button on.click={dialogs.open(:costs)}><Icon name={icons.settings_2}/> "Edit costs"</button>
  </div>
  <BaselineNote/>
  <div class="sheet">
    <data_table.Table
      table={@table}
      label="Scene times"
      empty="There are no scenes yet."
      cards={false}
      class="pin-first"
    >
      view cell(row, field) {
        if field.to_int() is some(cost) {
          <TimeField scene={SceneId(row.id)} cost={CostId(cost)}/>
        } else {
          <b>{row.name}</b>
        }
      }
    </data_table.Table>
  </div>
  if @table.page_count > 1 { <data_table.Footer table={@table}/> }
}

view TimeField(scene: SceneId, cost: CostId) {
  row = state.board.scenes.get(scene) else return
  about = state.board.costs.get(cost) else return

  <TimeCell
    aria-label="{about.name} in {row.name}"
    data-side={about.side.name}
    entry={entry_of(row.time(cost))}
    reports={:when_typing_is_over}
    on.entry={set_time(scene, cost, value.text)}
    on.block={paste(scene, cost, value)}
  />
}
