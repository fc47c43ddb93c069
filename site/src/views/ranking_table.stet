// Every remaining fix in one table, best first.
import fields
import extra/data_table { column }
import ../dialogs
import ../rules/fix { Days, Loss, Stage }
import ../rules/frame { FixId }
import ../rules/ranking { Ranked }
import ../state
import ./fix_parts { Cuts, TryBox }
import ./wording { distance, ms }

// The values that the table sorts by.
data Row {
  rank: Int,
  id: Int,
  title: Text,
  scenes: Int,
  nearer: Int,
  days: Days,
  stage: Stage,
  loss: Loss,
}

Row is fields.Fields

const columns = [
  column("rank", "Rank"),
  column("title", "Fix", cell_class: "wrap"),
  column("scenes", "Scenes gained or lost", cell_class: "wrap"),
  column("nearer", "Nearer by"),
  column("days", "Days"),
  column("stage", "Stage"),
  column("loss", "Visual loss"),
  column("try", "What if", has_data: false),
]

fn rows_for(ranking: [Ranked]) -> List<Row> {
  var rows = List<Row>()
  for at, Ranked { id, fix, worth } in ranking {
    rows.push(Row {
      rank: at + 1,
      id: Int(id),
      title: fix.title,
      scenes: worth.net_scenes(),
      nearer: worth.nearer,
      days: fix.days,
      stage: fix.stage,
      loss: fix.loss,
    })
  }

  rows
}

pub view RankingTable() {
  live rows = rows_for(state.ranking)
  live table = data_table.table(@rows, row => "{row.id}", columns, default_sort: "rank")

  <p class="lead">
    "Each fix is judged by itself, on top of what's merged. Scenes gained less scenes lost come first, and then how much nearer the scenes get to the target, in all."
  </p>
  <div class="sheet">
    <data_table.Table
      table={@table}
      label="Ranking"
      empty="There are no fixes left to rank."
      class="in-pane"
    >
      view cell(row, field) { <Cell row={row} field={field}/> }
    </data_table.Table>
  </div>
  if @table.page_count > 1 { <data_table.Footer table={@table}/> }
}

view Cell(row: Row, field: Str) {
  Ranked { id, fix, worth } = state.ranking.first_where(it => it.id == FixId(row.id)) else return

  match field {
    "rank" => "{row.rank}"
    "title" => <div class="named">
      <button
        class="link"
        aria-label="Edit {fix.title}"
        on.click={dialogs.open(:fix(id, fix.stage))}
      >
        {fix.title}
      </button>
      <Cuts fix={fix}/>
    </div>
    "scenes" => if worth.rescued.is_empty() and worth.lost.is_empty() {
      <span class="muted">"0"</span>
    } else {
      <div>
        if not worth.rescued.is_empty() {
          <div class="gained">
            <b>"+{worth.rescued.size} "</b> <small>
              "{state.forecast.names(worth.rescued).join(", ")} "
            </small>
          </div>
        }
        if not worth.lost.is_empty() {
          <div class="lost">
            <b>"−{worth.lost.size} "</b> <small>
              "Loses {state.forecast.names(worth.lost).join(", ")}"
            </small>
          </div>
        }
      </div>
    }
    "nearer" => if row.nearer < 0 {
      <span class="danger">{distance(row.nearer)}</span>
    } else {
      "{ms(row.nearer)}"
    }
    "days" => "{row.days}"
    "stage" => "{fix.stage.label}"
    "loss" => <span class.danger={fix.loss == :obvious}>{fix.loss.amount}</span>
    else => <TryBox id={id}/>
  }
}
