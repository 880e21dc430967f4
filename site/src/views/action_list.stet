import fields
import time
import extra/data_table
import ../changes
import ../notebook
import ../rules/actions { Action }
import ../rules/calendar
import ../rules/minutes { Minutes }
import ../spotlight
import ./due_picker { DuePicker }
import ./owner_picker { OwnerPickers }

// What the table sorts by. The cells are drawn from the action at `at`.
data Row { at: Size, title: Text, owner: Text, due: time.Date? }

Row is fields.Fields

fn rows_of(read: Minutes) -> List<Row> {
  List.filled_by(read.actions.size, at => Row {
    at,
    title: read.actions[at].title,
    owner: read.owner_names(read.actions[at]),
    due: read.actions[at].due.map(calendar.date_of),
  })
}

pub view ActionList() {
  // One page holds every action. A table with no pages only draws the rows that are in view.
  var query = data_table.Query { page_size: 0xffff_ffff }
  live columns = [
    data_table.column("title", "Action", cell_class: "wrap"),
    data_table.column("owner", "Owner"),
    data_table.column("due", "Due"),
  ]
  live table = data_table.table(
    rows_of(notebook.read),
    row => "{row.at}",
    @columns,
    @query,
    on.query: @query = value,
  )

  <data_table.Table table={@table} label="Actions" class="actions">
    view row(index, row) {
      <data_table.TableRow
        table={@table}
        index={index}
        row={row}
        cell={Cell}
        id="action-{row.record.at}"
        class.lit={spotlight.lit == row.record.at}
        on.pointerenter={spotlight.point_at(row.record.at)}
        on.pointerleave={spotlight.point_at(none)}
      />
    }
  </data_table.Table>
}

view Cell(row: Row, field: Text) {
  item = notebook.read.actions.get(row.at) else return

  match field {
    "owner" => <OwnerPickers at={row.at} item={item}/>
    "due" => <DuePicker at={row.at} item={item}/>
    else => <TaskCell at={row.at} item={item}/>
  }
}

// Every number is as wide as the last, so that the tasks beside them line up.
pub view Position(at: Size) {
  live digits = "{notebook.read.actions.size}".size

  <span class="position" style.width="{@digits}ch">"{at + 1}"</span>
}

view TaskCell(at: Size, item: Action) {
  <div class="task">
    <input
      type="checkbox"
      aria-label="Action {at + 1} is done"
      checked={item.is_done()}
      on.change={changes.make(at, :done(checked))}
    />
    <Position at={at}/>
    <button
      class="plain title"
      class.done={item.is_done()}
      data-tip="Show in the notes"
      on.click={spotlight.go_to_words(at)}
    >
      {item.title}
    </button>
  </div>
}
