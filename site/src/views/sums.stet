// Accounts for every millimeter between the centers.
import fields
import extra/data_table
import ../route { Piece, Route }
import ../words { say }

pub data Sum { name: Text, start: Int, cut: Int, end: Int, total: Int }
pub Sum is fields.Fields

pub view Sums(route: Route) {
  live rows = [
    sum_of("1. {say(:first_piece)}", route.first),
    sum_of("2. {say(:middle_piece)}", route.middle),
    sum_of("3. {say(:last_piece)}", route.last),
  ]
  live columns = [
    data_table.column("name", say(:piece), sortable: false, width: 200),
    data_table.column("start", say(:start_allowance), sortable: false, numeric: true),
    data_table.column("cut", say(:cut), sortable: false, numeric: true),
    data_table.column("end", say(:end_allowance), sortable: false, numeric: true),
    data_table.column("total", say(:center_to_center), sortable: false, numeric: true),
  ]
  live table = data_table.table(@rows, row => row.name, @columns, is_paged: false)
  (elbow, first, last) = (route.elbow, route.first.center_to_center, route.last.center_to_center)

  <section class="panel sums">
    <h2>{say(:adds_up)}</h2>
    <data_table.Table table={@table} label={say(:adds_up)} class="in-pane">
      view cell(row, field) {
        match field {
          "start" => "{row.start}"
          "cut" => <b>"+ {row.cut}"</b>
          "end" => "+ {row.end}"
          "total" => "= {row.total}"
          else => "{row.name}"
        }
      }
    </data_table.Table>
    <p class="hint">{say(:allowance_is(elbow.center_to_mouth, elbow.socket, elbow.allowance()))}</p>
    <p class="hint">{say(:run_is(first, route.advance, last, route.job.room))}</p>
  </section>
}

fn sum_of(name: Str, piece: Piece) -> Sum {
  (start, end) = (piece.start_allowance, piece.end_allowance)
  Sum { name, start, cut: piece.cut, end, total: piece.center_to_center }
}
