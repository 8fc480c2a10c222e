// The line report. It isn't a dialog, so the tools go on working while it's open.
import extra/data_table { column }
import ./controls
import ./figures
import ./panels { Swatch }
import ./rules/kinds { Kind }
import ./rules/report { LineReport }
import ./viewport

const columns = [
  column("line", "Line", sortable: false),
  column("arms", "Arms", sortable: false),
  column("gaps", "Gaps in the last minute", sortable: false, has_data: false),
  column("cut_off", "Cut off", sortable: false, has_data: false),
]

// One word each, so that several kinds fit in a row.
table short_name(kind: Kind) -> Str {
  :dark      => "Dark"
  :milk      => "Milk"
  :caramel   => "Caramel"
  :white     => "White"
  :rose      => "Rose"
  :cherry    => "Cherry"
  :pistachio => "Pistachio"
  :blueberry => "Blueberry"
}

pub view ReportPanel() {
  live table = data_table.table(figures.lines, row => "{row.line}", columns)

  // It moves off the display for painting, but not onto the lines' numbers in the Belts view.
  <section
    class="panel report"
    class.leaves-display={controls.tool == :paint and not viewport.is_left_of_middle}
    aria-label="Line report"
  >
    <data_table.Table table={@table} label="Lines, from the top" cards={false}>
      view cell(row, field) {
        match field {
          "line" => "{row.line + 1}"
          "arms" => "{row.arms}"
          "gaps" => <Gaps row={row}/>
          else => <CutOff kinds={row.cut_off}/>
        }
      }
    </data_table.Table>
  </section>
}

// The kind with the most gaps comes first.
view Gaps(row: LineReport) {
  kinds = Kind.all.filter(kind => row.gaps[Int(kind)] > 0).sorted_by(kind => -row.gaps[Int(kind)])

  if kinds.is_empty() {
    <span class="muted">"None"</span>
  } else {
    <ul>
      for kind in kinds {
        <li><Swatch kind={kind}/>"{row.gaps[Int(kind)]} {short_name(kind)}"</li>
      }
    </ul>
  }
}

view CutOff(kinds: [Kind]) {
  if kinds.is_empty() {
    <span class="muted">"None"</span>
  } else {
    <ul class="cut-off">
      for kind in kinds { <li><Swatch kind={kind}/>{short_name(kind)}</li> }
    </ul>
  }
}
