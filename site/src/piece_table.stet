// The panes of one glass, as the cutting list lays them out.
import extra/data_table
import ../../share/stock { glass_title }
import ../../src/cutting_list { Group, Piece }

// `customer` draws a row's first cell, which is where the cutting list has its tick.
pub view GroupTable(group: Group, customer: view(Piece) = view(piece) { "{piece.customer}" }) {
  live columns = [
    data_table.column("customer", "Customer", sortable: false, cell_class: "wrap"),
    data_table.column("name", "Pane", sortable: false, cell_class: "wrap"),
    data_table.column("size", "Width × height", numeric: true, has_data: false),
  ]
  live table = data_table.table(group.pieces, it => it.version.id, @columns, is_paged: false)

  <div class="stack part group">
    <h2>
      "{glass_title(group.glass)} "
      <small>"{group.pieces.size.with_noun("pane", "panes")}, {group.area} m²"</small>
    </h2>
    <data_table.Table table={@table} label={glass_title(group.glass)} cards={false}>
      // The table's own body would draw only the rows that are in view.
      view body() {
        for index, row in @table.page key row.id {
          <data_table.TableRow table={@table} index={index} row={row}>
            view cell(piece, field) {
              match field {
                "customer" => customer(piece)
                "name" => <PaneName piece={piece}/>
                else => <CuttingSize piece={piece}/>
              }
            }
          </data_table.TableRow>
        }
      }
    </data_table.Table>
  </div>
}

view PaneName(piece: Piece) {
  "{piece.name}"

  // In any other group, the glass already allows for that.
  if piece.needs_safety_glass and piece.cutting.glass is none {
    <small class="warning">"Needs safety glass"</small>
  }
}

// A group can run on to a sheet that doesn't have its heading, so on paper each size has its glass.
view CuttingSize(piece: Piece) {
  <span class="on-paper">"{glass_title(piece.cutting.glass)} "</span>
  <span class="figures">{piece.cutting.size()}</span>
}
