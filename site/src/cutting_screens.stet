// The cutting list, which has every approved pane by its glass.
import extra/data_table
import ../../share/stock { glass_title }
import ../../src/cutting_list { Group, Piece }
import ./layout { Shell }

view CuttingList() at "/bench/cutting-list" in Shell {
  live groups = await Server.cutting_list.to_cut()

  <title>"Cutting list"</title>
  <main class="flow cutting">
    <header>
      <hgroup>
        <p class="eyebrow"><a href="/bench?tray=approved">"The bench"</a></p>
        <h1>"Cutting list"</h1>
      </hgroup>
    </header>
    if @groups.is_empty() { <p class="empty">"Nothing is waiting to be cut."</p> }
    for group in @groups { <GroupTable group={group}/> }
  </main>
}

view GroupTable(group: Group) {
  live columns = [
    data_table.column("customer", "Customer", sortable: false, cell_class: "wrap"),
    data_table.column("name", "Pane", sortable: false, cell_class: "wrap"),
    data_table.column("size", "Width × height, mm", numeric: true, has_data: false),
  ]
  live table = data_table.table(group.pieces, it => it.version.id, @columns, is_paged: false)

  <div class="stack part group">
    <h2>
      "{glass_title(group.glass)} "
      <small>"{group.pieces.size.with_noun("pane", "panes")}, {group.area} m²"</small>
    </h2>
    <data_table.Table table={@table} label={glass_title(group.glass)} cards={false}>
      // The table's own body would draw only the rows that are in view.
      view body() {
        <tbody>
          for index, row in @table.page key row.id {
            <data_table.TableRow table={@table} index={index} row={row}>
              view cell(piece, field) { <Cell piece={piece} field={field}/> }
            </data_table.TableRow>
          }
        </tbody>
      }
    </data_table.Table>
  </div>
}

view Cell(piece: Piece, field: Str) {
  match field {
    "customer" => "{piece.customer}"
    "name" => {
      "{piece.name}"
      // Anywhere else, the group's glass already allows for that.
      if piece.needs_safety_glass and piece.cutting.glass is none {
        <small class="warning">"Needs safety glass"</small>
      }
    }
    else => <span class="figures">{piece.cutting.size()}</span>
  }
}
