import ./player { Player }
import ./surveyor

test "a find shows every landmark and route of the old map, each in its place" {
  var player = Player(u64(each(0..6)), (160, 50))
  hidden = surveyor.compose(player.game.seed, 1)
  _ = player.dig_up()
  player.finish_peeling()

  lens = player.game.desk.camera
  for site in hidden.old_map.sites {
    is_under_disk = lens.cell_of(site.place) == lens.cell_of(hidden.disk)
    expect player.symbol_at(site.place) == if is_under_disk { '◉' } else { symbol_of(site.kind) }
  }

  // A symbol or another route may take a cell or two of the way.
  for route in hidden.old_map.routes {
    on_sheet = route.path.filter(point => point.is_on_sheet())
    for i in 0..on_sheet.size by 12 {
      expect player.paces_to_ink(on_sheet[i], [color_of(route.kind)]) <= 4.0 * F64(lens.scale())
    }
  }
}

test "no other line hides the route that the directions name, at any zoom" {
  var player = Player(u64(each(0..4)))
  railway = surveyor.compose(player.game.seed, 1).old_map.routes
      .first_where(route => route.kind is :railway)
    else panic("every valley has one")
  _ = player.dig_up()
  player.finish_peeling()
  for _ in 0..5 {
    along = player.cells_along((edit alone) => draw_route(edit alone, :railway, railway.path))
    expect not along.is_empty()
    expect along.all(cell => not cell.is_line() or cell.style.color == ink or cell.style.reverse)
    _ = player.press("+")
  }
}
