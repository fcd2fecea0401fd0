import ../rules/chart { cell_at }

const wide = Screen { width: 1200.0, height: 620.0 }
const tall = Screen { width: 310.0, height: 600.0 }

expect wide.cell_under(50.0, 50.0) == cell_at(0, 0)
expect wide.cell_under(180.0, 100.0) == cell_at(2, 1)
expect wide.cell_under(600.0, -5.0) is none
expect tall.cell_under(25.0, 575.0) == cell_at(0, 0)
expect tall.cell_under(155.0, 25.0) == cell_at(22, 6)
