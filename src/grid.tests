pub fn all_cells() -> List<Cell> {
  List.filled_by(width * height, i => Cell { x: i % width, y: i / width })
}
