// Tells a font's format by its content, and reads it.
import ./bdf
import ./font { Font }
import ./grids
import ./hex
import ./source

pub fn parse(file: [u8]) -> Font {
  start = source.without_mark(file).trim_start()
  if start.starts_with("STARTFONT") { return bdf.parse(file) }
  if hex.starts_with_code(start) { return hex.parse(file) }
  grids.parse(file)
}
