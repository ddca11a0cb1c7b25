// For the tests that run a command: reads what it saved on the simulated machine.
import server/scenarios

const order_files = [
  "cards.ppm", "walk.ppm", "cover.ppm", "transformation.ppm", "mischief.ppm", "double-take.ppm",
  "bill.ppm", "film.svg",
]

const takeout_files = [
  "room.ppm", "table.ppm", "titles.ppm", "waiter.ppm", "cloche.ppm", "unveiled.ppm", "dish.ppm",
  "result.ppm", "diner.ppm", "side-dish.ppm", "atlas.json",
]

// The two commands that save, with the files in the order that they're saved.
pub table Saver | folder: Str | files: [Str] {
  order         | "dinner"    | order_files
  takeout       | "takeout"   | takeout_files
}

pub fn Saver.sheets(self) -> List<Str> { @files.filter(name => name.ends_with(".ppm")) }

// Names the files, so that a failure doesn't print megabytes of pixels.
pub fn Saver.files_that_differ(self, one: Str, other: Str) -> List<Str> {
  @files.filter(name => file("{one}/{name}") != file("{other}/{name}"))
}

// Those of either command's files that are in the folder.
pub fn files_in(folder: Str) -> List<Str> {
  Saver.all
    .flat_map(saver => saver.files)
    .filter(name => scenarios.read_file_bytes("{folder}/{name}") is not none)
}

// Expects both commands' usual folders to have none of their files.
pub fn expect_nothing() {
  for saver in Saver.all { expect files_in(saver.folder) == [] }
}

pub fn file(path: Str) -> List<u8> {
  scenarios.read_file_bytes(path) else panic("it wasn't saved")
}

// Cuts a sheet that was saved at scale 1 into its frames.
pub fn frames(path: Str) -> List<List<u8>> {
  ppm = file(path)
  header = ppm.split('\n').list().first_items(3).map(line => line.utf8_lossy())
  [some(width), some(height)] = header[1].words().map(word => word.to_int()) else {
    panic("a PPM gives its size")
  }

  pixels = ppm.last_items(3 * width * height)
  columns = width / 128
  List.filled_by(columns * height / 96, frame => List.filled_by(128 * 96, cell => {
    pixels[3 * ((frame / columns * 96 + cell / 128) * width + frame % columns * 128 + cell % 128)]
  }))
}
