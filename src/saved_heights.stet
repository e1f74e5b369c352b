// The CSV file that `adjust --csv` saves: what's in it, and which files it may replace.
import cli
import io
import ./adjustment { Adjustment }
import ./network { Network }
import ./packed
import ./units { HeightMeters }

const heading = "marker,height_m,status"

// No cell needs quotes, since a name has no comma, quote or space.
pub fn render(network: Network, adjustment: Adjustment) -> Text {
  "{heading}\n" + rows(network, adjustment, no_height: "").map(row => row.join(",") + "\n").join("")
}

// Each marker's name, height and status. The printed table is made of these too, so the two agree.
pub fn rows(network: Network, adjustment: Adjustment, no_height: Str) -> List<List<Text>> {
  network.markers().map(node => {
    name = network.names[node]
    if adjustment.heights[node] is some(height) {
      [name, "{HeightMeters.units(height.units)}", height.status.name]
    } else {
      [name, no_height, "unknown"]
    }
  })
}

// Why a file isn't replaced.
pub table Refusal | message: Str {
  level_book      | "this is a level book"
  other_file      | "this isn't a file of saved heights"
}

// A spreadsheet may have added a byte-order mark.
fn is_replaceable(contents: [u8]) -> Bool {
  contents.is_empty() or (contents.strip_prefix("\u{feff}") else contents).starts_with(heading)
}

pub fn save(file: cli.File, text: Str) {
  claim never uses files except [io.update]
  claim io.update.calls.size <= 1
  claim if succeeds { io.update returned _ }

  // An update looks again if the file changes meanwhile, and takes turns with `pack`.
  io.update(file.path(), contents => {
    // A file is replaced just if it's empty or headed as saved heights are, and a book never is.
    claim succeeds
      == (contents is not some(bytes)
        or bytes.is_empty()
        or bytes.starts_with("marker,height_m,status")
        or bytes.starts_with("\u{feff}marker,height_m,status"))
    claim if contents is some(bytes) and bytes.starts_with("LVB1") { fails }
    claim if succeeds { result == text.bytes }

    if contents is some(bytes) and not is_replaceable(bytes) {
      fail if bytes.starts_with(packed.header) { Refusal.level_book } else { Refusal.other_file }
    }

    copy text.bytes
  })
}
