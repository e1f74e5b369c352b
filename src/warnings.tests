// The warnings of known heights that no stretch reaches.
import server/scenarios { run_command }
import ./field_notes { drifting_line }
import ./fixtures { Place }
import ./main { pack_book, save_failure, unreached_warning, with_tool }

test "a misspelled known height gets a warning, even if the survey passes" with scenarios {
  with_tool(() => {
    pack_book(drifting_line)
    expect run_command("adjust book --csv heights.csv").stderr == unreached_warning("m4")
    expect run_command("report book --loop-tolerance 6").stderr == unreached_warning("m4")
  })
}

test "there's no warning without the tables" with scenarios {
  with_tool(() => {
    pack_book(drifting_line)
    expect run_command("dump book").stderr == ""
    expect run_command("adjust book --csv book")
      == save_failure("book: this is a level book, so it isn't replaced")
  })
}

// One setup. It's a stretch only if it's `whole`.
data Hop { from: Place, to: Place, rise: i8, kind: HopKind }
type HopKind = whole | canceled | to_temporary
type Hops = List<Hop> where it.size <= 4

test "the tables come with a warning of each known height that no stretch reaches, in their order" (
  known: List<Place>,
  hops: Hops,
  is_adjusted: Bool,
) with scenarios {
  var text = "day 2026-10-12\n" + known.map(place => "known {place.name} 0\n").join("")
  for i, hop in hops {
    mark = if hop.kind is :to_temporary { "~" } else { "" }
    text += "setup\nback {2 * i} {hop.from.name} {hop.rise} 9\nfore {2 * i + 1} {mark}{hop.to.name} 0 9\n"
    if hop.kind is :canceled { text += "cancel {2 * i}\ncancel {2 * i + 1}\n" }
  }

  lonely = known
    .filter(
      place => not hops.any(hop => hop.kind is :whole and (hop.from == place or hop.to == place))
    )
    .map(place => place.name)

  with_tool(() => {
    pack_book(text)
    result =
      run_command(if is_adjusted and not known.is_empty() { "adjust book" } else { "report book" })
    markers = result.stdout.cut_text("\n\n").0.lines().filter_map(row => row.words().first())
    expect lonely.all(name => markers.has(name))
    expect result.stderr == markers.filter(name => lonely.has(name)).map(unreached_warning).join("")
    expect result.exit_code == Int(not result.stdout.ends_with("Remeasure\n  none\n"))
  })
}
