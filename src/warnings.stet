// What the engineer should know about a folder that has just been opened.
import ./archive { Archive }
import ./setup { Setup }

// Returns a line for each warning. The setup itself has been read, so a sheet or a copy that can't
// be is no reason to stop.
pub fn on_opening(opened: Archive, setup: Setup) -> Text? {
  possible = [of_heights(opened), of_copies(opened.folder), of_sheets(opened, setup)]
  lines = possible.filter_map(warning => copy warning)
  if lines.is_empty() { none } else { lines.join("\n") }
}

fn of_heights(opened: Archive) -> Text? {
  if not opened.has_assumed_heights() { return none }
  "This setup was saved before heights, so its heights are assumed."
}

// This needs no setup, so it's also given when the folder's can't be recalled.
pub fn of_copies(folder: Path) -> Text? {
  copies = archive.copies_in(folder) catch e { return "Can't look for copies: {e}" }
  highest = try copies.last()
  if copies.size == 1 {
    return "Work was saved in a copy. Open the subfolder {highest} to see it."
  }

  "Work was saved in {copies.size} copies. The highest is the subfolder {highest}."
}

fn of_sheets(opened: Archive, setup: Setup) -> Text? {
  is_stale = opened.has_stale_sheets(setup) catch e { return "Can't read the saved sheets: {e}" }

  if not is_stale { return none }
  "The saved sheets don't match this setup. Saving (s) will keep the old ones."
}
