// What an edit of any kind gives back: the new workbook and what's to be listed, or why it refused
// a name.
import ./effects { Affected, Effect }
import ./formula { Token }
import ./grid { Area }
import ./workbook { Workbook }

// `name_effects` has an item for each named area, which is none unless it's listed.
pub data Outcome { book: Workbook, name_effects: List<Effect?>, entries: List<Entry> = [] }

// A line of the list: cells that share a formula and were affected alike. The `affected` tokens are
// from the workbook before the edit, where the first of these cells was `old_host`. The rest is
// from after it.
pub data Entry {
  sheet: Size,
  area: Area,
  tokens: List<Token>,
  old_host: Area,
  affected: List<Affected>,
}

// Why a sheet or an area can't have a new name. A sheet's is only bad if it's empty.
pub type NameRefusal = bad_name | name_taken
