// What the page shows on a first visit, so that there's something to try.
import ./reading/spreadsheet
import ./rules/store { Store }

const products_csv: Str = embed "sample_store.csv"

pub fn sample_store() -> Store {
  spreadsheet.with_csv(Store(), products_csv) catch _ { panic("the sample store is valid") }
}
