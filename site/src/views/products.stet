// The screen where the shopper keeps her table of products, and her route.
import browser
import fields
import icons { Icon }
import uploads
import extra/data_table
import extra/sortable { Sortable }
import widgets/toasts
import ../reading/product_row { ProductRow }
import ../reading/spreadsheet
import ../rules/money { Tag }
import ../rules/product { Product }
import ../state
import ./product_form { ProductForm }

data Listing {
  id: Int,
  name: Text,
  aisle: Text,
  package: Text,
  piece: Text,
  price: Text,
  nicknames: Text,
}

Listing is fields.Fields

fn listing_of(product: Product, tag: Tag) -> Listing {
  row = ProductRow.of(product, tag)
  Listing {
    id: product.id,
    name: row.name,
    aisle: row.aisle,
    package: product.package_label(),
    piece: row.piece_size,
    price: if tag.is_taxed { "{tag.label() else "No price"} + tax" } else { tag.label() else "" },
    nicknames: row.nicknames,
  }
}

action import_file(file: File) {
  queue if running

  text = await Files.read_text(file) else {
    toasts.show("That file isn't text. Save it as CSV in UTF-8.", kind: :error)
    return
  }

  ignored = state.import_products(text) catch sheet {
    toasts.show("Nothing was imported. {sheet.reason}", kind: :error, duration: 0s)
    return
  }

  if ignored.is_empty() {
    return toasts.show("The products were imported.", kind: :success)
  }

  names = ignored.map(it => "“{it}”").join(", ")
  columns = if ignored.size == 1 { "The column {names} was" } else { "The columns {names} were" }
  toasts.show("The products were imported. {columns} ignored.", kind: :warning, duration: 0s)
}

fn export_file() {
  Files.download(File([spreadsheet.to_csv(state.trip.store)], "products.csv"))
}

pub view Products() {
  var is_adding = false

  <div class="screen">
    <div class="screen-title">
      <hgroup>
        <h2>"Your store"</h2><p>"Change a size or an aisle here, and every list follows."</p>
      </hgroup>
      <uploads.FileButton
        accept=".csv,.tsv,.txt"
        multiple={false}
        data-tip="A CSV file with the columns name, aisle and size. Export one to see the rest."
        on.files={for file in value { import_file(file) }}
      >
        <Icon name={icons.upload}/>"Import"
      </uploads.FileButton>
      <button on.click={export_file()}><Icon name={icons.download}/>"Export"</button>
      <button class="primary" on.click={@is_adding = true}>
        <Icon name={icons.plus}/>"Add a product"
      </button>
    </div>
    <div class="floor"><ProductTable/><Route/></div>
  </div>
  if @is_adding {
    <ProductForm key="new" id={none} first={ProductRow {}} on.close={@is_adding = false}/>
  }
}

view ProductTable() {
  var editing: Product? = none

  live columns = [
    data_table.column("name", "Product", cell_class: "wrap", also_shows: ["nicknames"]),
    data_table.column("aisle", "Aisle", filter: true),
    data_table.column("package", "Sold as", sortable: false),
    data_table.column("piece", "One piece", sortable: false),
    data_table.column("price", "Price", sortable: false),
    data_table.actions_column("Actions", width: 96),
  ]
  live listings =
    state.trip.store.products.map(it => listing_of(it, state.trip.store.tag_of(it.id)))
  live table = data_table.table(@listings, it => "{it.id}", @columns, default_sort: "name")

  <section class="panel">
    <data_table.DataTable
      table={@table}
      label="Products"
      empty="There are no products yet. Add one, or import a spreadsheet."
    >
      view cell(listing, field) {
        match field {
          "name" => <span>
            <b>{listing.name}</b>" "<small class="muted">{listing.nicknames}</small>
          </span>
          "actions" => {
            <button
              class="ghost icon small"
              aria-label="Edit {listing.name}"
              on.click={@editing = state.trip.store.product(listing.id)}
            >
              <Icon name={icons.pencil}/>
            </button>
            <button
              class="ghost icon small"
              aria-label="Delete {listing.name}"
              on.click={state.remove_product(listing.id)}
            >
              <Icon name={icons.trash_2}/>
            </button>
          }
          else => "{@table.cell_text(listing, field)}"
        }
      }
    </data_table.DataTable>
  </section>
  if @editing is some(edited) {
    <ProductForm
      key={edited.id}
      id={edited.id}
      first={ProductRow.of(edited, state.trip.store.tag_of(edited.id))}
      on.close={@editing = none}
    />
  }
}

view Route() {
  <section class="panel route">
    <h3>"Your route"</h3>
    <p class="muted">"Drag the aisles into the order that you walk them."</p>
    <Sortable
      items={state.trip.store.aisles}
      id={aisle => aisle}
      name={aisle => aisle}
      label="Aisles"
      on.move={state.move_aisle(value.id, value.before)}
    >
      view row(aisle) { <span class="aisle">{aisle}</span> }
    </Sortable>
  </section>
}
