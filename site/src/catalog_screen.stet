// The librarians' list of books.
import fields
import icons { Icon }
import extra/data_table { DataTable }
import ../../src/calendar
import ../../src/catalog { Entry }
import ./book_form { NewBookDialog }
import ./layout { Shell }
import ./loan_controls { CopyBadges }

// An entry in the words that the table shows, sorts and searches.
data Row { id: Text, title: Text, author: Text, language: Text, kind: Text, pages: Int }

Row is fields.Fields

fn Row.new(entry: Entry) -> Row {
  book = entry.book
  Row {
    id: entry.id,
    title: book.title,
    author: book.author,
    language: book.language.label,
    kind: book.kind.label,
    pages: book.pages,
  }
}

view CatalogScreen() at "/catalog" in Shell {
  live entries = await Server.catalog.list()
  live today = await Server.calendar.library_day()
  live copies = Map.of(@entries, entry => (entry.id, entry.copies))
  live rows = @entries.map(entry => Row(entry))
  live columns = [
    data_table.column("title", "Title", cell_class: "wrap"),
    data_table.column("author", "Author", cell_class: "wrap"),
    data_table.column("language", "Language", filter: true),
    data_table.column("kind", "Kind", filter: true),
    data_table.column("pages", "Pages"),
    data_table.column("copies", "Copies", has_data: false),
  ]
  live table = data_table.table(@rows, row => row.id, @columns, default_sort: "title")
  var is_adding = false

  <title>"Catalog"</title>
  <header>
    <h1>"Catalog"</h1>
    <button class="primary" on.click={@is_adding = true}>
      <Icon name={icons.plus}/>"Add a book"
    </button>
  </header>
  <div class="card stack table-card">
    <DataTable
      table={@table}
      class="in-pane"
      label="Books"
      empty="The shelves are empty. Add the first book."
    >
      view cell(row, field) {
        match field {
          "title" => <a class="row-link book-title" href="/catalog/{row.id}">{row.title}</a>
          "copies" => <div class="whereabouts">
            for shown in @copies.get(row.id) else [] {
              <div class="row tight"><CopyBadges shown={shown} today={@today}/></div>
            }
          </div>
          else => "{@table.cell_text(row, field)}"
        }
      }
    </DataTable>
  </div>
  if @is_adding { <NewBookDialog on.close={@is_adding = false}/> }
}
