// How a book is drawn, wherever it appears.
import icons { Icon }
import ../../share/books { Details, Kind }

pub view KindIcon(kind: Kind) {
  match kind {
    :crime => <Icon name={icons.footprints}/>
    :romance => <Icon name={icons.heart}/>
    :fantasy => <Icon name={icons.sparkles}/>
    :humor => <Icon name={icons.drama}/>
    :fiction => <Icon name={icons.coffee}/>
    :classics => <Icon name={icons.landmark}/>
    :history => <Icon name={icons.hourglass}/>
    :travel => <Icon name={icons.compass}/>
    :poetry => <Icon name={icons.feather}/>
    :children => <Icon name={icons.turtle}/>
  }
}

// The catalog has no pictures, so each book gets a cloth binding in the color of its kind.
view Cover(book: Details, is_large: Bool = false) {
  <div class="cover kind-{book.kind.name}" class.large={is_large} aria-hidden="true">
    <KindIcon kind={book.kind}/>
    if is_large { <span>{book.title}</span> }
  </div>
}

view Facts(book: Details) {
  <p class="facts muted">
    "{book.language.label} · {book.kind.label} · {book.pages.with_noun("page", "pages")}"
  </p>
}

// A book that's the subject of its screen. `children` go under its facts.
pub view Showcase(book: Details, children: view()) {
  <div class="showcase">
    <Cover book={book} is_large={true}/>
    <div>
      <h2>{book.title}</h2>
      <p>{book.author}</p>
      <Facts book={book}/>
      <div class="row">children()</div>
    </div>
  </div>
}

// A book in a list. `children` go under its facts.
pub view BookLine(book: Details, children: view()) {
  <div class="book-line">
    <Cover book={book}/>
    <div>
      <p>
        <span class="book-title">{book.title}</span> <span class="muted">" {book.author}"</span>
      </p>
      <Facts book={book}/>
      children()
    </div>
  </div>
}
