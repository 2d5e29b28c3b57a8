// What the catalog says about a book. A form shows the message that follows each `where`.

pub table Language | label: Str   | own_name: Str {
  bulgarian        | "Bulgarian"  | "Български"
  english          | "English"    | "English"
  german           | "German"     | "Deutsch"
  romanian         | "Romanian"   | "Română"
  polish           | "Polish"     | "Polski"
  russian          | "Russian"    | "Русский"
  ukrainian        | "Ukrainian"  | "Українська"
  czech            | "Czech"      | "Čeština"
  danish           | "Danish"     | "Dansk"
  dutch            | "Dutch"      | "Nederlands"
  finnish          | "Finnish"    | "Suomi"
  french           | "French"     | "Français"
  greek            | "Greek"      | "Ελληνικά"
  hebrew           | "Hebrew"     | "עברית"
  hungarian        | "Hungarian"  | "Magyar"
  italian          | "Italian"    | "Italiano"
  macedonian       | "Macedonian" | "Македонски"
  norwegian        | "Norwegian"  | "Norsk"
  serbian          | "Serbian"    | "Српски"
  slovak           | "Slovak"     | "Slovenčina"
  spanish          | "Spanish"    | "Español"
  swedish          | "Swedish"    | "Svenska"
  turkish          | "Turkish"    | "Türkçe"
}

pub table Kind | label: Str {
  crime        | "Crime"
  romance      | "Romance"
  fantasy      | "Fantasy & sci-fi"
  humor        | "Humor"
  fiction      | "Modern fiction"
  classics     | "Classics"
  history      | "History"
  travel       | "Travel & memoir"
  poetry       | "Poetry"
  children     | "Children's"
}

pub type Title = Text
  where not it.is_blank() and it.char_count() <= 150, "Enter a title of up to 150 characters."

pub type Author = Text
  where not it.is_blank() and it.char_count() <= 100, "Enter an author of up to 100 characters."

pub type Pages = Int where 1 <= it <= 5_000, "Enter from 1 to 5,000 pages."

pub data Details { title: Title, author: Author, language: Language, kind: Kind, pages: Pages }
