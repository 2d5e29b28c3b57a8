// A request at a glance, for its visitor and for the desk.
import locale
import time { Date }
import ../../share/reading { Wishes }
import ./days

pub fn languages_of(wishes: Wishes) -> Text {
  locale.list(wishes.languages.map(language => language.label), :disjunction)
}

pub view WishSummary(wishes: Wishes, today: Date) {
  live days_left = reading.reading_days(today, wishes.leaves)
  live pages = @days_left * wishes.pace

  <dl class="wish-summary">
    <div><dt>"Reads"</dt><dd>{languages_of(wishes)}</dd></div>
    <div>
      <dt>"Likes"</dt>
      <dd>
        if wishes.kinds.is_empty() {
          "Anything"
        } else {
          {wishes.kinds.map(kind => kind.label).join(", ")}
        }
      </dd>
    </div>
    <div><dt>"Leaves"</dt><dd>{days.short(wishes.leaves)}</dd></div>
    <div>
      <dt>"Time for"</dt>
      <dd>
        {@pages.with_noun("page", "pages")}
        <small>"{@days_left.with_noun("day", "days")} at {wishes.pace} a day"</small>
      </dd>
    </div>
  </dl>
  if not wishes.note.is_blank() { <blockquote>"“{wishes.note}”"</blockquote> }
}
