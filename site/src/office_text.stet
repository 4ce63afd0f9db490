// How an office is named on the page.
import messages
import ../../share/office { Terms }

table Say           | text: Literal? {
  seats(count: Int) | `{count, plural, one {# seat} other {# seats}}`
}

Say is translated

pub view OfficeTitle(terms: Terms) {
  <span class="office-title">
    {terms.name}" "<small class="muted seats">{say(:seats(terms.seats))}</small>
  </span>
}
