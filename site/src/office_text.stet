// How an office is named on the page.
import messages { translate }
import ../../share/office { Office, Terms }

table Say             | text: Literal? {
  seats(count: Int)   | `{count, plural, one {# seat} other {# seats}}`
  yours(office: Text) | `You're standing for {office}.`
}

Say is translated

pub view OfficeTitle(terms: Terms) {
  <span class="office-title">
    {terms.name}" "<small class="muted seats">{say(:seats(terms.seats))}</small>
  </span>
}

pub view YourOffice(office: Office?) {
  if office is some(theirs) {
    <strong class="yours">{say(:yours(theirs.terms.name))}</strong>
  }
}

// A link to each office's section, which needs the id "office-ID". They stay in view on a phone.
pub view OfficeLinks(offices: List<Office>) {
  <nav class="office-links" aria-label={translate("Offices")}>
    for office in offices {
      <a class="button small" href="#office-{office.id}">{office.terms.name}</a>
    }
  </nav>
}

pub view NobodyStanding() {
  <p class="muted nobody">{translate("Nobody is standing for this office.")}</p>
}
