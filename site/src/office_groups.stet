// Candidates under their offices, as the overview and the desk both list them.
import messages { translate }
import ../../share/office { Office }
import ./office_text { NobodyStanding, OfficeLinks, OfficeTitle }

// Those who have no office yet come first, under a `heading` that's given none.
pub view OfficeGroups<T: Owned + Copy>(
  offices: List<Office>,
  candidates: List<T>,
  office_of: fn(T) -> Text?,
  heading: view(Office?),
  group: view(List<T>),
) {
  live unplaced = candidates.filter(it => office_of(it) is none)

  <OfficeLinks offices={offices}/>
  if not @unplaced.is_empty() {
    <div class="stack office">
      heading(none)
      group(@unplaced)
    </div>
  }
  for office in offices {
    standing = candidates.filter(it => office_of(it) == office.id)
    <div class="stack office" id="office-{office.id}">
      heading(office)
      if standing.is_empty() { <NobodyStanding/> } else { group(standing) }
    </div>
  }
}

// The words in a group's heading.
pub view GroupTitle(office: Office?) {
  if office is some(theirs) {
    <OfficeTitle terms={theirs.terms}/>
  } else {
    {translate("No office yet")}
  }
}
