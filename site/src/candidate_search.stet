// Whom "Add a candidate" offers for what's typed. Enter adds the first of them.
import text_search
import unicode
import ../../src/desk { Progress }
import ../../src/people { Person }

pub fn matching(typed: Str, everyone: [Person], standing: [Progress]) -> List<Person> {
  // An account's whole address offers nobody else, even if its owner can't be added.
  claim if any owner in everyone { has_address(owner, typed) } {
    every it in result { has_address(it, typed) }
  }

  // Whoever is meant is offered, unless they're disabled or already standing.
  claim every it in everyone {
    is_meant = if any owner in everyone { has_address(owner, typed) } {
      has_address(it, typed)
    } else {
      text_search.contains("{it.name} {it.email}", unicode.trim(typed))
    }

    is_free = not it.is_disabled and every other in standing { other.id != it.id }
    result.has(it) == (is_meant and is_free)
  }

  // Secretaries and admins come last. Apart from that, those whose whole name it is come first.
  claim every later in 0..result.size {
    every earlier in 0..later {
      if (result[earlier].role == :member) != (result[later].role == :member) {
        result[earlier].role == :member
      } else {
        has_name(result[earlier], typed) or not has_name(result[later], typed)
      }
    }
  }

  trimmed = unicode.trim(typed)
  whole = unicode.fold_simple(trimmed)
  owners = everyone.filter(it => unicode.fold_simple(it.email) == whole)
  meant = if owners.is_empty() {
    everyone.filter(it => text_search.contains("{it.name} {it.email}", trimmed))
  } else {
    owners
  }

  meant
    .filter(it => is_offered(it, standing))
    .sorted_by(it => (it.role != :member, unicode.fold_simple(unicode.trim(it.name)) != whole))
}

fn is_offered(person: Person, standing: [Progress]) -> Bool {
  not (person.is_disabled or standing.any(it => it.id == person.id))
}

// This ignores case as the accounts do, so no two of them have the same address.
spec fn has_address(person: Person, typed: Str) -> Bool {
  unicode.fold_simple(person.email) == unicode.fold_simple(unicode.trim(typed))
}

spec fn has_name(person: Person, typed: Str) -> Bool {
  unicode.fold_simple(unicode.trim(person.name)) == unicode.fold_simple(unicode.trim(typed))
}
