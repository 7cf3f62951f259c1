// Puts twins side by side in a list of the palette's parts.
import ./dictionary { Id }
import ./search { Search }

// Going down the list, each part's twin goes right after it, unless that twin has come already.
pub spec fn paired(search: Search, parts: [Id]) -> [Id] {
  last = parts.last() else return []
  before = paired(search, parts[..parts.size - 1])
  if before.has(last) { return before }
  if offered_twin(search, last) is some(twin) and not before.has(twin) {
    before + [last, twin]
  } else {
    before + [last]
  }
}

pub spec fn offered_twin(search: Search, part: Id) -> Id? {
  twin = try (try search.known.twin_ids.get(part))
  if search.palette.has(twin) { twin } else { none }
}

// `shown` has just the parts and their offered twins, once each, and each twin is beside its part.
pub spec fn is_paired_up(search: Search, parts: [Id], shown: [Id]) -> Bool {
  shown.all_distinct(part => part)
    and (every part: Id {
      shown.has(part)
        == (search.palette.has(part)
          and (parts.has(part) or (offered_twin(search, part) is some(twin) and parts.has(twin))))
    })
    and every at in 0..shown.size {
      if offered_twin(search, shown[at]) is some(twin) {
        shown.get(at - 1) == twin or shown.get(at + 1) == twin
      }
    }
}

// A twin that the search doesn't offer stays out, since it could lead to an empty list. Only the
// few parts that have a twin cost a pass over a list.
pub fn with_twins(search: Search, parts: [Id]) -> List<Id> {
  proved require parts.all_distinct(part => part), every part in parts { search.palette.has(part) }
  claim result == paired(search, parts)
  claim result.first() == parts.first()
  claim is_paired_up(search, parts, result)

  var shown = List<Id>()
  for at, part in parts {
    invariant shown == paired(search, parts[..at])
    invariant shown.first() == parts[..at].first()
    invariant is_paired_up(search, parts[..at], shown)

    if search.known.twin_ids[part] is some(twin) and search.palette.has(twin) {
      if not shown.has(part) { shown.extend([part, twin]) }
    } else {
      shown.push(part)
    }
  }

  shown
}
