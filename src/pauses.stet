// Says where links are pausing, so that a report can be told apart if it was taken in the silence.

import ./link { Link }

pub type Pauses {
  // The zones of the links that are pausing, whether one of them has none, and whether any pauses.
  zones: Set<Text> = Set(),
  has_unzoned: Bool = false,
  has_any: Bool = false,
}

pub fn Pauses.of(links: Map<Text, Link>) -> Pauses {
  claim result.is_of(links)

  var pauses = Pauses {}
  for _, link in links {
    if not link.is_paused { continue }
    pauses.has_any = true
    if link.zones.is_empty() { pauses.has_unzoned = true }
    pauses.zones.extend(link.zones)
  }

  pauses
}

// Whether a link with these zones has a neighbor that's pausing.
pub fn Pauses.is_near(self, zones: [Text]) -> Bool {
  @has_any and (@has_unzoned or zones.is_empty() or zones.any(zone => @zones.has(zone)))
}

pub spec fn Pauses.is_of(self, links: Map<Text, Link>) -> Bool {
  opaque

  @has_any == (any _, link in links { link.is_paused })
    and @has_unzoned == (any _, link in links { link.is_paused and link.zones.is_empty() })
    and every zone: Text {
      @zones.has(zone) == any _, link in links { link.is_paused and link.zones.has(zone) }
    }
}
