// The order of backups. Each recipe's summary has a number, and a later backup's is higher. Two
// things can hide the order: a damaged summary gives no number, and two backups have the same one
// if one is a copy, or was made while the other's recipe was away.
import ./recipe { Summary }

// The summary is none if it's damaged.
pub data Listing { name: Text, summary: Summary? }

pub fn Listing.is_damaged(self) -> Bool { @summary is none }

fn Listing.number(self) -> Size? { @summary?.number }

// Whether both have a number, and this one's is lower.
pub spec fn Listing.is_older_than(self, other: Listing) -> Bool {
  @summary is some(mine) and other.summary is some(theirs) and mine.number < theirs.number
}

// Whether any that are damaged come first, and the rest never go back in time.
pub spec fn is_oldest_first(listings: [Listing]) -> Bool {
  every later, listing in listings {
    every earlier in 0..later {
      listings[earlier].summary is none
        or listing.summary is not none and not listing.is_older_than(listings[earlier])
    }
  }
}

// The damaged come first. Those, and any with the same number, go by name.
pub fn oldest_first(listings: [Listing]) -> List<Listing> {
  listings.sorted_by(
    listing => (not listing.is_damaged(), listing.number() else 0, listing.name[..])
  )
}

// Returns the number for a backup that's made after these. A damaged recipe hides its number, and
// may be put back. So then the count jumps to the time in microseconds, which it can't have
// reached, since a backup takes longer than that.
pub fn next_number(listings: [Listing], now: Moment) -> Size {
  claim result > 0 and every listing in listings {
    if listing.summary is some(summary) { summary.number < result }
  }

  highest = listings.filter_map(listing => listing.number()).max() else 0
  damaged_count = listings.count(listing => listing.is_damaged())
  if damaged_count == 0 { return highest + 1 }

  // The first of these is for a clock that has been set back since an earlier jump.
  max(highest + damaged_count + 1, Size.of(now.micros()) else 0)
}

pub type KeepCount = Int where it >= 1, "must be at least 1"

// The backups that make it impossible to tell which are the newest.
pub type Doubt = damaged(List<Text>) | tied(List<Text>)

// `listings` are oldest first. A damaged one has no known age, so it could be among the newest.
pub fn all_but_newest(listings: [Listing], count: KeepCount) -> List<Listing> {
  claim succeeds
    == ((every listing in listings { listing.summary is not none })
      and (listings.size <= count
        or listings[listings.size - count - 1].summary?.number
          != listings[listings.size - count].summary?.number))
  claim if succeeds { result == listings[..max(listings.size - count, 0)] }

  damaged = listings.filter(listing => listing.is_damaged())
  if not damaged.is_empty() { fail Doubt.damaged(names_of(damaged)) }

  end = max(listings.size - count, 0)
  if end > 0 and listings[end - 1].number() == listings[end].number() {
    tied = listings.filter(listing => listing.number() == listings[end].number())
    fail Doubt.tied(names_of(tied))
  }

  copy listings[..end]
}

pub fn names_of(listings: [Listing]) -> List<Text> { listings.map(listing => copy listing.name) }
