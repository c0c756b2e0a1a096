// Puts a log's files in order of age, though some may have been rotated unseen.

// Where a file stood at one look. The log itself has an age of 0, and its newest rotated file 1.
pub data Listing { look: MonotonicTime, age: Int = 0 }

pub type Rank {
  first: Listing,
  rotated: Listing? = none,  // the latest look that has since found it under a rotated name
}

pub fn Rank.new(first: Listing) -> Rank { Rank { first } }

pub fn Rank.note_rotated(edit self, listing: Listing) { @rotated = listing }
pub fn Rank.is_rotated(self) -> Bool { @rotated is not none }

// An older file has a smaller one. A file that a later look no longer found is older than those
// that it did.
pub fn Rank.key(self) -> (MonotonicTime, Int) {
  listing = @rotated else @first
  (listing.look, -listing.age)
}

// What a file gets after a truncation hasn't been rotated with what it had before.
pub fn Rank.after_truncation(self) -> Rank { Rank(@first) }

// Contents that move to a copy keep their place, unless the copy has a rotated name.
pub fn Rank.moved_to(self, heir: Rank) -> Rank { Rank { first: @first, rotated: heir.rotated } }

test "files go by the look that last found them, and then by age" {
  start = MonotonicTime.distant_past()
  var renamed = Rank(Listing { look: start })
  renamed.note_rotated(Listing { look: start + 1us, age: 2 })
  ranks = [
    Rank(Listing { look: start, age: 1 }),
    renamed.after_truncation(),
    Rank(Listing { look: start + 1us, age: 5000 }),
    renamed,
    Rank(Listing { look: start + 1us }),
  ]

  expect ranks.map(rank => rank.key()).is_sorted()
}
