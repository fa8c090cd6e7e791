// Whether a dinner that has been served counts, and whether it earns a star.
import ./kitchen { Kitchen }
import ./unit { Kind }

// `kinds` has all of the dinner's units, even those that no step needs.
pub fn dinner_counts(kitchen: Kitchen, kinds: [Kind]) -> Bool { kitchen.waiting(kinds).is_empty() }

pub table Rating | earns_star: Bool {
  beats_chef     | true
  matches_chef   | true
  trails_chef    | false
}

pub fn rate(paces: Int, chefs_paces: Int) -> Rating {
  claim result.earns_star == (paces <= chefs_paces)

  if paces == chefs_paces { return :matches_chef }
  if paces < chefs_paces { :beats_chef } else { :trails_chef }
}

test rate {
  14, 15 => :beats_chef
  15, 15 => :matches_chef
  16, 15 => :trails_chef
}
