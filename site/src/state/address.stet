// Reads a story's seed and whistle from the page's address, and writes them back.
import router
import ../narrator
import ../rules/story { Story }
import ../rules/whistle { Whistle }

// An address with "?seed=7" always tells the same story.
fn chosen_seed() -> Int? { router.query("seed")?.to_int() }

fn sent_whistle() -> Whistle? { whistle.from_code(try router.query("whistle")) }

pub fn read_story() -> Story {
  Story(chosen_seed() else Random.below(1_000_000), whistled: sent_whistle())
}

// It drops anything else that was in the address.
pub fn write_story(tale: Story) {
  match tale.whistled {
    some(sent) => router.replace("?seed={tale.seed}&whistle={sent.code()}")
    none => router.replace("?seed={tale.seed}")
  }
}

pub fn opening_day(tale: Story) -> Int { tale.whistled?.day else 0 }

// What couldn't be read is told on the day that the address opens at, and on the next.
pub fn notice(tale: Story, day: Int) -> Str? {
  if not (0 <= day - opening_day(tale) <= 1) { return none }
  has_unread_seed = router.query("seed") is not none and chosen_seed() is none
  has_unread_whistle = router.query("whistle") is not none and tale.whistled is none
  narrator.address_notice(has_unread_seed, has_unread_whistle)
}
