// Picks as they're written in the page's address, such as "pasta.-drinks".
import ./catalog { Topic }
import ./picks { Pick, Picks }

pub fn write_picks(picks: Picks) -> Text {
  picks.all
    .map(pick => if pick.is_required { pick.topic.word() } else { "-{pick.topic.word()}" })
    .join(".")
}

// Anyone can edit an address, so words that mean nothing here are skipped.
pub fn read_picks(text: Str) -> Picks {
  Picks.of(text.split('.').list().filter_map(word => read_pick(word)))
}

fn read_pick(word: Str) -> Pick? {
  name = word.strip_prefix("-") else word
  topic = try Topic.from_word(name)
  Pick { topic, is_required: name == word }
}
