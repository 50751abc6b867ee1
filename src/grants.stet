// How replies show a grant.
import json { Json }
import time { Date }
import ./registry { GrantKey }
import ./rights { Grant }

// `line` is where the contract's term sheet gives the grant.
pub data GrantView is Json {
  contract: Text,
  line: Int,
  title: Text,
  territories: List<Text>,
  media: List<Text>,
  start: Date,
  end: Date,
  exclusive: Bool,
}

pub fn view(key: GrantKey, grant: Grant) -> GrantView {
  (_, contract, line) = key
  GrantView {
    contract,
    line,
    title: grant.title.text,
    territories: grant.territories.texts(),
    media: grant.media.texts(),
    start: grant.window.start,
    end: grant.window.end,
    exclusive: grant.is_exclusive,
  }
}
