// Saved boards that couldn't be read. They're kept, since each may be someone's only copy.
import json
import ./saved_board { SavedBoard }
import ./session { board_key }

pub var are_any = false

task look_for_unread_boards {
  restart on session.state, session.is_unreadable

  @are_any = not texts().is_empty()
}

// The session's slot sets such a text aside before it saves over it.
pub fn texts() -> List<Text> {
  keys = Storage.keys(:local).filter(key => key.starts_with("{board_key}.unread"))
  var found = keys.filter_map(key => Storage.get(:local, key))
  if Storage.get(:local, board_key) is some(text) and json.try_decode<SavedBoard>(text) is none {
    found.push(text)
  }

  found
}
