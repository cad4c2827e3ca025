// The records that this browser keeps.
import storage
import ./rules/records { Record, Records }

live saved = storage.slot("records", Records {})

pub live records = @saved.value

pub fn add_win(name: Str, win: Record) { @saved.change(it => it.add_win(name, win)) }
