// What's stored in the browser, which every tab shares. A try is stored as it's made, so a reload
// can't take it back, and in the area that outlasts a crash.
import storage
import ./ledger { Ledger }
import ./notebook { Notebook }

// Earlier versions of the page saved here. It stands in until this one first saves.
live earlier_notebook = storage.slot("notebook", Notebook {})

pub live notebook = storage.slot("notebook", @earlier_notebook.value, area: :unsent)
pub live ledger = storage.slot("ledger", Ledger(), area: :unsent)
pub live opens_at_service = storage.slot("opens_at_service", false)

// What a crash took is put back a moment after the page opens, and a save before then would take
// its place. So the page has nothing to press until this is true.
pub var is_ready = false

// Nothing says when the saves are back, or that none were lost. But Storage does its slow work in
// order, so it answers about a file only after that. It doesn't matter that there's no such file.
task wait_for_saves {
  _ = await Storage.get_file("any")
  @is_ready = true
}

// A browser whose storage never answers can still play.
task stop_waiting_for_saves {
  run while not @is_ready

  await sleep(10s)
  @is_ready = true
}
