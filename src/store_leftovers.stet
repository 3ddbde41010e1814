// Removes the files that a map no longer needs. The claims of `change` say when that's allowed.
part of store

// Removes the drafts of changes that never took effect, and those that came back with a backup. No
// read can be using them, and a power cut can't bring back a catalog that needs them.
fn discard_unfinished(folder: MapFolder, stored: Catalog) {
  {
    remove_temps(folder)
    for id in list_files(folder.patches).drafts {
      if not awaits_seal(folder, stored, id) { remove_draft(folder, id) }
    }
  } catch e {
    warn_of_leftovers(e)
  }
}

// Removes the joins that are no longer used. If a read is under way, they wait for the next change.
fn sweep(folder: MapFolder, found: Files, current: Catalog) {
  unused = unused_ids(found, current)
  if unused.is_empty() { return }

  // A catalog that doesn't match its own patches can't be trusted on which others were joined.
  var reader = Reader(folder.patches)
  for listed in current.patches { _ = reader.bands(listed) }

  _no_reads = folder.patches.lock(0s) catch io.Error { reason: :busy, .. } { return }
  for id in unused { remove_patch(folder, id) }
}

// Returns the patches that the catalog has let go of, and that still have their files.
fn unused_ids(found: Files, current: Catalog) -> List<PatchId> {
  claim every id in result { id < current.next_id and not current.keeps(id) }

  kept = current.kept_ids()
  found.sealed.filter(id => id < current.next_id and not kept.has(id))
}

fn remove_draft(folder: MapFolder, id: PatchId) {
  folder.patches.remove(file_name(:draft, id), durable: false)
}

fn remove_patch(folder: MapFolder, id: PatchId) {
  folder.patches.remove(file_name(:patch, id), durable: false)
}

// Removes what's left of saves that were killed. Only a change saves here, and it's this one's
// turn.
fn remove_temps(folder: MapFolder) {
  for name in folder.patches.list_names() {
    if file_trees.is_unfinished(name) { folder.patches.remove(name, durable: false) }
  }
}

fn warn_of_leftovers<E: Shown>(e: E) { Log.line("fuelmap: unused patches weren't removed: {e}") }
