// The work of `submit-dense` and `submit-scattered`, once the survey has been read.
import time
import ./catalog { loses_nothing }
import ./layers { Stamp }
import ./patch { Patch }
import ./patch_writer
import ./store { MapFolder, Replaced, keeps_new_files }
import ./survey { Survey }

// Seals a survey as a new patch.
pub fn submit(folder: MapFolder, submitted: Survey, date: time.Date) -> Patch {
  claim before patch_writer.write(_, id) {
    last store.load_catalog(_) returned was and not was.keeps(id)
  }

  claim before store.save_catalog(_) { keeps_new_files() }

  claim before store.save_catalog(_, saved) {
    last store.load_catalog(_) returned was and loses_nothing(was, saved)
  }

  // A survey is only written into a map that has all of its cells.
  claim before patch_writer.write(_, _, _, bounds) {
    last store.load_catalog(_) returned was and was.area().contains(bounds)
  }

  // It only succeeds once the catalog has been saved with the new patch and all the old ones.
  claim before store.save_catalog(_, saved) {
    last store.load_catalog(_) returned was
      and if patch_writer.write called {
        last patch_writer.write(_) returned added and saved.patches == was.patches + [added]
      } else {
        saved == was
      }
  }

  claim if succeeds {
    last patch_writer.write(_) returned added
      and added == result
      and last store.save_catalog(_, saved) returned _
      and saved.patches.has(result)
  }

  store.change(folder, (edit current) => {
    if not current.area().contains(submitted.bounds) { fail Replaced {} }

    id = current.new_id()
    added = patch_writer.write(folder.patches, id, submitted.kind(), submitted.bounds, add => {
      submitted.each_tile(Stamp { date, survey: id }, add)
    })

    current.add(added)
    added
  })
}
