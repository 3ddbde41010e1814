// The work of `withdraw` and `reinstate`. The Catalog decides what they change.
import system
import ./catalog { Catalog, loses_nothing }
import ./file_names { file_name }
import ./layers { PatchId }
import ./patch { Patch }
import ./patch_reader { Reader, verify_all }
import ./store { MapFolder }

// Withdraws all of these surveys or none. Returns the joined patches that were taken apart.
pub fn withdraw(folder: MapFolder, numbers: Set<Int>) -> List<PatchId> {
  claim before store.save_catalog(_, saved) {
    last store.load_catalog(_) returned was and loses_nothing(was, saved)
  }

  claim before store.save_catalog(_, saved) {
    last store.load_catalog(_) returned was and has_read_relisted(was, saved)
  }

  claim if succeeds {
    last store.save_catalog(_, saved) returned _ and every survey: Patch {
      if survey.is_survey() and numbers.has(survey.id) { not saved.is_standing(survey) }
    }
  }

  store.change(folder, (edit current) => {
    earlier = Set.of(current.patches)
    taken_apart = current.withdraw(numbers)
    verify_relisted(folder, earlier, current)
    warn_of_damage(folder, current.withdrawn.filter(survey => numbers.has(survey.id)))
    taken_apart
  })
}

// Reinstates all of these surveys or none.
pub fn reinstate(folder: MapFolder, numbers: Set<Int>) {
  claim before store.save_catalog(_, saved) {
    last store.load_catalog(_) returned was and loses_nothing(was, saved)
  }

  claim before store.save_catalog(_, saved) {
    last store.load_catalog(_) returned was and has_read_relisted(was, saved)
  }

  claim if succeeds {
    last store.save_catalog(_, saved) returned _ and every number in numbers {
      any listed in saved.patches { listed.id == number }
    }
  }

  store.change(folder, (edit current) => {
    earlier = Set.of(current.patches)
    current.reinstate(numbers)
    verify_relisted(folder, earlier, current)
  })
}

// Says that each patch that's back on the list has been read in full.
spec fn has_read_relisted(was: Catalog, now: Catalog) -> Bool {
  every listed in now.patches {
    was.patches.has(listed) or Reader.verify(_, listed) returned _
  }
}

// A patch has to be whole to come back, since a joined one that's taken apart may have the only
// good copy of its values.
fn verify_relisted(folder: MapFolder, earlier: Set<Patch>, current: Catalog) {
  verify_all(folder.patches, current.patches.filter(listed => not earlier.has(listed)))
}

// A damaged survey may be withdrawn, but its last good copy mustn't go without a word.
fn warn_of_damage(folder: MapFolder, withdrawn: [Patch]) {
  var reader = Reader(folder.patches)
  for survey in withdrawn.sorted_by(each => each.id) {
    reader.verify(survey) catch e {
      warning = "survey {survey.id} can't be reinstated until {file_name(:patch, survey.id)} is restored: {e}"
      Log.line("fuelmap: {system.unquoted_line(warning)}")
    }
  }
}
