// The work of `withdraw` and `reinstate`. The Catalog decides what they change.
import system
import ./catalog { Catalog, loses_nothing }
import ./file_names { file_name }
import ./layers { PatchId }
import ./patch { Patch }
import ./patch_reader { Reader, verify_all }
import ./store { MapFolder }

// Withdraws all of these surveys or none. Returns the joined patches that were taken apart.
pub fn withdraw(folder: MapFolder, numbers: Set<Int>) -> List<PatchId> {
  claim before store.save_catalog(_, saved) {
    last store.load_catalog(_) returned was and loses_nothing(was, saved)
  }

  claim if succeeds {
    last store.save_catalog(_, saved) returned _ and every survey: Patch {
      if survey.is_survey() and numbers.has(survey.id) { not saved.is_standing(survey) }
    }
  }

  relist(folder, (edit current) => current.withdraw(numbers))
}

pub fn reinstate(folder: MapFolder, numbers: Set<Int>) {
  claim before store.save_catalog(_, saved) {
    last store.load_catalog(_) returned was and loses_nothing(was, saved)
  }

  claim if succeeds {
    last store.save_catalog(_, saved) returned _ and every number in numbers {
      any listed in saved.patches { listed.id == number }
    }
  }

  relist(folder, (edit current) => current.reinstate(numbers))
}

// Makes a change that may withdraw surveys, or put patches back on the list. Both are read in full
// first, since a joined patch that's taken apart may have the only good copy of their values.
fn relist<T: Owned, E>(folder: MapFolder, work: fn(edit Catalog) -> T fails E) -> T {
  claim before store.save_catalog(_, saved) {
    last store.load_catalog(_) returned was and every listed in saved.patches {
      was.patches.has(listed) or Reader.verify(_, listed) returned _
    }
  }

  store.change(folder, (edit current) => {
    (earlier, already_withdrawn) = (Set.of(current.patches), Set.of(current.withdrawn))
    outcome = work(edit current)
    verify_all(folder.patches, current.patches.filter(listed => not earlier.has(listed)))
    warn_of_damage(folder, current.withdrawn.filter(survey => not already_withdrawn.has(survey)))
    outcome
  })
}

fn warn_of_damage(folder: MapFolder, withdrawn: [Patch]) {
  var reader = Reader(folder.patches)
  for survey in withdrawn.sorted_by(each => each.id) {
    reader.verify(survey) catch e {
      warning = "survey {survey.id} can't be reinstated until {file_name(:patch, survey.id)} is restored: {e}"
      Log.line("fuelmap: {system.unquoted_line(warning)}")
    }
  }
}
