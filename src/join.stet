// Asks the two servers, and joins what the job history and the catalog say of each file.
import ./attempts { Attempts, Entry }
import ./catalog { Catalog }
import ./failures { Failure }
import ./history { History }
import ./outputs { Output }
import ./owners

pub fn read_history(jobs: History, tasks: [Text]) -> Attempts {
  claim if succeeds {
    history.were_read_to_the_end(tasks) and history.matches_pages_read(result.entries)
  }

  Attempts.of(tasks.flat_map(task => jobs.entries(task) catch e {
    fail Failure { problem: :server, message: "can't read the job history of {task}: {e}" }
  }))
}

pub fn look_up_outputs(catalog: Catalog, attempts: Attempts) -> List<Output> {
  claim if succeeds { is_join_of(result, attempts.entries) }

  by_file = owners.of_files(attempts)
  answers = catalog.look_up(by_file.keys()) catch e {
    fail Failure { problem: :server, message: "can't read the file catalog: {e}" }
  }

  answers.map(answer => {
    owner = by_file[answer.name]
    Output {
      name: answer.name,
      attempt: owner.attempt,
      was_left_out: owner.was_left_out,
      listing: answer.listing,
    }
  })
}

// ## The terms of the claims

// True if there's one output for each file that the history names, with the attempt that the file
// belongs to and what the catalog said of that name.
pub spec fn is_join_of(files: [Output], entries: [Entry]) -> Bool {
  (every entry in entries {
    every name in entry.outputs {
      any file in files { file.name == name }
    }
  })
    and (every i in 0..files.size {
      every j in 0..i { files[i].name != files[j].name }
    })
    and every file in files {
      owners.is_owner(file.attempt, file.was_left_out, file.name, entries)
        and catalog.was_given(file.name, file.listing)
    }
}
