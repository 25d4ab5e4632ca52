// collisions --approved FILE --out FOLDER [--allow-unapproved] [--kind NAME=PATTERN]...
//            [--keep FILE]... TASK...
//
// Joins a grid's job history to its file catalog, and selects outputs that cover the approved
// blocks without counting any twice. JOBS_URL and CATALOG_URL say where the two servers are.
import cli
import error
import io
import json
import settings
import web
import ./attempts { Entry }
import ./block_lists
import ./catalog { Catalog }
import ./failures { Failure, bad_input }
import ./history { History }
import ./join
import ./keep_lists
import ./kinds { Kind, KindName }
import ./notices
import ./options { Options }
import ./out_folder
import ./outputs { Name, Output }
import ./report
import ./selection { Approval, Selection }
import ./sets

// There's no way to change a file but the one save that `run` makes its claims about.
claim never uses files except [files.read, out_folder.save]
claim never uses out_folder.save except [run]

// Nothing is saved unless every reply said that it was the whole answer, as a 202 or a 206 doesn't.
claim before out_folder.save(_, _) {
  every web.Client.request(_, _, _) returned reply { reply.status == 200 }
}

// No server's address is looked at until the approved list has been found to be right.
claim before settings.url(_) { read_approval returned _ }

// The lists of files to keep are read after the approved list, and ahead of the settings.
claim before keep_lists.read(_) { read_approval returned _ }
claim before settings.url(_) { keep_lists.read returned _ }

// No call takes in more than could be parsed.
claim before web.Client.request(_, _, call) { call.max_body <= json.max_size }

claim never uses network except [web.Client.request]

pub fn main() -> u8 {
  claim if run called { (result == 0) == (out_folder.save returned _) }

  options = options.read() catch e { return cli.report(e) }
  run(options) catch failure {
    return io.report(failure.problem.exit_code, "collisions: {failure.message}")
  }

  0
}

fn run(options: Options) {
  // Nothing is saved until the whole history has been read and each of its files looked up. What's
  // saved is the report on a selection from those files, for the approved list that was read.
  claim before out_folder.save(_, lists) {
    any select(outputs, used, used_kinds, keep) returned made {
      (any report.of(reported, reported_kinds) returned written {
        reported == made and reported_kinds == used_kinds and written == lists
      })
        and (any read_approval(_) returned given { given == used })
        and (any kinds.parse(_) returned given { given == used_kinds })
        and (any keep_lists.read(paths) returned given {
          paths == options.keep and keep_lists.are_names_in(keep, given)
        })
        and used_kinds.size == options.kinds.size
        and used.allows_others == options.allow_unapproved
        and history.were_read_to_the_end(options.tasks)
        and any join.read_history(_, _) returned tried {
          history.matches_pages_read(tried.entries) and join.is_join_of(outputs, tried.entries)
        }
    }
  }

  // Each file that a job names is selected once or skipped once, and never both.
  claim before report.of(made, _) {
    any join.read_history(_, _) returned tried {
      every entry in tried.entries {
        every name in entry.outputs {
          made.selected.count(file => file.name == name)
              + made.skipped.count(skip => skip.output.name == name)
            == 1
        }
      }
    }
  }

  // Nothing is saved if a job names a file of two kinds, and each selected file is in one list.
  claim before report.of(made, used_kinds) {
    (any join.read_history(_, _) returned tried {
      every entry in tried.entries {
        every name in entry.outputs { used_kinds.count(kind => kind.matches(name)) <= 1 }
      }
    })
      and every file in made.selected {
        used_kinds.is_empty() or used_kinds.count(kind => kind.matches(file.name)) == 1
      }
  }

  // A skipped file's attempt is reported in the state that the whole history gives it. It's said to
  // have succeeded without listing the file just if it did, unless the file is of no kind.
  claim before report.of(made, used_kinds) {
    any join.read_history(_, _) returned tried {
      every skip in made.skipped {
        attempts.has_true_state(skip.output.attempt, tried.entries)
          and (skip.reason is :left_out)
            == (attempts.succeeded_without(skip.output.attempt, skip.output.name, tried.entries)
              and is_wanted(skip.output, used_kinds))
      }
    }
  }

  // Every name that's read from a list that the save would replace is selected, or nothing is
  // saved.
  claim before out_folder.save(_, _) {
    every select(_, _, _, _) returned made {
      every keep_lists.read(_) returned given {
        every list in given {
          keep_lists.is_left_alone(list.file) or every name in list.names {
            any file in made.selected { file.name == name }
          }
        }
      }
    }
  }

  // A listed file that two attempts succeeded with is never selected without a warning.
  claim if succeeds {
    any select(_, _, _, keep) returned made {
      any join.read_history(_, _) returned tried {
        keep_lists.warns_of_rewritten(keep, made.selected, tried.entries)
      }
    }
  }

  // The lists are saved together, and it succeeds just if they were. A print through Console would
  // get around that, since it ends the program with a code of its own if the output is lost.
  claim out_folder.save.calls.size <= 1
  claim succeeds == (out_folder.save returned _)
  claim never uses Console except [io.write_stdout]

  // A mistake in what the user gave is reported in this order, before either server is asked.
  wanted = read_kinds(options)
  approval = read_approval(options)
  keep_files = keep_lists.read(options.keep)
  (jobs, catalog) = connect()
  kind_names = wanted.map(kind => kind.name)
  check_out_folder(options, kind_names)
  at_stake = keep_lists.names_at_stake(keep_files, options.out.path(), kind_names)
  listed = keep_lists.names_in(keep_files)

  attempts = join.read_history(jobs, options.tasks)
  check_kinds(wanted, attempts.entries)
  chosen = select(join.look_up_outputs(catalog, attempts), approval, wanted, listed)

  keep_lists.check_none_dropped(at_stake, chosen)
  out_folder.save(options.out.path(), report.of(chosen, wanted)) catch e {
    fail Failure { problem: :not_saved, message: "can't save the lists: {e}" }
  }

  notices.print_summary(
    chosen,
    approval.blocks,
    wanted,
    if options.keep.is_empty() { none } else { listed },
  )
  notices.warn_of_unmatched_kinds(wanted, attempts.entries)
  notices.warn_of_unfinished_jobs(chosen.rerun, attempts)
  keep_lists.warn_of_listed_names(listed, chosen.selected, attempts)
}

// ## Reading and checking what the user gave

fn read_kinds(options: Options) -> List<Kind> {
  kinds.parse(options.kinds.map(option => option.text())) catch e {
    fail bad_input("can't use --kind: {e}")
  }
}

fn read_approval(options: Options) -> Approval {
  claim if succeeds { result.allows_others == options.allow_unapproved }

  blocks = block_lists.parse(io.read(options.approved.path())) catch e {
    fail bad_input("can't read the approved list: {e}")
  }

  Approval { blocks, allows_others: options.allow_unapproved }
}

fn connect() -> (History, Catalog) {
  {
    jobs_url = settings.url("JOBS_URL") else fail error.other("JOBS_URL isn't set")
    catalog_url = settings.url("CATALOG_URL") else fail error.other("CATALOG_URL isn't set")
    var jobs_auth: web.Auth? = none, catalog_auth: web.Auth? = none
    if settings.has("JOBS_TOKEN") { jobs_auth = web.bearer_from_env("JOBS_TOKEN", jobs_url) }
    if settings.has("CATALOG_TOKEN") {
      catalog_auth = web.bearer_from_env("CATALOG_TOKEN", catalog_url)
    }

    (history.at(jobs_url, jobs_auth), catalog.at(catalog_url, catalog_auth))
  } catch e {
    fail bad_input("{e}")
  }
}

fn check_out_folder(options: Options, kinds: [KindName]) {
  {
    out_folder.check_replaceable(options.out.path(), kinds)
    if out_folder.would_replace(options.out.path(), kinds, options.approved) {
      fail error.other("the folder would be replaced, and it holds the approved list")
    }
  } catch e {
    fail bad_input("can't use --out: {e}")
  }
}

// ## Selecting, with kinds or without

fn check_kinds(wanted: [Kind], entries: [Entry]) {
  claim succeeds == every entry in entries {
    every name in entry.outputs { wanted.count(kind => kind.matches(name)) <= 1 }
  }

  for entry in entries {
    for name in entry.outputs {
      kinds.check_unambiguous(wanted, name) catch e { fail bad_input("can't use --kind: {e}") }
    }
  }
}

fn select(found: [Output], approval: Approval, wanted: [Kind], keep: Set<Text>) -> Selection {
  claim if wanted.is_empty() { result == selection.select(found, approval, keep) }
  claim if not wanted.is_empty() { result == sets.select(found, approval, wanted, keep) }

  // These hold with kinds and without.
  claim is_permutation(result.selected + selection.skipped_outputs(result.skipped), found)
  claim every name: Name {
    result.selected.count(file => file.name == name)
        + result.skipped.count(skip => skip.output.name == name)
      == found.count(file => file.name == name)
  }

  claim every file in result.selected { is_wanted(file, wanted) }
  claim every skip in result.skipped {
    (skip.reason is :left_out)
      == (is_wanted(skip.output, wanted)
        and selection.is_unusable_for(:left_out, skip.output, approval))
  }

  if wanted.is_empty() {
    selection.select(found, approval, keep)
  } else {
    sets.select(found, approval, wanted, keep)
  }
}

spec fn is_wanted(file: Output, wanted: [Kind]) -> Bool {
  wanted.is_empty() or sets.has_a_kind(file, wanted)
}
