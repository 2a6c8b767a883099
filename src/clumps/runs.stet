// Groups the passes into *runs*: those of one point, each within `clump_seconds` of the one before.
part of clumps

// Returns the runs, and the run that each pass is in.
fn find_runs(passes: [Pass], stops: [Id], clump_seconds: Int) -> (List<List<Size>>, List<Size>) {
  claim every run in result.0 { is_together(run, passes, stops, clump_seconds) }
  claim runs_are_apart(result.1, passes, stops, clump_seconds)

  var by_point = List.filled_by(passes.size, index => Size(index))
  by_point.sort_by(index => (point_at(passes[index].step, stops), passes[index].at))

  var runs = List<List<Size>>(), run_of = List.filled(passes.size, Size(0))
  for done, index in by_point {
    invariant if done > 0 {
      runs[runs.size - 1].last() == by_point[done - 1]
        and run_of[by_point[done - 1]] == runs.size - 1
    }

    invariant every j in 0..done {
      every i in 0..j {
        run_of[by_point[i]] == run_of[by_point[j]]
          or not is_behind(passes[by_point[i]], passes[by_point[j]], stops, clump_seconds)
      }
    }

    pass = passes[index]
    is_close_behind = runs.last()?.last() is some(ahead)
      and point_at(passes[ahead].step, stops) == point_at(pass.step, stops)
      and pass.at - passes[ahead].at <= clump_seconds

    if not is_close_behind { runs.push([]) }
    runs[runs.size - 1].push(index)
    run_of[index] = runs.size - 1
  }

  (runs, run_of)
}
